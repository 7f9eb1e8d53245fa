import marked { Mismatch, Notation }

test "the way that spans were marked doesn't matter" {
  expected = marked.parse("abcd\n// ^ b\n//^ a\n")
  expect marked.check(expected, marked.parse("ab<|a>c<|/><|b>d<|/>\n")) succeeds
}

test "any other difference fails, and both sides are rendered" {
  expected = "<|a>x<|/>y"
  actual = each(
    "xy",
    "<|b>x<|/>y",
    "<|a>xy<|/>",
    "<|a>x<|/>y<|>",
    "<|a><|a>x<|/><|/a>y",
    "<|a>x<|/>y\n",
    "<|file f>\n<|a>x<|/>y",
  )

  expect marked.check_file(marked.parse_file(expected), marked.parse_file(actual)) fails Mismatch {
    expected,
    actual,
  }
}

test "a mismatch prints as a diff in the fixture's notation" {
  expected = marked.parse("let <|unused>x<|/> = é\n")
  actual = marked.parse("let x = <|unused>é<|/>\n")
  var printed = ""
  marked.check(expected, actual, style: :carets) catch mismatch { printed = "{mismatch}" }
  expect printed == """
    --- expected
    +++ actual
    @@ -1,2 +1,2 @@
     let x = é
    -//  ^ unused
    +//      ^ unused

    """
}

test "both sides of a mismatch are in the notation and style that were asked for" {
  notation = Notation { comment: "#", tab_width: 8 }
  (expected, actual) = ("\txy\n#       ^\n", "\txy\n#       ^^\n")
  (left, right) = (marked.parse_file(expected, notation), marked.parse_file(actual, notation))
  expect marked.check_file(left, right, notation, :carets) fails Mismatch { expected, actual }
  expect marked.render_file(right, notation, :carets) == actual
}
