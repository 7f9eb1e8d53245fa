import marked { File, Notation, Span, Style }
import ./samples { is_result, linted, sample, top, two_files, updated }

test "the same results give the source back" {
  expect updated(sample, [(18, 19, "dup"), (14, 15, "dup")], each(Style.all)) == sample
}

test "a stale run goes with the blanks before it, or becomes spaces if a later one stays" {
  expect updated(sample, [(14, 15, "dup")]) == "{top}//  ^   dup\n"
  expect updated(sample, []) == top
  expect updated("abcdefghijklm\n//^\t^^ ^\t^ \"r\" \n", [(4, 6, "r")], each(Style.all))
    == "abcdefghijklm\n// \t^^ \"r\" \n"
}

test "new spans get caret lines below the old ones, in order" {
  expect updated(sample, [(22, 23, "b"), (18, 19, "dup"), (14, 15, "a")])
    == "{top}//      ^   dup\n//  ^ a\n//          ^ b\n"
}

test "new spans go inline beside an inline mark, or where carets can't show them" {
  expect updated(sample, [(18, 19, "dup"), (14, 15, "dup"), (8, 9, "unknown"), (10, 13, "kw")])
    == """
      let <|"def">x<|/def> = <|><|unknown>y<|/>
      <|kw>let<|/> a = a + b
      //  ^   ^   dup

      """
}

test "carets are drawn only if the updated line has no inline mark or escape" {
  (source, expected) = each(
    ("<|old>ab<|/>cd", "abcd\n//^ r"),
    ("abc<|^", "ab<|r>c<|/><|^"),
    ("abc<||", "ab<|r>c<|/><||"),
    ("abc<<|old|>|", "ab<|r>c<|/><||"),
    ("abc\r<|>\n", "ab<|r>c<|/>\r<|>\n"),
    ("abc\r<|old|>\n", "abc\r\n//^ r\r\n"),
    ("abc\n<|>", "abc\n//^ r\n<|>"),
  )

  expect updated(source, [(2, 3, "r")]) == expected
}

test "a longer range only keeps carets off the lines where it begins and ends" {
  expect updated("<|def>\nabc\n<|/>", [(3, 4, "r")]) == "<|def>\nabc\n//^ r\n<|/>"
  expect updated("<|def>\n<|/>abc", [(3, 4, "r")]) == "<|def>\n<|/>ab<|r>c<|/>"
  expect updated("\nabc", [(0, 1, "r"), (3, 4, "r")]) == "<|r>\n<|/>ab<|r>c<|/>"
}

test "only new spans have to be in the first 1,000 columns" {
  (text, gap) = ("x".repeat(999), " ".repeat(997))
  results: List<(Int, Int, Str)> = [(999, 1_000, "r"), (1_000, 1_001, "r")]
  expect updated("{text}yz\n", results) == "{text}<|r>y<|/><|r>z<|/>\n"
  expect updated("{text}yz\n//{gap} ^ r\n", results) == "{text}yz\n//{gap} ^ r\n//{gap}^ r\n"
}

test "a new range may cross an old one" {
  expect updated("<|def>ab<|/>c", [(1, 3, "r")]) == "<|def>a<|r>b<|/def>c<|/r>"
  expect updated("<|r>ab<|/r>c", [(0, 2, "r"), (1, 3, "r")]) == "<|r>a<|r#2>b<|/r>c<|/r#2>"
}

test "a new range takes a number if its marks cross an old one's, though the spans only touch" {
  expect updated("<|r>a<|s><|/r>b<|/s>", [(0, 1, "r"), (1, 2, "r"), (1, 2, "s")])
    == "<|r>a<|r#2><|s><|/r>b<|/s><|/r#2>"
}

test "an escape comes or goes only where it has to" {
  expect updated("a <<|r|>| b", []) == "a <|| b"
  expect updated("a <|| b", [(3, 3, "r")]) == "a <<|r|>| b"
  expect updated("a<|old|><|^^<|^", [(3, 3, "r")]) == "a<|^^<|r|><|^"
}

test "text that reads as a result is deleted, unless rendering has escaped it" {
  expect updated("let ab = cd\n// ^ see above\n", []) == "let ab = cd\n"
  expect updated(`s = "<|endoftext|>"`, []) == `s = ""`

  (pasted, escaped) = each(
    ("s = \"<|endoftext|>\"\n// ^ see above\n", "s = \"<||endoftext|>\"\n// <|^ see above\n"),
    ("a <|> b", "a <||> b"),
  )

  expect marked.render_file(marked.File.new(pasted, []), style: each(Style.all)) == escaped
  expect updated(escaped, []) == escaped
}

test "a caret gains an escape if a new mark splits the one that made its line text" {
  notation = Notation { comment: "<\u{200b}|" }
  expect updated("<|| ^", [(1, 1, "r")], :inline, notation) == "<<|r|>| <|^"
}

test "a line keeps its ending, or its lack of one" {
  (source, style, expected) = each(
    ("let a\r\n", Style.carets, "let a\r\n//  ^ r\r\n"),
    ("let a", :carets, "let a\n//  ^ r"),
    ("let a", :inline, "let <|r>a<|/>"),
    ("let a\r", :carets, "let a\r\r\n//  ^ r"),
    ("let a\n//^", :carets, "let a\n//^\n//  ^ r"),
    ("let a\r\n//^", :carets, "let a\r\n//^\r\n//  ^ r"),
    ("let a\n//^\r\n", :carets, "let a\n//^\r\n//  ^ r\n"),
    ("let a\r\n <|no newline>", :carets, "let a\r\n//  ^ r\r\n <|no newline>"),
  )

  expect updated(source, [(4, 5, "r")], style) == expected
  expect updated(expected, [], style) == source
}

test "a last line gains a CR LF only if the source has line endings, and they're all CR LF" {
  (source, start, expected) = each(
    ("let a\r\nlet b", 11, "let a\r\nlet b\r\n//  ^ r"),
    ("<|file a>\r\nlet b", 4, "<|file a>\r\nlet b\r\n//  ^ r"),
    ("let a", 4, "let a\n//  ^ r"),
    ("\nlet a\r\nlet b", 12, "\nlet a\r\nlet b\n//  ^ r"),
    ("<|file a>\nlet a\r\nlet b", 11, "<|file a>\nlet a\r\nlet b\n//  ^ r"),
    ("let a\r<|>\nlet b", 11, "let a\r<|>\nlet b\n//  ^ r"),
  )

  expect updated(source, [(start, start + 1, "r")]) == expected
}

expect marked.render_file(linted("let a\r\nlet b", [(11, 12, "r")]), style: :carets)
  == "let a\r\nlet b\n//  ^ r"

test "a new <|no newline> in a CR LF source has CR LF on both sides" {
  expect updated("<|file a>\r\nx\r\n<|file b>\r\ny\r\n", [(3, 3, "eof")], each(Style.all))
    == "<|file a>\r\nx\r\n<|eof|>\r\n<|no newline>\r\n<|file b>\r\ny\r\n"
}

test "a last header in a CR LF source gains a CR LF" {
  source = "<|file a>\r\nx\r\n<|file b>"
  found = marked.parse("<|file a>\nx\r\n<|file b>\n<|r|>")
  expect marked.update(source, found, is_result, style: :carets) == "{source}\r\n<|r|>"
}

test "a result between a CR and its LF is marked there, and the same update still adds CR LF" {
  expect updated("a\r\nlet b", [(2, 2, "cr"), (7, 8, "r")]) == "a\r<|cr|>\nlet b\r\n//  ^ r"
}

test "a label that ends with a CR keeps it when its line gains an ending" {
  expect updated("abc\n//^ a\r", [(2, 3, "a\r"), (2, 3, "r")]) == "abc\n//^ a\r\r\n//^ r"
}

test "a cursor after a text's last line ending gets a line" {
  expect updated("", [(0, 0, "r")]) == "<|r|>"
  expect updated("<|file a>", [(0, 0, "r")]) == "<|file a>\n<|r|>"
  expect updated("abc\n//^\n", [(4, 4, "r")]) == "abc\n//^\n<|r|>"

  with_cursor = "<|file a>\nx\n<|r|>\n<|no newline>\n<|file b>"
  expect updated("<|file a>\nx\n<|file b>", [(2, 2, "r")]) == with_cursor
  expect updated(with_cursor, []) == "<|file a>\nx\n\n<|no newline>\n<|file b>"
}

test "of too many duplicates, those that begin first stay" {
  source = "let <|r>a<|/>\n//  ^ r\n"
  expect updated(source, [(4, 5, "r")]) == "let <|r>a<|/>\n"
  expect updated(source, [(4, 5, "r"), (4, 5, "r")]) == source
  expect updated(`<|"r"><|r>a<|/><|/r>`, [(0, 1, "r")]) == `<|"r">a<|/r>`
}

test "a caret line goes ahead of a duplicate that an update wrote inline" {
  doubled = updated("let a<|>\n//  ^ r\n", [(4, 5, "r"), (4, 5, "r")])
  expect doubled == "let <|r>a<|/><|>\n//  ^ r\n"
  expect updated(doubled, [(4, 5, "r")]) == "let <|r>a<|/><|>\n"
}

test "a new duplicate begins after the old ones, so it's the one to go again" {
  (source, span, expected) = each(
    (
      `let <|unused><|"shadowed">x<|/><|/>`,
      Span { start: 4, end: 5, label: "shadowed" },
      `let <|unused><|"shadowed"><|shadowed>x<|/><|/><|/>`,
    ),
    (`<|b|><|"a"|>`, Span { start: 0, end: 0, label: "a" }, `<|b|><|"a"|><|a|>`),
    (`<|"a"|><|b|><|a><|/>`, Span { start: 0, end: 0, label: "a" }, `<|"a"|><|b|><|a><|/><|a|>`),
    (`<|b><|"a"|>x<|/>`, Span { start: 0, end: 0, label: "a" }, `<|b><|"a"|><|a|>x<|/>`),
    (`<|"b"|><|a|>`, Span { start: 0, end: 0, label: "b" }, `<|"b"|><|a|><|b|>`),
  )

  style = each(Style.all)
  file = marked.parse_file(source)
  expect marked.update_file(source, file.with_spans(file.spans + [span]), is_result, style: style)
    == expected
  expect marked.update_file(expected, file, is_result, style: style) == source
}

test "headers stay, with whatever precedes the first" {
  expect updated(two_files, [(4, 5, "r")]) == "\n<|file \"a\">\nlet a\n//  ^ r\n<|file b>\nlet b\n"
}

test "a single file is updated in the notation and style that were asked for" {
  file = File.new("\txy\n", [Span { start: 1, end: 2, label: "r" }])
  notation = Notation { comment: "#", tab_width: 8 }
  expect marked.update_file("\txy\n", file, is_result, notation, :carets) == "\txy\n#       ^ r\n"
  expect marked.update_file("\txy\n", file, is_result) == "\t<|r>x<|/>y\n"
}
