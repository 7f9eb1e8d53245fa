import marked { ParseError, Problem }
import ./helpers { parsed }

test "text without marks is kept byte for byte" {
  text = each("", "\n", "a\r\nb\rc\n\n", "  a < b |> c\t", "\u{feff}é")
  expect parsed(text) == (text, "")
}

test "a cursor is an empty span, with or without a label" {
  expect parsed("<|>") == ("", "0..0")
  expect parsed("a<|>b\n<|end|>") == ("ab\n", "1..1, 3..3 end")
  expect parsed("<|b|><|a|><|a|>") == ("", "0..0 a, 0..0 a, 0..0 b")
}

test "offsets count the clean text's bytes" {
  expect parsed("é<|x>😀<|/>\r\n<|>") == ("é😀\r\n", "2..6 x, 8..8")
  expect parsed("a\r<|>\n") == ("a\r\n", "2..2")
}

test "ranges may nest, overlap, be empty and cover several lines" {
  expect parsed("<|a>1<|b>2<|/>3<|/>") == ("123", "0..3 a, 1..2 b")
  expect parsed("<|a>1<|b>2<|/a>3<|/b>") == ("123", "0..2 a, 1..3 b")
  expect parsed("<|a>1<|b>2<|c>3<|/b>4<|/>5<|/>") == ("12345", "0..5 a, 1..3 b, 2..4 c")
  expect parsed("1<|a><|/a>") == ("1", "1..1 a")
  expect parsed("<|a>1\n2\n<|/>") == ("1\n2\n", "0..4 a")
}

test "ranges with the same label nest, unless numbers tell them apart" {
  expect parsed("<|a>1<|a>2<|/a>3<|/a>") == ("123", "0..3 a, 1..2 a")
  expect parsed("<|a>1<|a#2>2<|/a>3<|/a#2>") == ("123", "0..2 a, 1..3 a")
}

test "a label in quotes may hold anything" {
  expect parsed(`<|"two words">x<|/"two words">`) == ("x", "0..1 two words")
  expect parsed(`<|"<|> #1 \"\\\n\r\t"|>`) == ("", "0..0 <|> #1 \"\\\n\r\t")
  expect parsed(`<|"">x<|/>`) == ("x", "0..1")
  expect parsed("<|import/größe>x<|/import/größe>") == ("x", "0..1 import/größe")
}

test "a doubled bar is a literal sign" {
  expect parsed("f <|| x <||> <|||<|>") == ("f <| x <|> <||", "14..14")
  expect parsed("<<|>|") == ("<|", "1..1")
}

test "a mistyped mark is refused where it stands" {
  (mark, problem) = each(
    ("<|", Problem.malformed_mark),
    ("<| a>", :malformed_mark),
    ("<|a", :malformed_mark),
    ("<|a\n>", :malformed_mark),
    ("<|two words>", :malformed_mark),
    ("<|a#>", :malformed_mark),
    ("<|a#2|>", :malformed_mark),
    ("<|/a|>", :malformed_mark),
    (`<|"a>`, :unclosed_quote),
    (`<|"a\`, :unclosed_quote),
    (`<|"\q">`, :unknown_escape),
    ("<|a>x", :unclosed_range),
    ("<|/>", :unopened_range),
    ("<|/a>", :unopened_range),
  )

  expect marked.parse_file("one\né<|>{mark}") fails ParseError { problem, line: 2, column: 5 }
}

test "a closing mark has to match an open range's label and number" {
  closing = each("<|/b>", "<|/a#2>")
  expect marked.parse_file("<|a>{closing}") fails ParseError { problem: :unopened_range, .. }
  expect marked.parse_file("<|a><|/a><|/a>") fails ParseError { problem: :unopened_range, .. }
}

test "an error's message says where and what" {
  error = ParseError { problem: :unclosed_range, line: 2, column: 5 }
  expect "{error}" == "line 2, column 5: this range isn't closed in its file"
}
