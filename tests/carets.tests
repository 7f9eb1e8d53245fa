import marked { Notation, ParseError, Problem }
import ./helpers { parsed }

// Returns the pieces of text that a fixture's spans cover.
fn covered(source: Str, notation: Notation = Notation {}) -> List<Text> {
  file = marked.parse_file(source, notation)
  file.spans.map(span => copy file.text_of(span))
}

test "carets mark the columns above them, and their line is removed" {
  expect parsed("let total = 1\n//  ^^^^^ unused variable  \nend\n")
    == ("let total = 1\nend\n", "4..9 unused variable")

  expect parsed("a\r\nlet x\r\n  //^\r\nb") == ("a\r\nlet x\r\nb", "7..8")
}

test "stacked caret lines all point to the nearest content line" {
  source = """
    first line
    //    ^^^^ a
    f(one, two)
    //     ^^^ b
    //^^^ c
    //^^^^^^^^ d
    """

  expect parsed(source) == ("first line\nf(one, two)", "6..10 a, 13..16 c, 13..21 d, 18..21 b")
}

test "several runs on a line share its label" {
  expect parsed("f(x, y, x)\n//^     ^ use\n") == ("f(x, y, x)\n", "2..3 use, 8..9 use")
}

test "carets count the clean line's columns, whatever marks it has" {
  line = each("a <|| bcd", "<|>a <|| bcd", "<|long-label>a <|| b<|/>cd<|>")
  file = marked.parse_file("{line}\n//   ^^^ x\n")
  expect file.spans.filter(span => span.label == "x").map(span => (span.start, span.end))
    == [(5, 8)]
}

test "adding a caret line at the very end adds no line ending" {
  ending = each("\n", "\r\n")
  expect parsed("abc{ending}//^") == ("abc", "2..3")
  expect parsed("abc{ending}//^{ending}") == ("abc{ending}", "2..3")
}

test "columns are those that an editor shows" {
  expect covered("éé é\n// ^") == ["é"]
  expect covered("日本語 x\n//^^   ^") == ["本", "x"]
  expect covered("日本語\n// ^^") == ["本語"]
  expect covered("abe\u{301}c\n//^") == ["e\u{301}"]
  expect covered("ab👨‍👩‍👧c\n//^ ^") == ["👨‍👩‍👧", "c"]
}

test "an invisible character, such as a byte order mark, takes no column" {
  expect covered("\u{feff}abc\n//^") == ["c"]
  expect covered("ab\u{200b}c\u{200b}d\u{200b}\n//^^") == ["c\u{200b}d"]
}

test "a tab reaches the next tab stop" {
  expect covered("\tabc\n//  ^") == ["a"]
  expect covered("\tabc\n//^") == ["\t"]
  expect covered("\tabc\n//      ^", Notation { tab_width: 8 }) == ["a"]
  expect covered("\tab\tc\n\t//\t^", Notation { tab_width: each(3, 4, 8) }) == ["c"]
}

test "the comment sign can be changed, or left out" {
  expect parsed("abc\n# ^ x\n//^\n", Notation { comment: "#" }) == ("abc\n//^\n", "2..3 x")
  expect parsed("abc\n^^ x\n", Notation { comment: "" }) == ("abc\n", "0..2 x")
}

test "other comments are text, and so is one whose caret is escaped" {
  text = each("// a ^ b\n", "x // ^\n", "/// a ^\n", "^^^\n", "//\n")
  expect parsed(text) == (text, "")
  expect parsed("// <|^[a-z]+$") == ("// ^[a-z]+$", "")
}

test "a label may be quoted" {
  expect parsed(`abc` + "\n" + `//^ " a ^ b\n" `) == ("abc", "2..3  a ^ b\n")
}

test "a caret line that can't be meant as it reads is refused" {
  (line, problem, column) = each(
    ("//  ^^^", Problem.carets_past_line, 5),
    ("//^   ^", :carets_past_line, 7),
    ("// ^[a-z]", :malformed_caret_line, 5),
    (`//^ "a" b`, :malformed_caret_line, 5),
    (`//^ "a`, :unclosed_quote, 5),
    ("//^ a ^ b", :carets_after_label, 5),
    ("//^<|> a", :malformed_caret_line, 4),
    ("//^ <|>a", :mark_in_label, 5),
    ("//^ a<|>", :mark_in_label, 5),
    ("//^ <|>^", :mark_in_label, 5),
  )

  expect marked.parse_file("abcdef\n{line}\n") fails ParseError { problem, line: 2, column }
}

test "a mark before a line's first caret is refused, and doesn't turn the line into text" {
  (line, column) = each(
    ("//<|>^ a", 3),
    ("<|>//^ a", 1),
    ("/<|>/^ a", 2),
    (" <|b^>//<|/> ^", 2),
    (`//<|>^ "<|^"`, 3),
  )

  expect marked.parse_file("abcd\n{line}\n") fails ParseError {
    problem: :mark_on_caret_line,
    line: 2,
    column,
  }
}

test "an unusual space or an invisible character doesn't hide a line's carets" {
  (line, problem, column) = each(
    ("//\u{3000}^^ a", Problem.unseen_before_carets, 3),
    ("\u{a0}// ^^ a", :unseen_before_carets, 1),
    ("// \u{200b} ^^ a", :unseen_before_carets, 4),
    ("//^^ \u{3000}^^", :carets_after_label, 6),
    ("//^^ a\u{a0}^^ b", :carets_after_label, 6),
  )

  expect marked.parse_file("日本語です\n{line}\n") fails ParseError { problem, line: 2, column }
}

test "a comment whose caret is escaped may have marks" {
  expect parsed("<|>//<|b^><|^<|/>^ a") == ("//^^ a", "0..0, 2..3 b^")
}

test "carets need a line above them, and don't look past a blank one" {
  expect marked.parse_file("//^\nabc") fails ParseError {
    problem: :no_line_above,
    line: 1,
    column: 3,
  }

  expect marked.parse_file("abc\n\n//^") fails ParseError { problem: :carets_past_line, .. }
}
