import marked { ParseError, Problem }
import ./helpers { spans_of }

fn files_of(source: Str) -> List<(Text, Text, Text)> {
  marked.parse(source).files.map(file => (file.name, file.text, spans_of(file)))
}

test "each file has its own text, and positions start again in it" {
  source = """
    <|file src/main.rs>
    run(<|>x)
    //  ^ use

    <|file "read me.txt">
    <|file lib.rs>
    let <|def>x<|/>
    """

  expect files_of(source) == [
    ("src/main.rs", "run(x)\n\n", "4..4, 4..5 use"),
    ("read me.txt", "", ""),
    ("lib.rs", "let x", "4..5 def"),
  ]
}

test "a fixture without headers is one file with no name" {
  expect files_of("") == [("", "", "")]
  expect files_of("\n<|file>a<|/>\n") == [("", "\na\n", "1..2 file")]
}

test "blank lines before the first header, and spaces around one, are ignored" {
  expect files_of("\n \r\n  <|file a> \r\nx\r\n") == [("a", "x\r\n", "")]
}

test "a byte order mark before the first header is ignored" {
  expect files_of("\u{feff}{each("", "\n")}<|file a>\nx") == [("a", "x", "")]
}

test "a file can end without a line ending" {
  ending = each("\n", "\r\n")
  source = ["<|file a>", "abc", "//^", "<|no newline>", "<|file b>", "<|>", "<|no newline>", ""]
  expect files_of(source.join(ending)) == [("a", "abc", "2..3"), ("b", "", "0..0")]
}

test "a line ending can't be taken off if a mark is inside it, since its CR would stay" {
  last_line = each("<|no newline>", "//^")
  expect marked.parse_file("abc\r\n{last_line}").text == "abc"
  expect marked.parse_file("abc\r<|>\r\n{last_line}").text == "abc\r"
  expect marked.parse_file("abc\r<|>\n{last_line}") fails ParseError {
    problem: :mark_in_dropped_ending,
    line: 2,
    column: 1,
  }
}

test "a mark never reaches into another file, and a misplaced one is refused" {
  (source, problem, line, column) = each(
    ("<|file a>\nabc\n<|file b>\n//^", Problem.no_line_above, 4, 3),
    ("<|file a>\n<|x>\n<|file b>\n<|/x>", :unclosed_range, 2, 1),
    ("<|file a>\n<|file b>\n<|file a>", :duplicate_file, 3, 1),
    ("\nx\n<|file a>", :text_before_first_file, 2, 1),
    ("<|file >", :malformed_header, 1, 1),
    ("<|file ", :malformed_header, 1, 1),
    ("<|file a b>", :malformed_header, 1, 1),
    ("<|file a> x", :malformed_header, 1, 1),
    ("x <|file a>", :not_alone_on_line, 1, 3),
    ("x<|no newline>", :not_alone_on_line, 1, 2),
    ("<|no newline>", :misplaced_no_newline, 1, 1),
    ("a\n<|no newline>\nb", :misplaced_no_newline, 2, 1),
  )

  expect marked.parse(source) fails ParseError { problem, line, column }
}

test "parse_file takes one file, with or without a name" {
  expect marked.parse_file("<|file a>\nx").name == "a"
  expect marked.parse_file("<|file a>\nx\n<|file b>") fails ParseError {
    problem: :several_files,
    line: 3,
    column: 1,
  }
}
