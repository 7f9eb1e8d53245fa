import marked { LookupError, Position }

test "a label finds its spans" {
  file = marked.parse_file("<|def>x<|/> = <|use>y<|/> + <|use>z<|/>")
  expect file.text_of(file.span("def")) == "x"
  expect file.spans_labeled("use").map(span => span.start) == [4, 8]
  expect file.spans_labeled("typo").is_empty()
  expect file.span("typo") fails :no_span("typo")
  expect file.span("use") fails :several_spans("use")
}

test "only an empty span is a cursor" {
  file = marked.parse_file(`<|"">a<|>b<|/><|end|><|range>c<|/><|twice|><|twice|>`)
  expect file.cursor() == 1 and file.cursor("end") == 2
  expect file.cursor("range") fails :no_cursor("range")
  expect file.cursor("twice") fails :several_cursors("twice")
}

test "files and cursors are found across a fixture" {
  fixture = marked.parse("<|file a>\n<|both|><|twice|>1<|twice|>\n<|file b>\n2<|><|both|>")
  expect fixture.file("a").text == "1\n"
  expect fixture.file("c") fails :no_file("c")
  expect fixture.cursor() == (fixture.file("b"), 1)
  expect fixture.cursor("typo") fails :no_cursor("typo")
  expect fixture.cursor("both") fails :several_cursors("both")
  expect fixture.cursor("twice") fails :several_cursors("twice")
}

test "lines and columns are those of the clean text" {
  file = marked.parse_file("one\n//^\n<|x>😀<|/><|>")
  expect file.position_at(file.cursor()) == Position { line: 1, column: 1 }
  expect file.offset_at(Position { line: 1, column: 2 }, :utf16) == file.cursor()
}

test "an error names what was asked for" {
  (error, message) = each(
    (LookupError.no_file("a"), `no file is named "a"`),
    (:no_span("a"), `no span is labeled "a"`),
    (:several_spans("a"), `several spans are labeled "a"`),
    (:no_cursor("a"), `no cursor is labeled "a"`),
    (:several_cursors("a"), `several cursors are labeled "a"`),
  )

  expect "{error}" == message
}
