// Fixtures and helpers for the tests that spell out an update or a comparison.

import marked { File, Fixture, Notation, Span, Style }

pub const top = "let <|\"def\">x<|/def> = <|>y\nlet a = a + b\n"
pub const sample = "{top}//  ^   ^   dup\n"
pub const two_files = "\n<|file \"a\">\nlet a\n<|file b>\nlet <|r>b<|/>\n"

pub fn is_result(label: Str) -> Bool { label != "" and label != "def" }

// Returns a clean text with these results, each of which is a start, an end and a label.
pub fn linted(text: Str, results: [(Int, Int, Str)], name: Str = "") -> File {
  File.new(text, results.map(((start, end, label)) => Span { start, end, label }), name)
}

// Updates a source to have these results in its first file, and none in the others.
pub fn updated(
  source: Str,
  results: [(Int, Int, Str)],
  style: Style = :carets,
  notation: Notation = Notation {},
) -> Text {
  var files = marked.parse(source, notation).files.map(file => file.with_spans([]))
  files[0] = linted(files[0].text, results, files[0].name)
  marked.update(source, Fixture.new(files), is_result, notation, style)
}
