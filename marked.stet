// Reads test fixtures whose positions are marked in the text itself, and writes a program's actual
// spans back in the same notation, which README.md describes.
//
//     file = marked.parse_file("let <|def>x<|/> = 1; print(<|>x)")
//     expect definition_at(file.text, file.cursor()) == file.span("def")

pub module

import diff
import ./core/files
import ./core/fixtures
import ./core/positions
import ./core/results
import ./notation/columns
import ./notation/comments
import ./notation/errors
import ./notation/parser
import ./notation/renderer
import ./notation/updater

pub type TabWidth = columns.TabWidth

pub type CommentSign = comments.CommentSign

pub type Span = files.Span
pub type File = files.File
pub type Fixture = fixtures.Fixture
pub type Position = positions.Position
pub type Unit = positions.Unit
pub type InvalidSpan = files.InvalidSpan
pub type InvalidFiles = fixtures.InvalidFiles
pub type LookupError = files.LookupError
pub type DifferentFile = results.DifferentFile
pub type NotAResult = results.NotAResult
pub type Notation = comments.Notation
pub type Style = renderer.Style
pub type ParseError = errors.ParseError
pub type Problem = errors.Problem

// Removes a fixture's marks, and returns each file's clean text with the spans that were marked in
// it. A fixture that has no headers is one file, whose name is empty.
pub fn parse(source: Str, notation: Notation = Notation {}) -> Fixture fails ParseError {
  parser.parse(source, notation) catch mistake { fail mistake.locate(source) }
}

// Parses a fixture that has just one file.
pub fn parse_file(source: Str, notation: Notation = Notation {}) -> File fails ParseError {
  parser.parse_file(source, notation) catch mistake { fail mistake.locate(source) }
}

// Writes a fixture's files with marks for their spans. It can write any spans, in either style.
pub fn render(fixture: Fixture, notation: Notation = Notation {}, style: Style = :inline) -> Text {
  claim parse(result, notation) == fixture

  source = renderer.render(fixture, notation, style)

  // Callers save this over their fixtures, where a wrong span would become the expected one.
  parsed = parse(source, notation) catch error { panic("a rendered fixture is invalid: {error}") }
  if parsed != fixture { panic("a rendered fixture reads back differently") }
  source
}

// Renders a fixture that has just this file.
pub fn render_file(file: File, notation: Notation = Notation {}, style: Style = :inline) -> Text {
  claim parse(result, notation) == Fixture.of(file)

  render(Fixture.of(file), notation, style)
}

// The sources of two fixtures that differ. To accept the actual one, save it over the old fixture.
pub data Mismatch { expected: Text, actual: Text }

// Returns the hunks of a unified diff, from the expected fixture to the actual one.
pub fn Mismatch.diff(self) -> Text {
  diff.unified(@expected, @actual, 3).into_text() else panic("a diff only cuts between lines")
}

Mismatch is Shown {
  fn text(self) -> Text { "--- expected\n+++ actual\n{@diff()}" }
}

// Fails unless the fixtures have the same files in the same order, with the same texts and spans.
pub fn check(
  expected: Fixture,
  actual: Fixture,
  notation: Notation = Notation {},
  style: Style = :inline,
) fails Mismatch {
  claim succeeds == (expected.files == actual.files)

  // Saving `actual` over the old fixture accepts exactly the actual results.
  claim if fails Mismatch(mismatch) {
    parse(mismatch.expected, notation) == expected and parse(mismatch.actual, notation) == actual
  }

  if expected != actual {
    fail Mismatch {
      expected: render(expected, notation, style),
      actual: render(actual, notation, style),
    }
  }
}

// Fails unless the files have the same name, text and spans.
pub fn check_file(
  expected: File,
  actual: File,
  notation: Notation = Notation {},
  style: Style = :inline,
) fails Mismatch {
  claim succeeds
    == (expected.name == actual.name
      and expected.text == actual.text
      and expected.spans == actual.spans)

  claim if fails Mismatch(mismatch) {
    parse(mismatch.expected, notation) == Fixture.of(expected)
      and parse(mismatch.actual, notation) == Fixture.of(actual)
  }

  check(Fixture.of(expected), Fixture.of(actual), notation, style)
}

// Returns the source, edited to hold the actual results in place of its own. `is_result` says which
// labels are results. Spans with other labels are inputs, and they stay as they were written.
pub fn update(
  source: Str,
  actual: Fixture,
  is_result: pure fn(Str) -> Bool,
  notation: Notation = Notation {},
  style: Style = :inline,
) -> Text fails ParseError | DifferentFile | NotAResult {
  // It fails for the first of the three reasons that applies, and for no other.
  claim (fails ParseError) == (parse(source, notation) fails)
  claim if parse(source, notation) succeeds {
    (fails DifferentFile)
        == not results.have_same_texts(parse(source, notation).files, actual.files)
      and succeeds == results.can_accept(parse(source, notation), actual, is_result)
  }

  claim if succeeds {
    results.is_accepted(parse(result, notation), parse(source, notation), actual, is_result)
  }

  claim if succeeds {
    (result == source) == results.have_same_results(parse(source, notation), actual, is_result)
  }

  expected = parse(source, notation)
  wanted = results.accept(expected, actual, is_result)
  if wanted == expected { return source }

  updated = updater.update(source, wanted, notation, style) catch _ {
    panic("the source has parsed")
  }

  // As in `render`, a wrong span here would become the expected one.
  parsed = parse(updated, notation) catch error { panic("an updated fixture is invalid: {error}") }
  if parsed != wanted { panic("an updated fixture reads back differently") }
  updated
}

// Updates a fixture that has just this file.
pub fn update_file(
  source: Str,
  actual: File,
  is_result: pure fn(Str) -> Bool,
  notation: Notation = Notation {},
  style: Style = :inline,
) -> Text fails ParseError | DifferentFile | NotAResult {
  spec fixture = Fixture.of(actual)

  claim succeeds
    == (parse(source, notation) succeeds
      and results.can_accept(parse(source, notation), fixture, is_result))

  claim if succeeds {
    results.is_accepted(parse(result, notation), parse(source, notation), fixture, is_result)
  }

  claim if succeeds {
    (result == source) == results.have_same_results(parse(source, notation), fixture, is_result)
  }

  update(source, Fixture.of(actual), is_result, notation, style)
}

// Fails unless the source's results are the actual ones. A mismatch has the source and its update.
pub fn compare(
  source: Str,
  actual: Fixture,
  is_result: pure fn(Str) -> Bool,
  notation: Notation = Notation {},
  style: Style = :inline,
) fails ParseError | DifferentFile | NotAResult | Mismatch {
  claim succeeds
    == (parse(source, notation) succeeds
      and results.can_accept(parse(source, notation), actual, is_result)
      and results.have_same_results(parse(source, notation), actual, is_result))

  claim if fails Mismatch(mismatch) {
    mismatch.expected == source
      and mismatch.actual == update(source, actual, is_result, notation, style)
  }

  updated = update(source, actual, is_result, notation, style)
  if updated != source { fail Mismatch { expected: source, actual: updated } }
}

// Compares with a fixture that has just this file.
pub fn compare_file(
  source: Str,
  actual: File,
  is_result: pure fn(Str) -> Bool,
  notation: Notation = Notation {},
  style: Style = :inline,
) fails ParseError | DifferentFile | NotAResult | Mismatch {
  claim succeeds
    == (parse(source, notation) succeeds
      and results.can_accept(parse(source, notation), Fixture.of(actual), is_result)
      and results.have_same_results(parse(source, notation), Fixture.of(actual), is_result))

  compare(source, Fixture.of(actual), is_result, notation, style)
}
