// Reads test fixtures whose positions are marked in the text itself.

pub module

import ./core/files
import ./core/fixtures
import ./notation/carets
import ./notation/errors
import ./notation/parser
import ./notation/renderer
import ./notation/columns

pub type TabWidth = columns.TabWidth

pub type CommentSign = carets.CommentSign

pub type Span = files.Span
pub type File = files.File
pub type Fixture = fixtures.Fixture
pub type InvalidSpan = files.InvalidSpan
pub type InvalidFiles = fixtures.InvalidFiles
pub type LookupError = files.LookupError
pub type Notation = carets.Notation
pub type Style = renderer.Style
pub type ParseError = errors.ParseError
pub type Problem = errors.Problem

// Removes a fixture's marks, and returns each file's clean text with the spans that were marked in
// it. A fixture that has no headers is one file, whose name is empty.
pub fn parse(source: Str, notation: Notation = Notation {}) -> Fixture fails ParseError {
  parser.parse(source, notation) catch mistake { fail mistake.locate(source) }
}

// Parses a fixture that has just one file.
pub fn parse_file(source: Str, notation: Notation = Notation {}) -> File fails ParseError {
  parser.parse_file(source, notation) catch mistake { fail mistake.locate(source) }
}

// Writes a fixture's files with marks for their spans.
pub fn render(fixture: Fixture, notation: Notation = Notation {}, style: Style = :inline) -> Text {
  claim parse(result, notation) == fixture

  source = renderer.render(fixture, notation, style)

  // Callers save this over their fixtures, where a wrong span would become the expected one.
  parsed = parse(source, notation) catch error { panic("a rendered fixture is invalid: {error}") }
  if parsed != fixture { panic("a rendered fixture reads back differently") }
  source
}

// Renders a fixture that has just this file.
pub fn render_file(file: File, notation: Notation = Notation {}, style: Style = :inline) -> Text {
  render(Fixture.of(file), notation, style)
}
