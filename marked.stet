// Reads test fixtures whose positions are marked in the text itself.

pub module

import ./core/files
import ./notation/carets
import ./notation/errors
import ./notation/parser
import ./notation/columns

pub type TabWidth = columns.TabWidth

pub type CommentSign = carets.CommentSign

pub type Span = files.Span
pub type File = files.File
pub type InvalidSpan = files.InvalidSpan
pub type Notation = carets.Notation
pub type ParseError = errors.ParseError
pub type Problem = errors.Problem

// Removes a fixture's marks, and returns the clean text with the spans that they marked.
pub fn parse_file(source: Str, notation: Notation = Notation {}) -> File fails ParseError {
  parser.parse(source, notation) catch mistake { fail mistake.locate(source) }
}
