// What can be wrong with a fixture, and how its author is told.

import scan

pub table Problem        | message: Str {
  malformed_mark         | "this isn't a mark. For a literal <| write <||"
  unclosed_quote         | "a quoted name has no closing quote"
  unknown_escape         | `only \", \\, \n, \r and \t are escapes in a quoted name`
  unclosed_range         | "this range isn't closed in its file"
  unopened_range         | "there is no open range for this mark to close"
  malformed_caret_line   | "carets take a space and one label. If this line is text, write <|^ for ^"
  carets_after_label     | "give these carets a line for each label, or put the label in quotes"
  mark_on_caret_line     | "a caret line can't hold a mark. If this line is text, write <|^ for ^"
  mark_in_label          | "a caret line can't hold a mark. Put a label that has <| in quotes"
  unseen_before_carets   | "only spaces and tabs can line up carets. If this is text, write <|^ for ^"
  stray_before_carets    | "this can't come before carets. If this line is text, write <|^ for ^"
  unclosed_comment       | "this caret line has no closing sign. If it's text, write <|^ for ^"
  text_after_comment     | "only spaces and tabs may follow a caret line's first closing sign"
  no_line_above          | "these carets have no content line above them in their file"
  carets_past_line       | "these carets run past the end of the clean line above them"
  malformed_header       | "a header is <|file NAME> and nothing else. Quote a name that has spaces"
  not_alone_on_line      | "this mark needs a line of its own"
  misplaced_no_newline   | "<|no newline> has to come after a file's content, as its last line"
  mark_in_dropped_ending | "this takes off a line ending that has a mark between its CR and LF"
  text_before_first_file | "only blank lines may come before the first file's header"
  duplicate_file         | "an earlier file has this name"
  several_files          | "this begins a second file, where only one was expected"
}

// The line and column are in the fixture as it was written. Both count from 1, and the column
// counts characters.
pub data ParseError { problem: Problem, line: Int, column: Int }

ParseError is Shown {
  fn text(self) -> Text { "line {@line}, column {@column}: {@problem.message}" }
}

// A problem and its byte offset in the fixture, before that's turned into a line and a column.
pub data Mistake { problem: Problem, at: Size }

pub fn Mistake.locate(self, source: Str) -> ParseError {
  position = scan.position(source, @at)
  ParseError { problem: @problem, line: position.line, column: position.column }
}
