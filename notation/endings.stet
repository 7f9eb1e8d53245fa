// The line endings that an update adds. A new caret line copies its content line's ending, and
// anything that has none to copy takes the source's default.

import ./lines { Line }

// The default is CR LF if the source has line endings and they're all CR LF.
pub fn choose_default(source: [Line]) -> Text {
  has_crlf = source.any(line => line.ending == "\r\n")
  if has_crlf and source.all(line => line.ending != "\n") { "\r\n" } else { "\n" }
}

// Returns the ending for the new caret lines under a content line.
pub fn choose_under(clean: Line, in_source: Line, default_ending: Str) -> Str {
  // The clean line comes first, since in the source a mark may have split a CR from its LF.
  if not clean.ending.is_empty() { return clean.ending }

  // A text's last line has no ending, but in the source it may have one that the parser takes off.
  if not in_source.ending.is_empty() { return in_source.ending }

  default_ending
}

// Ends the last line if it has no ending, so that another can follow it.
pub fn end_last_line(edit out: Text, ending: Str) {
  if out.is_empty() or out.ends_with("\n") { return }

  // If the line's own text ends with a CR, a bare LF would make that a part of its ending.
  out.add(if out.ends_with("\r") { "\r\n" } else { ending })
}

pub fn drop_last_ending(edit out: Text) {
  if out.strip_suffix("\n") is some(rest) { out.truncate(rest.trim_suffix("\r").size) }
}
