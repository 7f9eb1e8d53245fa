// The spelling of the two marks that take a whole line: `<|file NAME>`, which begins a file, and
// `<|no newline>`, which ends one that has no final line ending.

import scan
import ./errors { Problem }
import ./names

const header_start = "<|file "

pub const no_newline = "<|no newline>"

pub fn is_header(body: Str) -> Bool { unpadded(body).starts_with(header_start) }

pub fn is_padding(body: Str) -> Bool { unpadded(body).is_empty() }

// Some editors put a byte order mark before a fixture's first line.
fn unpadded(body: Str) -> Str { body.trim_prefix("\u{feff}").trim_start() }

pub fn is_no_newline(body: Str) -> Bool { body.trim() == no_newline }

// Whether a text begins with either mark.
pub fn starts_with_mark(text: Str) -> Bool {
  text.starts_with(header_start) or text.starts_with(no_newline)
}

// Returns the file's name, from a line that `is_header` has accepted.
pub fn read_name(body: Str) -> Text fails Problem {
  var scanner = scan.new(unpadded(body).trim_prefix(header_start).trim_end())
  name = names.read(edit scanner) else fail :malformed_header
  if scanner.rest != ">" { fail :malformed_header }
  name
}

pub fn spell(name: Str) -> Text { "{header_start}{names.spell(name)}>" }
