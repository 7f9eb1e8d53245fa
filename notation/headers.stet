// The spelling of the two marks that take a whole line: `<|file NAME>`, which begins a file, and
// `<|no newline>`, which ends one that has no final line ending.

import scan
import ./errors { Problem }
import ./names

const header_start = "<|file "

pub const no_newline = "<|no newline>"

pub fn is_header(body: Str) -> Bool { body.trim_start().starts_with(header_start) }

pub fn is_no_newline(body: Str) -> Bool { body.trim() == no_newline }

// Whether a text begins with either mark.
pub fn starts_with_mark(text: Str) -> Bool {
  text.starts_with(header_start) or text.starts_with(no_newline)
}

// Returns the file's name, from a line that `is_header` has accepted.
pub fn read_name(body: Str) -> Text fails Problem {
  var scanner = scan.new(body.trim().trim_prefix(header_start))
  name = names.read(edit scanner) else fail :malformed_header
  if scanner.rest != ">" { fail :malformed_header }
  name
}

pub fn spell(name: Str) -> Text { "{header_start}{names.spell(name)}>" }
