// The spelling of the marks that stand inside a line.

import scan { Scanner }
import ./errors { Problem }
import ./names

// Every mark and every escape begins with this.
pub const sign = "<|"

const digits = ascii_set("0123456789")

// What pairs a range's two marks. The number tells apart overlapping ranges that have the same
// label, and isn't kept in the span.
pub data Tag { label: Text, number: u64? = none }

pub type Mark = cursor(Text) | open(Tag) | close(Tag) | close_latest

// Reads what follows a sign if it's an escape, and returns the text that it stands for.
pub fn read_escape(edit scanner: Scanner) -> Text? {
  if scanner.eat("|") { sign } else if scanner.eat("^") { "^" } else { none }
}

// Reads the rest of a mark, after its sign.
pub fn read(edit scanner: Scanner) -> Mark fails Problem {
  if scanner.eat(">") { return :cursor("") }
  if scanner.eat("/>") { return :close_latest }

  is_closing = scanner.eat("/")
  label = names.read(edit scanner) else fail :malformed_mark
  if not is_closing and scanner.eat("|>") { return :cursor(label) }

  var tag = Tag { label }
  if scanner.eat("#") {
    tag.number = scanner.eat_while(digits).to_u64() else fail :malformed_mark
  }

  if not scanner.eat(">") { fail :malformed_mark }
  if is_closing { :close(tag) } else { :open(tag) }
}
