// The spelling of the marks that stand inside a line.

import scan { Scanner }
import ./errors { Problem }
import ./names

// Every mark and every escape begins with this.
pub const sign = "<|"

const digits = ascii_set("0123456789")

// What pairs a range's two marks. The number tells apart overlapping ranges that have the same
// label, and isn't kept in the span.
pub data Tag { label: Text, number: u64? = none }

pub type Mark = cursor(Text) | open(Tag) | close(Tag) | close_latest

// Reads what follows a sign if it's an escape, and returns the text that it stands for.
pub fn read_escape(edit scanner: Scanner) -> Text? {
  if scanner.eat("|") { sign } else if scanner.eat("^") { "^" } else { none }
}

// Reads the rest of a mark, after its sign.
pub fn read(edit scanner: Scanner) -> Mark fails Problem {
  if scanner.eat(">") { return :cursor("") }
  if scanner.eat("/>") { return :close_latest }

  is_closing = scanner.eat("/")
  label = names.read(edit scanner) else fail :malformed_mark
  if not is_closing and scanner.eat("|>") { return :cursor(label) }

  var tag = Tag { label }
  if scanner.eat("#") {
    tag.number = scanner.eat_while(digits).to_u64() else fail :malformed_mark
  }

  if not scanner.eat(">") { fail :malformed_mark }
  if is_closing { :close(tag) } else { :open(tag) }
}

// Returns a line's text without its marks, as far as its first escape or mistake.
pub fn text_before_escape(body: Str) -> Text {
  var scanner = scan.new(body), text = ""
  loop {
    text.add(scanner.eat_until_text(sign))
    if not scanner.eat(sign) or read_escape(edit scanner) is not none { return text }
    _ = read(edit scanner) catch _ { return text }
  }
}

// Writes text so that no part of it is taken for a mark.
pub fn escape(text: Str) -> Text { text.replace(sign, "{sign}|") }

pub fn spell(mark: Mark) -> Text {
  match mark {
    :cursor(label) if label.is_empty() => "{sign}>"
    :cursor(label) => "{sign}{spell_label(label)}|>"
    :open(tag) => "{sign}{spell_tag(tag)}>"
    :close(tag) => "{sign}/{spell_tag(tag)}>"
    :close_latest => "{sign}/>"
  }
}

fn spell_tag(tag: Tag) -> Text {
  label = spell_label(tag.label)
  if tag.number is some(number) { "{label}#{number}" } else { label }
}

// Right after the sign, a slash would begin a closing mark, and a caret would be an escape.
fn spell_label(label: Str) -> Text {
  if label.starts_with("/") or label.starts_with("^") {
    names.quote(label)
  } else {
    names.spell(label)
  }
}
