// The spelling of the marks that stand inside a line.

part proofs/marks

import scan { Scanner }
import ./errors { Problem }
import ./items
import ./names

// Every mark and every escape begins with this.
pub const sign = "<|"

const digits = ascii_set("0123456789")

// What pairs a range's two marks. The number tells apart overlapping ranges that have the same
// label, and isn't kept in the span.
pub data Tag { label: Text, number: u64? = none }

pub type Mark = cursor(Text) | open(Tag) | close(Tag) | close_latest

// Reads what follows a sign if it's an escape, and returns the text that it stands for.
pub fn read_escape(edit scanner: Scanner) -> Text? {
  if scanner.eat("|") { sign } else if scanner.eat("^") { "^" } else { none }
}

// Reads the rest of a mark, after its sign.
pub fn read(edit scanner: Scanner) -> Mark fails Problem {
  spec meant = mark_at(old scanner.rest)

  claim succeeds == (meant is not none)
  claim if succeeds {
    meant == some(Found { mark: result.meaning(), rest: scanner.rest.bytes })
  }

  if scanner.eat(">") { return :cursor("") }
  if scanner.eat("/>") { return :close_latest }

  is_closing = scanner.eat("/")
  label = names.read(edit scanner) else fail :malformed_mark
  if not is_closing and scanner.eat("|>") { return :cursor(label) }

  var tag = Tag { label }
  if scanner.eat("#") {
    tag.number = scanner.eat_while(digits).to_u64() else fail :malformed_mark
  }

  if not scanner.eat(">") { fail :malformed_mark }
  if is_closing { :close(tag) } else { :open(tag) }
}

// Writes text so that no part of it is taken for a mark.
pub fn escape(text: Str) -> Text {
  claim items.reads_as(result, items.plain(text))

  proof items.escaped_text_reads_back(text)
  text.replace(sign, "{sign}|")
}

pub fn spell(mark: Mark) -> Text {
  claim is_spelling(result, mark.meaning()) and not result.has('\n')

  match mark {
    :cursor(label) if label.is_empty() => "{sign}>"
    :cursor(label) => "{sign}{spell_label(label)}|>"
    :open(tag) => "{sign}{spell_tag(tag)}>"
    :close(tag) => "{sign}/{spell_tag(tag)}>"
    :close_latest => "{sign}/>"
  }
}

fn spell_tag(tag: Tag) -> Text {
  claim is_tag(result, tag.meaning()) and not result.has('\n')

  label = spell_label(tag.label)
  if tag.number is some(number) { "{label}#{number}" } else { label }
}

// Right after the sign, a slash would begin a closing mark, and a caret would be an escape.
fn spell_label(label: Str) -> Text {
  claim is_label(result, label) and not result.has('\n')

  if label.starts_with("/") or label.starts_with("^") {
    names.quote(label)
  } else {
    names.spell(label)
  }
}

// ## What the claims mean

// A Tag and a Mark, in the form that a spec function can build.
pub spec data TagMeaning { label: [u8], number: Int? }
pub spec type Meaning = cursor([u8]) | open(TagMeaning) | close(TagMeaning) | close_latest

pub spec fn Tag.meaning(self) -> TagMeaning {
  TagMeaning { label: @label.bytes, number: if @number is some(n) { some(Int(n)) } else { none } }
}

pub spec fn Mark.meaning(self) -> Meaning {
  match self {
    :cursor(label) => :cursor(label.bytes)
    :open(tag) => :open(tag.meaning())
    :close(tag) => :close(tag.meaning())
    :close_latest => :close_latest
  }
}

// A mark that was read, and what's left after it.
pub spec data Found { mark: Meaning, rest: [u8] }

// The mark that follows a sign, if there is one.
pub spec fn mark_at(written: [u8]) -> Found? {
  claim if result is some(found) { found.rest.size < written.size }

  if written.starts_with(">") { return Found { mark: :cursor([]), rest: written[1..] } }
  if written.starts_with("/>") { return Found { mark: :close_latest, rest: written[2..] } }
  if written.starts_with("/") {
    (tag, rest) = try tag_at(written[1..])
    return Found { mark: :close(tag), rest }
  }

  if names.name_at(written) is some(label) and label.rest.starts_with("|>") {
    return Found { mark: :cursor(label.name), rest: label.rest[2..] }
  }

  (tag, rest) = try tag_at(written)
  Found { mark: :open(tag), rest }
}

// A label, perhaps a number, and a `>`.
spec fn tag_at(written: [u8]) -> (TagMeaning, [u8])? {
  claim if result is some(found) { found.1.size < written.size }

  label = try names.name_at(written)
  if label.rest.starts_with(">") {
    return (TagMeaning { label: label.name, number: none }, label.rest[1..])
  }

  after = try label.rest.strip_prefix("#")
  end = after.skip(0, ascii_set("0123456789"))
  number = value_of_digits(after[..end], 10)
  if end == 0 or number >= 1 << 64 or not after[end..].starts_with(">") { return none }
  (TagMeaning { label: label.name, number }, after[end + 1..])
}

// Whether these bytes are one of the ways to write a mark.
pub spec fn is_spelling(written: [u8], mark: Meaning) -> Bool {
  after_sign = written.strip_prefix("<|") else return false
  inside = after_sign.strip_suffix(">") else return false
  match mark {
    :cursor(label) => inside.size == 0 and label.size == 0
      or inside.strip_suffix("|") is some(name) and is_label(name, label)
    :open(tag) => is_tag(inside, tag)
    :close(tag) => inside.strip_prefix("/") is some(rest) and is_tag(rest, tag)
    :close_latest => inside == "/"
  }
}

spec fn is_tag(written: [u8], tag: TagMeaning) -> Bool {
  number = tag.number else return is_label(written, tag.label)
  0 <= number < 1 << 64
    and written.strip_suffix("#".bytes + decimal(number)) is some(label)
    and is_label(label, tag.label)
}

spec fn is_label(written: [u8], label: [u8]) -> Bool {
  names.is_spelling(written, label) and written.size > 0 and written[0] is not '/' | '^' | '|' | '>'
}
