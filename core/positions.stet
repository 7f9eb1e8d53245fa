// Converts between byte offsets and the lines and columns that editors and linters report.

part proofs/positions

// Both count from 0. A line ends at its LF, so a CR before that is its last column.
pub data Position { line: Int, column: Int }

// What a column counts. Language servers count UTF-16 code units unless they agree otherwise.
pub type Unit = bytes | chars | utf16

fn Unit.measure(self, text: Str) -> Int {
  match self {
    :bytes => text.size
    :chars => text.char_count()
    :utf16 => text.utf16_size()
  }
}

// Whether this is the offset's position: the number of LFs before it, and the size of what's
// between the last of those and it.
pub spec fn Position.is_at(self, text: [u8], offset: Int, unit: Unit) -> Bool {
  if not text.is_boundary(offset) { return false }
  before = text[..offset]
  on_line = if before.find_last('\n') is some(at) { before[at + 1..] } else { before }
  @line == before.count_of('\n') and @column == unit.size_of(on_line)
}

spec fn Unit.size_of(self, text: [u8]) -> Int {
  match self {
    :bytes => text.size
    :chars => text.char_count()
    :utf16 => utf16_of_utf8(text).size
  }
}

pub fn position_at(text: Str, offset: Int, unit: Unit) -> Position? {
  claim (result is not none) == text.is_boundary(offset)
  claim if result is some(position) { position.is_at(text, offset, unit) }

  before = try text.slice(0, offset)
  (_, last_line) = before.cut_last('\n')
  Position { line: before.count("\n"), column: unit.measure(last_line else before) }
}

pub fn offset_at(text: Str, position: Position, unit: Unit) -> Int? {
  claim if result is some(offset) { position.is_at(text, offset, unit) }
  claim every offset in 0..=text.size {
    if position.is_at(text, offset, unit) { result == some(offset) }
  }

  if position.line < 0 { return none }
  var rest = text
  for line in 0..position.line {
    spec at = text.size - rest.size

    invariant 0 <= at and rest == text.bytes[at..] and is_line_start(text, at, line)

    rest = try rest.cut('\n').1
  }

  // From here on, the position can only be on this line.
  spec start = text.size - rest.size
  prove every offset in 0..=text.size {
    if position.is_at(text, offset, unit) { is_on_line(text, start, offset, position.column, unit) }
  }

  var column = 0
  while column < position.column {
    spec at = text.size - rest.size

    invariant start <= at and rest == text.bytes[at..] and is_on_line(text, start, at, column, unit)
    invariant every offset in 0..=text.size {
      if is_on_line(text, start, offset, position.column, unit) { at <= offset }
    }

    next = rest.first_chars(1)
    prove every offset in 0..=text.size {
      if is_on_line(text, start, offset, position.column, unit) {
        at < offset and at + next.size <= offset
      }
    } by {
      first_char_is_whole(rest, next.size, offset - at)
    }

    if next.is_empty() or next == "\n" { return none }
    proof other_chars_have_no_lf(next)
    proof sizes_add_up(text, start, at, at + next.size, unit)
    column += unit.measure(next)
    rest = rest[next.size..]
  }

  spec end = text.size - rest.size
  proof line_is_found(text, start, end, position, unit)
  prove every offset in end..=text.size {
    if is_on_line(text, start, offset, position.column, unit) {
      offset == end and column == position.column
    }
  } by {
    sizes_add_up(text, start, end, offset, unit)
  }

  if column == position.column { text.size - rest.size } else { none }
}
