// Converts between byte offsets and the lines and columns that editors and linters report.

// Both count from 0. A line ends at its LF, so a CR before that is its last column.
pub data Position { line: Int, column: Int }

// What a column counts. Language servers count UTF-16 code units unless they agree otherwise.
pub type Unit = bytes | chars | utf16

fn Unit.measure(self, text: Str) -> Int {
  match self {
    :bytes => text.size
    :chars => text.char_count()
    :utf16 => text.utf16_size()
  }
}

pub fn position_at(text: Str, offset: Int, unit: Unit) -> Position? {
  claim (result is not none) == text.is_boundary(offset)

  before = try text.slice(0, offset)
  (_, last_line) = before.cut_last('\n')
  Position { line: before.count("\n"), column: unit.measure(last_line else before) }
}

pub fn offset_at(text: Str, position: Position, unit: Unit) -> Int? {
  if position.line < 0 { return none }
  var rest = text
  for _ in 0..position.line { rest = try rest.cut('\n').1 }

  var column = 0
  while column < position.column {
    next = rest.first_chars(1)
    if next.is_empty() or next == "\n" { return none }
    column += unit.measure(next)
    rest = rest[next.size..]
  }

  if column == position.column { text.size - rest.size } else { none }
}
