test "a column counts the unit that was asked for" {
  (unit, column) = each((Unit.bytes, 6), (:chars, 2), (:utf16, 3))
  text = "a\r\né😀x"
  expect position_at(text, 9, unit) == Position { line: 1, column }
  expect offset_at(text, Position { line: 1, column }, unit) == 9
}

expect position_at("", 0, :chars) == Position { line: 0, column: 0 }
expect position_at("a\n", 2, :chars) == Position { line: 1, column: 0 }
expect position_at("a\r\n", 2, :chars) == Position { line: 0, column: 2 }
expect position_at("é", each(-1, 1, 3), :chars) is none

test "a position that isn't in the text has no offset" {
  huge = Int.max_value()
  (line, column) = each((-1, 0), (0, -1), (0, 2), (1, 1), (1, 3), (2, 0), (huge, 0), (0, huge))
  expect offset_at("a\n😀", Position { line, column }, :utf16) is none
}

test "offsets and positions match one to one" (first: Text, second: Text, unit: Unit) {
  text = "{first}\n{second}"
  for offset in 0..=text.size {
    if position_at(text, offset, unit) is some(position) {
      expect offset_at(text, position, unit) == offset
    }
  }

  for line in 0..3 {
    for column in 0..=text.size {
      if offset_at(text, Position { line, column }, unit) is some(offset) {
        expect position_at(text, offset, unit) == Position { line, column }
      }
    }
  }
}
