// Why `offset_at` finds exactly the offset that has a position.

part of positions

spec fn is_line_start(text: [u8], at: Int, line: Int) -> Bool {
  0 <= at <= text.size and (at == 0 or text[at - 1] == '\n') and text[..at].count_of('\n') == line
}

// Whether an offset is in this column of the line that begins at `start`.
spec fn is_on_line(text: [u8], start: Int, offset: Int, column: Int, unit: Unit) -> Bool {
  0 <= start <= offset
    and text.is_boundary(offset)
    and not text[start..offset].has('\n')
    and column == unit.size_of(text[start..offset])
}

proof fn line_is_found(text: Str, start: Int, offset: Int, position: Position, unit: Unit) {
  require is_line_start(text, start, position.line)
  claim position.is_at(text, offset, unit) == is_on_line(text, start, offset, position.column, unit)
}

proof fn sizes_add_up(text: Str, from: Int, middle: Int, to: Int, unit: Unit) {
  require from <= middle <= to
  require text.is_boundary(from), text.is_boundary(middle), text.is_boundary(to)

  spec (left, right) = (text.bytes[from..middle], text.bytes[middle..to])
  claim unit.size_of(text.bytes[from..to]) == unit.size_of(left) + unit.size_of(right)
  claim if middle < to { unit.size_of(right) > 0 }

  utf8_part(text, middle, to)
  utf16_join(left, right)
}

proof fn first_char_is_whole(text: Str, size: Int, at: Int) {
  require text.is_boundary(size), text.bytes[..size].char_count() <= 1
  claim if 0 < at < size { not text.is_boundary(at) }

  if 0 < at < size and text.is_boundary(at) {
    sizes_add_up(text, 0, 0, at, :chars)
    sizes_add_up(text, 0, at, size, :chars)
  }
}

proof fn other_chars_have_no_lf(char: Str) {
  require char.bytes.char_count() <= 1, char != "\n"
  claim not char.bytes.has('\n')
}
