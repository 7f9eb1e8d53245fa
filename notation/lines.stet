// Splits text into lines, and loses nothing: each keeps its ending and its place.

// The ending is LF or CR LF, or empty for the last line. `start` is a byte offset.
pub data Line { start: Size, body: Str, ending: Str }

spec fn joined(lines: [Line]) -> [u8] {
  lines.flat_map(line => line.body.bytes + line.ending.bytes)
}

// Whether a reader would take exactly this ending off a text that ends with it.
spec fn comes_off_again(text: [u8], ending: [u8]) -> Bool {
  ending == "\r\n" or ending == "\n" and not text.ends_with("\r")
}

// A text that ends with a line ending has an empty last line, as it does in an editor.
pub fn split(text: Str) -> List<Line> {
  // Nothing is lost, and each line knows its place.
  claim joined(result) == text
  claim every i in 0..result.size { result[i].start == joined(result[..i]).size }

  // The text is cut at every LF and nowhere else, and a CR before one belongs to the ending.
  claim every line in result { not line.body.has('\n') }
  claim result.last() is some(last) and last.ending.is_empty()
  claim every i in 0..result.size - 1 { comes_off_again(result[i].body, result[i].ending) }

  var lines = List<Line>(), rest = text
  loop {
    invariant joined(lines) + rest.bytes == text

    start = text.size - rest.size
    (before, after) = rest.cut('\n')
    rest = after else {
      lines.push(Line { start, body: before, ending: "" })
      return lines
    }

    body = before.trim_suffix("\r")
    lines.push(Line { start, body, ending: if body.size < before.size { "\r\n" } else { "\n" } })
  }
}

// The last offset that's on this line: that of its LF, or else the end of the text.
pub fn Line.last_offset(self) -> Int {
  end = @start + @body.size + @ending.size
  if @ending.is_empty() { end } else { end - 1 }
}

// Returns a line ending that can be put after this text and taken off again. After a CR, a bare LF
// would take the CR with it.
pub fn ending_after(text: Str) -> Str {
  from constants
  claim comes_off_again(text, result)

  if text.ends_with("\r") { "\r\n" } else { "\n" }
}
