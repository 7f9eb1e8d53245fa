// Splits text into lines, and loses nothing: each keeps its ending and its place.

// The ending is LF or CR LF, or empty for the last line. `start` is a byte offset.
pub data Line { start: Size, body: Str, ending: Str }

// A text that ends with a line ending has an empty last line, as it does in an editor.
pub fn split(text: Str) -> List<Line> {
  var lines = List<Line>(), rest = text
  loop {
    start = text.size - rest.size
    (before, after) = rest.cut('\n')
    rest = after else {
      lines.push(Line { start, body: before, ending: "" })
      return lines
    }

    body = before.trim_suffix("\r")
    lines.push(Line { start, body, ending: if body.size < before.size { "\r\n" } else { "\n" } })
  }
}

// The last offset that's on this line: that of its LF, or else the end of the text.
pub fn Line.last_offset(self) -> Int {
  end = @start + @body.size + @ending.size
  if @ending.is_empty() { end } else { end - 1 }
}

// Returns a line ending that can be put after this text and taken off again. After a CR, a bare LF
// would take the CR with it.
pub fn ending_after(text: Str) -> Str {
  from constants

  if text.ends_with("\r") { "\r\n" } else { "\n" }
}
