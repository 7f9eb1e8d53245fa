// Splits text into lines, and loses nothing: each keeps its ending and its place.

// The ending is LF or CR LF, or empty for the last line. `start` is a byte offset.
pub data Line { start: Size, body: Str, ending: Str }

// A text that ends with a line ending has an empty last line, as it does in an editor.
pub fn split(text: Str) -> List<Line> {
  var lines = List<Line>(), rest = text
  loop {
    start = text.size - rest.size
    (before, after) = rest.cut('\n')
    rest = after else {
      lines.push(Line { start, body: before, ending: "" })
      return lines
    }

    body = before.trim_suffix("\r")
    lines.push(Line { start, body, ending: if body.size < before.size { "\r\n" } else { "\n" } })
  }
}
