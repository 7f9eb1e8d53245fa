import marked { File, Notation, Span }
import ./author { Meant }

// Returns a fixture's clean text and its spans.
pub fn parsed(source: Str, notation: Notation = Notation {}) -> (Text, Text) {
  file = marked.parse_file(source, notation)
  (file.text, spans_of(file))
}

// Lists a file's spans in a form that's short enough for a table of cases.
pub fn spans_of(file: File) -> Text { file.spans.map(span => describe(span)).join(", ") }

fn describe(span: Span) -> Text {
  place = "{span.start}..{span.end}"
  if span.label.is_empty() { place } else { "{place} {span.label}" }
}

// Returns a fixture's files in the form that the plain author and reader give them.
pub fn found(source: Str, notation: Notation) -> List<Meant> {
  marked.parse(source, notation).files.map(file => {
    Meant { name: file.name, text: file.text, spans: file.spans }
  })
}

pub fn inserted(source: Str, at: Int, mark: Str) -> Text { source[..at] + mark + source[at..] }

// Returns every offset where a span can begin or end.
pub fn boundaries(text: Str) -> List<Int> {
  List.filled_by(text.size + 1, at => at).filter(at => text.is_boundary(at))
}

// Returns every text that's made of `length` pieces, in any order and with any repeats.
pub fn sequences(pieces: [Text], length: Int) -> List<Text> {
  var texts: List<Text> = [""]
  for _ in 0..length {
    texts = pieces.flat_map(piece => texts.map(text => text + piece))
  }

  texts
}

expect sequences(["a", "bc"], 2) == ["aa", "bca", "abc", "bcbc"]
