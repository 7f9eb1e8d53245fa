import marked { File, Notation, Span }
import ./author { Meant }

// Returns a fixture's clean text and its spans.
pub fn parsed(source: Str, notation: Notation = Notation {}) -> (Text, Text) {
  file = marked.parse_file(source, notation)
  (file.text, spans_of(file))
}

// Lists a file's spans in a form that's short enough for a table of cases.
pub fn spans_of(file: File) -> Text { file.spans.map(span => describe(span)).join(", ") }

fn describe(span: Span) -> Text {
  place = "{span.start}..{span.end}"
  if span.label.is_empty() { place } else { "{place} {span.label}" }
}

// Returns a fixture's files in the form that the plain author and reader give them.
pub fn found(source: Str, notation: Notation) -> List<Meant> {
  marked.parse(source, notation).files.map(file => {
    Meant { name: file.name, text: file.text, spans: file.spans }
  })
}

pub fn inserted(source: Str, at: Int, mark: Str) -> Text { source[..at] + mark + source[at..] }
