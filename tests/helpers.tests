import marked { File, Span }

// Lists a file's spans in a form that's short enough for a table of cases.
pub fn spans_of(file: File) -> Text { file.spans.map(span => describe(span)).join(", ") }

fn describe(span: Span) -> Text {
  place = "{span.start}..{span.end}"
  if span.label.is_empty() { place } else { "{place} {span.label}" }
}
