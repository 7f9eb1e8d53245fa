// A clean text and the spans in it. Nothing here knows how marks are written.

import ./positions { Position, Unit }

// The bytes of a text from `start` up to but not including `end`. A cursor is an empty span.
pub data Span { start: Int, end: Int, label: Text = "" }

Span is Ordered

pub fn Span.is_empty(self) -> Bool { @start == @end }

pub fn Span.is_cursor(self, label: Str = "") -> Bool { @is_empty() and @label == label }

// Whether the span runs forward, stays inside the text and splits no character.
pub fn Span.fits(self, text: Str) -> Bool {
  claim result == (text.slice(@start, @end) is not none)

  @start <= @end and text.is_boundary(@start) and text.is_boundary(@end)
}

// The spans are sorted by start, end and label, so that files with the same spans are equal,
// whatever order those came in.
pub type File { pub readonly name: Text, pub readonly text: Text, pub readonly spans: List<Span> }
  claim every span in @spans { span.fits(@text) }
  claim @spans.is_sorted()

File is Equal

pub data InvalidSpan { span: Span }

InvalidSpan is Shown {
  fn text(self) -> Text {
    "the span {@span.start}..{@span.end} runs backward, leaves the text or splits a character"
  }
}

pub fn File.new(take text: Text, spans: [Span], take name: Text = "") -> File fails InvalidSpan {
  claim fails == spans.any(span => not span.fits(old text))
  claim if succeeds { result.text == old text and result.name == old name }
  claim if succeeds { is_permutation(result.spans, spans) }

  for span in spans {
    if not span.fits(text) { fail InvalidSpan { span } }
  }

  File { name, text, spans: spans.sorted() }
}

// Returns the same file with other spans, such as those that a program found.
pub fn File.with_spans(self, spans: [Span]) -> File fails InvalidSpan {
  claim fails == spans.any(span => not span.fits(@text))
  claim if succeeds { result.text == @text and result.name == @name }
  claim if succeeds { is_permutation(result.spans, spans) }

  File.new(@text, spans, @name)
}

// Returns the text that a span covers.
pub fn File.text_of(self, span: Span) -> Str {
  require span.fits(@text)
  claim @text.bytes[..span.start] + result.bytes + @text.bytes[span.end..] == @text

  @text[span.start..span.end]
}

// Returns none if the offset is outside the text or splits a character.
pub fn File.position_at(self, offset: Int, unit: Unit = :chars) -> Position? {
  claim (result is not none) == @text.is_boundary(offset)
  claim if result is some(position) { position.is_at(@text, offset, unit) }

  positions.position_at(@text, offset, unit)
}

// Returns none if the position is past the end of its line or of the text, or splits a character.
pub fn File.offset_at(self, position: Position, unit: Unit = :chars) -> Int? {
  claim every offset: Int {
    (result == some(offset)) == position.is_at(@text, offset, unit)
  }

  positions.offset_at(@text, position, unit)
}

// Each case holds the name or label that was asked for.
pub type LookupError =
  | no_file(Text)
  | no_span(Text)
  | several_spans(Text)
  | no_cursor(Text)
  | several_cursors(Text)

LookupError is Shown {
  fn text(self) -> Text {
    match self {
      :no_file(name) => "no file is named \"{name}\""
      :no_span(label) => "no span is labeled \"{label}\""
      :several_spans(label) => "several spans are labeled \"{label}\""
      :no_cursor(label) => "no cursor is labeled \"{label}\""
      :several_cursors(label) => "several cursors are labeled \"{label}\""
    }
  }
}

// Returns all the spans that have this label, in order.
pub fn File.spans_labeled(self, label: Str) -> List<Span> {
  claim every span: Span {
    result.count_of(span) == if span.label == label { @spans.count_of(span) } else { 0 }
  }

  claim result.is_sorted()

  @spans.filter(span => span.label == label)
}

// Returns the only span that has this label.
pub fn File.span(self, label: Str) -> Span fails LookupError {
  claim succeeds == (@spans.count(span => span.label == label) == 1)
  claim if succeeds { result.label == label and @spans.has(result) }

  match @spans_labeled(label) {
    [only] => only
    [] => fail :no_span(label)
    else => fail :several_spans(label)
  }
}

pub spec fn File.cursor_count(self, label: Str) -> Int {
  @spans.count(span => span.start == span.end and span.label == label)
}

// Returns the offset of the only empty span that has this label.
pub fn File.cursor(self, label: Str = "") -> Int fails LookupError {
  claim succeeds == (@cursor_count(label) == 1)
  claim if @cursor_count(label) > 1 { fails :several_cursors(_) }
  claim if succeeds { @spans.has(Span { start: result, end: result, label }) }

  match @spans.filter(span => span.is_cursor(label)) {
    [only] => only.start
    [] => fail :no_cursor(label)
    else => fail :several_cursors(label)
  }
}
