// Round-trips fixtures far larger than anyone would write, in the shapes that would show up a
// quadratic parser or renderer.

import marked { File, Fixture, Span, Style }

const count = 100_000

fn round_trip(shape: Str, fixture: Fixture) {
  for style in Style.all {
    started = Clock.monotonic()
    source = marked.render(fixture, style: style)
    marked.check(fixture, marked.parse(source))
    Console.print("{shape}, {style.name}: {source.size} bytes in {Clock.monotonic() - started}")
  }
}

fn with_spans(text: Str, span_at: fn(Int) -> Span) -> Fixture {
  Fixture.of(File.new(text, List.filled_by(count, span_at)))
}

fn main() {
  line = "let value = compute(first, second)\n"
  round_trip("a span on each line", with_spans(line.repeat(count), index => {
    Span { start: index * line.size + 4, end: index * line.size + 9, label: "unused" }
  }))

  long_line = "x".repeat(2 * count)
  round_trip("ranges that all overlap", with_spans(long_line, index => {
    Span { start: index, end: index + count, label: "match" }
  }))

  round_trip("a stack under one long line", with_spans(long_line, index => {
    Span { start: 2, end: 3, label: "label{index}" }
  }))

  round_trip("matches all along one long line", with_spans("  {long_line}", index => {
    Span { start: 2 * index + 2, end: 2 * index + 3, label: "match" }
  }))

  files = List.filled_by(count, index => File.new(line, [Span { start: 4, end: 9 }], "{index}.rs"))
  round_trip("many files", Fixture.new(files))
}
