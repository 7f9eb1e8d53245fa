// Round-trips and updates fixtures far larger than anyone would write, in the shapes that would
// show up a quadratic parser, renderer or updater.

import marked { File, Fixture, Notation, Span, Style }

const count = 100_000

fn round_trip(shape: Str, fixture: Fixture, notation: Notation) {
  for style in Style.all {
    started = Clock.monotonic()
    source = marked.render(fixture, notation, style)
    marked.check(fixture, marked.parse(source, notation))
    Console.print("{shape}, {style.name}: {source.size} bytes in {Clock.monotonic() - started}")
  }
}

fn update(job: Str, source: Str, actual: Fixture, notation: Notation, style: Style) {
  started = Clock.monotonic()
  updated = marked.update(source, actual, _ => true, notation, style)
  elapsed = Clock.monotonic() - started
  Console.print("{job}, {style.name}: updated in {elapsed}")
  if elapsed > 10s { panic("an update should take seconds at most") }
  marked.check(actual, marked.parse(updated, notation))
}

fn try_shape(shape: Str, fixture: Fixture, notation: Notation = Notation {}) {
  round_trip(shape, fixture, notation)
  replaced = each_file(fixture, spans => spans.map(span => Span { ..span, label: "new" }))
  doubled =
    each_file(fixture, spans => spans + spans.map(span => Span { ..span, end: span.end + 1 }))
  for style in Style.all {
    source = marked.render(fixture, notation, style)
    update("{shape}, all replaced", source, replaced, notation, style)
    update("{shape}, as many added", source, doubled, notation, style)
  }
}

fn each_file(fixture: Fixture, change: fn([Span]) -> List<Span>) -> Fixture {
  Fixture.new(fixture.files.map(file => file.with_spans(change(file.spans))))
}

fn with_spans(text: Str, span_at: fn(Int) -> Span) -> Fixture {
  Fixture.of(File.new(text, List.filled_by(count, span_at)))
}

fn main() {
  line = "let value = compute(first, second)\n"
  on_each_line = with_spans(line.repeat(count), index => {
    Span { start: index * line.size + 4, end: index * line.size + 9, label: "unused" }
  })

  try_shape("a span on each line", on_each_line)
  try_shape("closed comments", on_each_line, Notation { comment: "/*", closing: "*/" })

  long_line = "x".repeat(2 * count)
  try_shape("ranges that all overlap", with_spans(long_line, index => {
    Span { start: index, end: index + count, label: "match" }
  }))

  try_shape("a stack under one long line", with_spans(long_line, index => {
    Span { start: 2, end: 3, label: "label{index}" }
  }))

  try_shape("matches all along one long line", with_spans("  {long_line}", index => {
    Span { start: 2 * index + 2, end: 2 * index + 3, label: "match" }
  }))

  files = List.filled_by(count, index => File.new(line, [Span { start: 4, end: 9 }], "{index}.rs"))
  try_shape("many files", Fixture.new(files))

  try_shape("duplicate cursors", with_spans(line, _ => Span { start: 4, end: 4, label: "here" }))

  unordered = "<|z><|a>x<|/><|/>".repeat(count / 2)
  twice = each_file(marked.parse(unordered), spans => spans + spans)
  update("duplicates of marks that are out of order", unordered, twice, Notation {}, :inline)

  runs = "{long_line}{long_line}  \n//{"^ ".repeat(2 * count)}run\n"
  every_other = with_spans(marked.parse_file(runs).text, index => {
    Span { start: 4 * index + 2, end: 4 * index + 3, label: "run" }
  })

  update("half of one caret line's runs", runs, every_other, Notation {}, :carets)
}
