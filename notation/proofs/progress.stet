// Facts about a series of bytes and marks.

part of progress

pub proof fn one_item(start: Progress, item: Item, rest: [Item]) {
  claim start.after_all([item] + rest)
    == if start.after(item) is some(next) { next.after_all(rest) } else { none }
}

pub proof fn bytes_are_added(start: Progress, text: [u8], rest: [Item]) {
  decreases text.size
  claim start.after_all(items.plain(text) + rest)
    == Progress { ..start, text: start.text + text }.after_all(rest)

  if text.size > 0 {
    bytes_are_added(Progress { ..start, text: start.text + [text[0]] }, text[1..], rest)
  }
}

pub proof fn only_bytes_are_text(start: Progress, written: [Item]) {
  decreases written.size
  claim if start.after_all(written) is some(end) {
    not written.has(:mistake) and end.text == start.text + items.text_of(written)
  }

  if written.first() is some(first) and start.after(first) is some(next) {
    only_bytes_are_text(next, written[1..])
  }
}

pub proof fn one_after_another(start: Progress, first: [Item], second: [Item]) {
  decreases first.size
  claim start.after_all(first + second)
    == if start.after_all(first) is some(next) { next.after_all(second) } else { none }

  if first.size > 0 {
    if start.after(first[0]) is some(next) { one_after_another(next, first[1..], second) }
  }
}

pub proof fn same_meanings_are_same_spans(a: [Span], b: [Span]) {
  require is_permutation(a.map(meaning_of), b.map(meaning_of))
  claim is_permutation(a, b)

  prove every span: Span { a.count_of(span) == b.count_of(span) } by { meaning_counts(a, span) }
}

proof fn meaning_counts(spans: [Span], span: Span) {
  claim spans.map(meaning_of).count_of(meaning_of(span)) == spans.count_of(span)
}
