// Why a reader finds exactly the spans whose marks were placed.

part of placing

spec fn is_in_order(spans: [Span]) -> Bool {
  every j in 0..spans.size {
    every i in 0..j { spans[i].start <= spans[j].start }
  }
}

// Each tag has its span's label, and two spans that cross have different tags.
spec fn are_tags_for(tags: [Tag], spans: [Span]) -> Bool {
  tags.size == spans.size and every j in 0..spans.size {
    tags[j].label == spans[j].label and every i in 0..j {
      if spans[j].start < spans[i].end < spans[j].end { tags[i] != tags[j] }
    }
  }
}

spec fn LabelUse.is_nested(self) -> Bool {
  every j in 0..@open_ends.size {
    every i in 0..j { @open_ends[i] >= @open_ends[j] }
  }
}

// Whether what's known of a label accounts for an earlier span, once the text has reached `here`.
spec fn LabelUse.covers(self, span: Span, tag: Tag, here: Int) -> Bool {
  if tag.number is some(number) {
    number <= @last_number
  } else {
    span.end <= here or @open_ends.has(span.end)
  }
}

spec fn is_covered(by_label: Map<Text, LabelUse>, span: Span, tag: Tag, here: Int) -> Bool {
  by_label.get(span.label) is some(use) and use.covers(span, tag, here)
}

spec fn has_step(steps: [Step], end: Int, event: Event, index: Int) -> Bool {
  any k in 0..min(end, steps.size) { steps[k].event == event and steps[k].index == index }
}

// Whether these are the steps of the first `count` spans, each just once.
spec fn are_steps_of(steps: [Step], spans: [Span], count: Int) -> Bool {
  0 <= count <= spans.size
    and (every step in steps {
      0 <= step.index < count and is_step_of(step, spans[step.index])
    })
    and (every l in 0..steps.size {
      every k in 0..l { steps[k] != steps[l] }
    })
    and every i in 0..count {
      if spans[i].start != spans[i].end {
        has_step(steps, steps.size, :opens, i) and has_step(steps, steps.size, :closes, i)
      }
    }
}

spec fn is_step_of(step: Step, span: Span) -> Bool {
  match step.event {
    :stands => span.start == span.end and step.offset == span.start
    :opens => span.start < span.end and step.offset == span.start
    :closes => span.start < span.end and step.offset == span.end
  }
}

spec fn precedes(a: Step, b: Step) -> Bool {
  if a.offset != b.offset { return a.offset < b.offset }
  if a.event != b.event { return Int(a.event) < Int(b.event) }
  if a.event is :closes { a.index > b.index } else { a.index < b.index }
}

spec fn is_schedule(spans: [Span], tags: [Tag], steps: [Step]) -> Bool {
  is_in_order(spans)
    and are_tags_for(tags, spans)
    and are_steps_of(steps, spans, spans.size)
    and every l in 0..steps.size {
      every k in 0..l { precedes(steps[k], steps[l]) }
    }
}

// The spans that these steps complete, in that order.
spec fn finished(spans: [Span], steps: [Step]) -> [progress.SpanMeaning] {
  steps.filter(step => step.event is not :opens).map(step => span_at(spans, step.index))
}

spec fn span_at(spans: [Span], index: Int) -> progress.SpanMeaning {
  if spans.get(index) is some(span) {
    meaning_of(span)
  } else {
    progress.SpanMeaning { start: 0, end: 0, label: [] }
  }
}

spec fn range_at(spans: [Span], tags: [Tag], index: Int) -> OpenMeaning {
  tag = tags.get(index) else Tag { label: "" }
  OpenMeaning { tag: tag.meaning(), start: span_at(spans, index).start }
}

spec fn expected(spans: [Span], tags: [Tag], done: [Step], open: [Int]) -> Recorded {
  Recorded { spans: finished(spans, done), open: open.map(index => range_at(spans, tags, index)) }
}

// Whether `open` lists, in order, the spans that are open after the first `position` steps.
spec fn are_open(open: [Int], steps: [Step], position: Int, count: Int) -> Bool {
  (every q in 0..open.size {
    0 <= open[q] < count and every p in 0..q { open[p] < open[q] }
  })
    and every i in 0..count {
      open.has(i)
        == (has_step(steps, position, :opens, i) and not has_step(steps, position, :closes, i))
    }
}

spec fn open_after(open: [Int], event: Event, index: Int) -> [Int] {
  match event {
    :stands => open
    :opens => open + [index]
    :closes => if open.find_where(i => i == index) is some(at) { open.without(at) } else { open }
  }
}

proof fn sorting_keeps_steps(spans: [Span], unsorted: [Step], steps: [Step]) {
  require are_steps_of(unsorted, spans, spans.size), is_permutation(steps, unsorted)
  claim are_steps_of(steps, spans, spans.size)
  claim is_permutation(finished(spans, steps), finished(spans, unsorted))
}

proof fn one_step(
  spans: [Span],
  tags: [Tag],
  steps: [Step],
  position: Int,
  open: [Int],
  mark: Mark,
) {
  require is_schedule(spans, tags, steps), 0 <= position < steps.size
  require are_open(open, steps, position, spans.size)

  spec (offset, event, index) =
    (steps[position].offset, steps[position].event, steps[position].index)

  require match event {
    :stands => mark is :cursor(label) and label == tags[index].label
    :opens => mark is :open(tag) and tag == tags[index]
    :closes => mark is :close(tag) and tag == tags[index]
      or mark is :close_latest and open.last() == some(index)
  }

  spec next = open_after(open, event, index)
  claim are_open(next, steps, position + 1, spans.size)
  claim expected(spans, tags, steps[..position], open).after(mark.meaning(), offset)
    == some(expected(spans, tags, steps[..position + 1], next))

  prove finished(spans, steps[..position + 1])
    == finished(spans, steps[..position])
      + if event is :opens { [] } else { [meaning_of(spans[index])] }
  open_ranges_follow(spans, tags, steps, position, open)
  if event is :closes {
    closes_its_own_range(spans, tags, steps, position, open)
    if open.find_where(i => i == index) is some(at) {
      ranges = open.map(i => range_at(spans, tags, i))
      prove ranges.find_last_where(range => range.tag == tags[index].meaning()) == some(at)
      prove next.map(i => range_at(spans, tags, i)) == ranges.without(at)
    }
  }
}

proof fn open_ranges_follow(spans: [Span], tags: [Tag], steps: [Step], position: Int, open: [Int]) {
  require is_schedule(spans, tags, steps), 0 <= position < steps.size
  require are_open(open, steps, position, spans.size)

  spec (event, index) = (steps[position].event, steps[position].index)
  claim are_open(open_after(open, event, index), steps, position + 1, spans.size)

  if event is :opens {
    prove every i in open { i < index } by { prove has_step(steps, position, :opens, i) }
  }
}

// No range that opened after this one, and is still open, has its tag.
proof fn closes_its_own_range(
  spans: [Span],
  tags: [Tag],
  steps: [Step],
  position: Int,
  open: [Int],
) {
  require is_schedule(spans, tags, steps),
    0 <= position < steps.size,
    steps[position].event is :closes
  require are_open(open, steps, position, spans.size)

  spec index = steps[position].index
  claim open.has(index)
  claim every later in open {
    if later > index { tags[later].meaning() != tags[index].meaning() }
  }

  prove every later in open {
    if later > index { tags[later] != tags[index] }
  } by {
    prove has_step(steps, position, :opens, later) and not has_step(steps, position, :closes, later)
  }
}

proof fn nothing_stays_open(spans: [Span], tags: [Tag], steps: [Step], open: [Int]) {
  require is_schedule(spans, tags, steps), are_open(open, steps, steps.size, spans.size)
  claim open.size == 0

  if open.size > 0 {
    prove open.has(open[0]) and has_step(steps, steps.size, :opens, open[0])
  }
}

// A reader of the marked text finds each mark at the offset where it was placed.
pub proof fn marks_keep_their_offsets(text: [u8], placed: [PlacedMark]) {
  require every i in 1..placed.size { placed[i - 1].offset <= placed[i].offset }
  require every each in placed { 0 <= each.offset }
  require if placed.last() is some(last) { last.offset <= text.size }
  decreases placed.size

  spec start = Progress { text: [], recorded: Recorded { spans: [], open: [] } }
  claim if recorded(placed) is some(found) {
    start.after_all(with_marks(text, 0, placed)) == some(Progress { text, recorded: found })
  }

  if placed.last() is some(last) {
    (earlier, before, after) = (placed[..placed.size - 1], text[..last.offset], text[last.offset..])
    mark = Item.mark(last.mark.meaning())
    marks_keep_their_offsets(before, earlier)
    prove with_marks(text, 0, placed)
      == with_marks(before, 0, earlier) + ([mark] + items.plain(after))
    progress.one_after_another(start, with_marks(before, 0, earlier), [mark] + items.plain(after))
    if recorded(earlier) is some(so_far) and recorded(placed) is some(found) {
      progress.bytes_are_added(Progress { text: before, recorded: found }, after, [])
    }
  } else {
    progress.bytes_are_added(start, text, [])
  }
}
