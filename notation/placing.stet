// Chooses the inline marks for a file's spans, and the order to write them in.

part proofs/placing

import ../core/files { Span }
import ./items { Item }
import ./marks { Mark, Tag }
import ./progress { OpenMeaning, Progress, Recorded, meaning_of }

// `offset` is in the clean text. Only claims need to know which mark the spelling stands for.
pub data PlacedMark { offset: Int, spelling: Text, mark: ProofOnly<Mark> }

pub fn PlacedMark.new(offset: Int, mark: Mark) -> PlacedMark {
  PlacedMark { offset, spelling: marks.spell(mark), mark: proof_only(mark) }
}

pub spec fn are_well_spelled(placed: [PlacedMark]) -> Bool {
  every it in placed { marks.is_spelling(it.spelling, it.mark.meaning()) }
}

// A text that begins at the offset `start`, with each of the marks in its place.
pub spec fn with_marks(text: [u8], start: Int, placed: [PlacedMark]) -> [Item] {
  decreases placed.size

  last = placed.last() else return items.plain(text)
  at = (last.offset - start).clamp(0, text.size)
  with_marks(text[..at], start, placed[..placed.size - 1])
    + [Item.mark(last.mark.meaning())]
    + items.plain(text[at..])
}

// What a reader records for these marks, or none if one of them closes a range that isn't open.
pub spec fn recorded(placed: [PlacedMark]) -> Recorded? {
  last = placed.last() else return Recorded { spans: [], open: [] }
  (try recorded(placed[..placed.size - 1])).after(last.mark.meaning(), last.offset)
}

// At one offset, ranges close first and open last, so that neighbors don't seem to overlap.
pub type Event = closes | stands | opens

// One mark, before it's spelled. `offset` is in the clean text, and `index` is that of its span.
pub data Step { offset: Int, event: Event, index: Int }

// The order that rendering writes marks in, if outer spans have lower indexes than inner ones.
pub fn Step.sort_key(self) -> (Int, Int, Int) {
  (@offset, Int(@event), if @event is :closes { -@index } else { @index })
}

// Returns the marks in the order that they're written.
pub fn place(spans: [Span]) -> List<PlacedMark> {
  proved require every span in spans { span.start <= span.end }

  // However the spans overlap, a reader finds exactly those, and has no range left open.
  claim recorded(result) is some(found)
    and found.open.size == 0
    and is_permutation(found.spans, spans.map(meaning_of))

  // The marks are in the text's order, and each is at an end of a span.
  claim every i in 1..result.size { result[i - 1].offset <= result[i].offset }
  claim every placed in result {
    spans.any(span => placed.offset == span.start or placed.offset == span.end)
  }

  claim are_well_spelled(result)

  outer_first = spans.sorted_by(span => (span.start, -span.end))
  tags = choose_tags(outer_first)
  steps = schedule(outer_first)

  // This is all that the rest of the proof needs to know about the tags and the steps.
  prove is_schedule(outer_first, tags, steps)

  var placed = List<PlacedMark>(), just_opened: Int? = none
  spec var open: [Int] = []
  for position, Step { offset, event, index } in steps {
    invariant placed.size == position
      and every k in 0..position { placed[k].offset == steps[k].offset }

    // `open` lists the ranges that a reader has open at this point, as indexes in `outer_first`.
    invariant are_open(open, steps, position, outer_first.size)
    invariant recorded(placed) == some(expected(outer_first, tags, steps[..position], open))
    invariant if just_opened is some(latest) { open.last() == some(latest) }

    mark = choose_mark(event, tags[index], just_opened == index)
    if event is :opens { just_opened = index } else if event is :closes { just_opened = none }
    proof one_step(outer_first, tags, steps, position, open, mark)
    spec open = open_after(open, event, index)
    placed.push(PlacedMark.new(offset, mark))
  }

  proof nothing_stays_open(outer_first, tags, steps, open)
  prove is_permutation(outer_first.map(meaning_of), spans.map(meaning_of))
  placed
}

// Returns a step for each of the spans' marks, in the order of writing.
pub fn schedule(outer_first: [Span]) -> List<Step> {
  proved require every span in outer_first { span.start <= span.end }

  claim are_steps_of(result, outer_first, outer_first.size)
  claim is_permutation(finished(outer_first, result), outer_first.map(meaning_of))
  claim every l in 0..result.size {
    every k in 0..l { precedes(result[k], result[l]) }
  }

  var steps = List<Step>()
  for index, span in outer_first {
    invariant finished(outer_first, steps) == outer_first[..index].map(meaning_of)

    if span.is_empty() {
      steps.push(Step { offset: span.start, event: :stands, index })
    } else {
      steps.push(Step { offset: span.start, event: :opens, index })
      steps.push(Step { offset: span.end, event: :closes, index })
    }
  }

  spec unsorted = steps
  steps.sort_by(step => step.sort_key())
  proof sorting_keeps_steps(outer_first, unsorted, steps)
  steps
}

// A closing mark names its range, unless no other range's mark has come since that one opened.
pub fn choose_mark(event: Event, tag: Tag, has_just_opened: Bool) -> Mark {
  match event {
    :stands => :cursor(tag.label)
    :opens => :open(tag)
    :closes if has_just_opened => :close_latest
    :closes => :close(tag)
  }
}

// What `choose_tags` knows of one label: where its open ranges that have no number end, innermost
// last, and the last number that it gave out.
type LabelUse { open_ends: List<Int> = [], last_number: u64 = 1 }

// A closing mark ends the latest open range with its tag, so ranges that share a tag have to nest.
// One that would cross another gets a number of its own.
fn choose_tags(outer_first: [Span]) -> List<Tag> {
  proved require is_in_order(outer_first)
  claim are_tags_for(result, outer_first)

  var by_label = Map<Text, LabelUse>(), tags = List<Tag>()
  for index, span in outer_first {
    invariant tags.size == index and are_tags_for(tags, outer_first[..index])
    invariant every _, used in by_label { used.is_nested() }
    invariant every i in 0..index {
      is_covered(by_label, outer_first[i], tags[i], outer_first[index - 1].start)
    }

    tags.push(by_label.get_or_insert(span.label, LabelUse {}).choose_tag(span))
  }

  tags
}

fn LabelUse.choose_tag(edit self, span: Span) -> Tag {
  proved require @is_nested()
  claim @is_nested() and result.label == span.label and @covers(span, result, span.start)
  claim @last_number >= old @last_number
  claim every end in old @open_ends { end <= span.start or @open_ends.has(end) }
  claim if result.number is some(number) {
    number > old @last_number
  } else {
    every end in old @open_ends { end <= span.start or span.end <= end }
  }

  while @open_ends.last() is some(end) and end <= span.start { _ = @open_ends.pop() }

  if @open_ends.last() is some(end) and end < span.end {
    @last_number += 1
    Tag { label: span.label, number: @last_number }
  } else {
    @open_ends.push(span.end)
    Tag { label: span.label }
  }
}
