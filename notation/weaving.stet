// Fits the inline marks of a file's new spans in among the marks that its source already has.

import scan
import ../core/files { Span }
import ./draft { Origin }
import ./marks { Mark, Tag }
import ./placing { Event }

// `at` is the offset in the source where it begins.
type OldMark { at: Size, mark: Mark, spelling: Text }

fn read_old_mark(source: Str, at: Size) -> OldMark? {
  var scanner = scan.new(try source.slice(at, source.size))
  if not scanner.eat(marks.sign) { return none }
  mark = marks.read(edit scanner) catch _ { return none }
  OldMark { at, mark, spelling: scanner.text_since(0) }
}

// A span that's to be marked inline, with any marks that it already has in the source.
pub type InlineSpan { pub readonly span: Span, first: OldMark? = none, closing: OldMark? = none }
  where span.start <= span.end

pub fn InlineSpan.new(span: Span) -> InlineSpan { InlineSpan { span } }

// Returns none unless the source has inline marks there, which it doesn't for a run of carets.
pub fn InlineSpan.written_in(source: Str, span: Span, origin: Origin) -> InlineSpan? {
  first = try read_old_mark(source, origin.at)
  closed_at = origin.closed_at else return InlineSpan { span, first }
  InlineSpan { span, first, closing: try read_old_mark(source, closed_at) }
}

// `offset` is in the clean text.
pub data SpelledMark { offset: Int, spelling: Text }

// One mark of the span that has this `index`. `rank` is its place in the order that rendering uses.
type Step { offset: Int, event: Event, index: Int, rank: Int, written: OldMark? = none }

// Returns the marks of all the spans, in the order that they're written.
pub fn weave(spans: [InlineSpan]) -> List<SpelledMark> {
  outer_first = spans.sorted_by(it => (it.span.start, -it.span.end, it.span.label[..]))
  steps = list_steps(outer_first)
  spell(steps, choose_tags(steps, outer_first))
}

fn list_steps(outer_first: [InlineSpan]) -> List<Step> {
  var kept = List<Step>(), added = List<Step>()
  for rank, placing.Step { offset, event, index } in placing.schedule(
    outer_first.map(it => it.span)
  ) {
    step = Step { offset, event, index, rank }
    InlineSpan { first, closing, .. } = outer_first[index]
    if first is none {
      added.push(step)
    } else if closing is none {
      kept.push(Step { ..step, written: first })
    } else {
      // An empty range has both of its marks where rendering would have one cursor.
      if event is not :closes { kept.push(Step { ..step, event: :opens, written: first }) }
      if event is not :opens { kept.push(Step { ..step, event: :closes, written: closing }) }
    }
  }

  kept.sort_by(step => step.written?.at else panic("each of these is in the source"))
  interleave(kept, added, outer_first)
}

// Merges by rank, and keeps the old marks' order, which at one offset needn't be that of their
// ranks. A new range then opens early and closes late, so as not to cross what it could enclose.
// But no new span begins before an old duplicate, or a later update would keep the wrong one.
fn interleave(kept: [Step], added: [Step], spans: [InlineSpan]) -> List<Step> {
  var highest_so_far = kept.map(step => step.rank), lowest_to_come = kept.map(step => step.rank)
  for i in 1..kept.size {
    highest_so_far[i] = max(highest_so_far[i], highest_so_far[i - 1])
  }

  for i in reverse 1..kept.size {
    lowest_to_come[i - 1] = min(lowest_to_come[i - 1], lowest_to_come[i])
  }

  late = find_late_spans(kept, highest_so_far, spans)
  var slotted = List<(Int, Step)>(), end = kept.size
  for step in reverse added {
    if late.get(spans[step.index].span) is some(original) {
      slotted.push((original.slot_for_duplicate(step.event), step))
    } else {
      ranks = if step.event is :closes { lowest_to_come[..end] } else { highest_so_far[..end] }
      end = ranks.partition_point(rank => rank < step.rank)
      slotted.push((end, step))
    }
  }

  slotted.sort_by(((slot, step)) => (slot, step.rank))
  var merged = List<Step>(), done = 0
  for (slot, step) in slotted {
    merged.extend(kept[done..slot])
    merged.push(step)
    done = slot
  }

  merged + kept[done..]
}

// An old span that begins after a mark of a higher rank, with the places of its own marks among the
// old ones. A cursor's two are the same.
type LateSpan { index: Int, first: Int, last: Int }

// Of several duplicates, this finds the one that begins last.
fn find_late_spans(
  kept: [Step],
  highest_so_far: [Int],
  spans: [InlineSpan],
) -> Map<Span, LateSpan> {
  var late = Map<Span, LateSpan>()
  for place, Step { event, index, rank, .. } in kept {
    span = spans[index].span
    if event is :closes {
      if edit late.get(span) is some(found) and found.index == index { found.last = place }
    } else if highest_so_far[place] > rank {
      late[span] = LateSpan { index, first: place, last: place }
    }
  }

  late
}

// A range goes just inside its duplicate, where it can't change what any old `<|/>` closes.
fn LateSpan.slot_for_duplicate(self, event: Event) -> Int {
  match event {
    :opens => @first + 1
    :closes => @last
    :stands => @last + 1
  }
}

// Returns each span's tag. A new number is the lowest from 2 that its label doesn't have yet.
fn choose_tags(steps: [Step], spans: [InlineSpan]) -> List<Tag> {
  var tags = spans.map(it => Tag { label: it.span.label })
  for step in steps {
    if step.written?.mark is some(:open(tag)) { tags[step.index] = tag }
  }

  (crossing, taken) = (find_crossing(steps, tags), Set.of(tags))
  var last_numbers = Map<Text, u64>()
  for step in steps {
    if step.event is not :opens or not crossing.has(step.index) { continue }
    edit tag = tags[step.index]
    edit number = last_numbers.get_or_insert(tag.label, 1)
    while tag.number is none or taken.has(tag) {
      number += 1
      tag.number = number
    }
  }

  tags
}

// The open ranges that share a tag, latest last, each as the place of its opening mark in the
// steps.
type Opened { kept: List<Int> = [], added: List<Int> = [] }

// Ranges that share a tag have to nest. Returns the indexes of the new ones that need a number,
// since they cross an old one, or an earlier new one that has none.
fn find_crossing(steps: [Step], tags: [Tag]) -> Set<Int> {
  var crossing = Set<Int>(), by_tag = Map<Tag, Opened>(), opened_at = List.filled(tags.size, 0)
  for place, step in steps {
    if step.event is :stands or crossing.has(step.index) { continue }
    edit opened = by_tag.get_or_insert(tags[step.index], Opened {})
    if step.event is :opens {
      opened_at[step.index] = place
      if step.written is none { opened.added.push(place) } else { opened.kept.push(place) }
      continue
    }

    start = opened_at[step.index]
    if opened.kept.last() is some(latest) and latest > start {
      // It's left in `opened.added`, where it can only be found to cross again.
      crossing.add(step.index)
      continue
    }

    while opened.added.last() is some(latest) and latest > start {
      crossing.add(steps[latest].index)
      _ = opened.added.pop()
    }

    _ = if step.written is none { opened.added.pop() } else { opened.kept.pop() }
  }

  crossing
}

fn spell(steps: [Step], tags: [Tag]) -> List<SpelledMark> {
  var spelled = List<SpelledMark>(), just_opened: Int? = none
  var opened = List<Int>(), is_closed = List.filled(tags.size, false)
  for Step { offset, event, index, written, .. } in steps {
    while opened.last() is some(latest) and is_closed[latest] { _ = opened.pop() }

    // An old `<|/>` is the only mark that new ones can change the meaning of.
    spelling = if written is some(kept)
        and (kept.mark is not :close_latest or opened.last() == index) {
      kept.spelling
    } else {
      marks.spell(placing.choose_mark(event, tags[index], just_opened == index))
    }

    spelled.push(SpelledMark { offset, spelling })
    if event is :opens {
      just_opened = index
      opened.push(index)
    } else if event is :closes {
      just_opened = none
      is_closed[index] = true
    }
  }

  spelled
}
