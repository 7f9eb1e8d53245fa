// Spells the inline marks of an updated file. An old mark is one that the source already has, and
// it keeps its spelling wherever the new ones leave its meaning alone.

import ./inline_spans { InlineSpan, OldMark }
import ./interleaving
import ./marks { Tag }
import ./placing { PlacedMark, Step }

// Returns the marks of all the spans, in the order that they're written. The old spans have to come
// first, in the source's order.
pub fn weave(spans: [InlineSpan]) -> List<PlacedMark> {
  outer_first = spans.sorted_by(it => (it.span.start, -it.span.end, it.span.label[..]))
  steps = interleaving.interleave(outer_first)
  spell(steps, outer_first, choose_tags(steps, outer_first))
}

// Returns each span's tag. A new number is the lowest from 2 that its label doesn't have yet.
fn choose_tags(steps: [Step], spans: [InlineSpan]) -> List<Tag> {
  var tags = spans.map(it => it.tag())
  (crossing, taken) = (find_crossing(steps, spans, tags), Set.of(tags))
  var last_numbers = Map<Text, u64>()
  for step in steps {
    if step.event is not :opens or not crossing.has(step.index) { continue }
    edit tag = tags[step.index]
    edit number = last_numbers.get_or_insert(tag.label, 1)
    while tag.number is none or taken.has(tag) {
      number += 1
      tag.number = number
    }
  }

  tags
}

// The open ranges that share a tag, latest last, each as the position of its opening step.
type Opened { old_ranges: List<Int> = [], new_ranges: List<Int> = [] }

// Ranges that share a tag have to nest. Returns the indexes of the new ones that need a number,
// since they cross an old one, or an earlier new one that has none.
fn find_crossing(steps: [Step], spans: [InlineSpan], tags: [Tag]) -> Set<Int> {
  var crossing = Set<Int>(), by_tag = Map<Tag, Opened>(), opened_at = List.filled(tags.size, 0)
  for position, step in steps {
    if step.event is :stands or crossing.has(step.index) { continue }
    is_new = spans[step.index].is_new()
    edit opened = by_tag.get_or_insert(tags[step.index], Opened {})
    if step.event is :opens {
      opened_at[step.index] = position
      if is_new { opened.new_ranges.push(position) } else { opened.old_ranges.push(position) }
      continue
    }

    start = opened_at[step.index]
    if opened.old_ranges.last() is some(latest) and latest > start {
      // It's left in `opened.new_ranges`, where it can only be found to cross again.
      crossing.add(step.index)
      continue
    }

    while opened.new_ranges.last() is some(latest) and latest > start {
      crossing.add(steps[latest].index)
      _ = opened.new_ranges.pop()
    }

    _ = if is_new { opened.new_ranges.pop() } else { opened.old_ranges.pop() }
  }

  crossing
}

fn spell(steps: [Step], spans: [InlineSpan], tags: [Tag]) -> List<PlacedMark> {
  var placed = List<PlacedMark>(), just_opened: Int? = none
  var opened = List<Int>(), is_closed = List.filled(tags.size, false)
  for Step { offset, event, index } in steps {
    while opened.last() is some(latest) and is_closed[latest] { _ = opened.pop() }

    // An old `<|/>` is the only mark that new ones can change the meaning of.
    if spans[index].old_mark(event) is some(OldMark { mark, spelling, .. })
        and (mark is not :close_latest or opened.last() == index) {
      placed.push(PlacedMark { offset, spelling, mark: proof_only(mark) })
    } else {
      mark = placing.choose_mark(event, tags[index], just_opened == index)
      placed.push(PlacedMark.new(offset, mark))
    }

    if event is :opens {
      just_opened = index
      opened.push(index)
    } else if event is :closes {
      just_opened = none
      is_closed[index] = true
    }
  }

  placed
}
