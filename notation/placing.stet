// Chooses the inline marks for a file's spans, and the order to write them in.

import ../core/files { Span }
import ./items { Item }
import ./marks { Mark, Tag }

// `offset` is in the clean text.
pub data PlacedMark { offset: Int, mark: Mark }

// A text that begins at the offset `start`, with each of the marks in its place.
pub spec fn with_marks(text: [u8], start: Int, placed: [PlacedMark]) -> [Item] {
  decreases placed.size

  last = placed.last() else return items.plain(text)
  at = (last.offset - start).clamp(0, text.size)
  with_marks(text[..at], start, placed[..placed.size - 1])
    + [Item.mark(last.mark.meaning())]
    + items.plain(text[at..])
}

// At one offset, ranges close first and open last, so that neighbors don't seem to overlap.
type Event = closes | stands | opens

// Returns the marks in the order that they're written.
pub fn place(spans: [Span]) -> List<PlacedMark> {
  outer_first = spans.sorted_by(span => (span.start, -span.end))
  tags = choose_tags(outer_first)

  var events = List<(Int, Event, Int)>()
  for index, span in outer_first {
    if span.is_empty() {
      events.push((span.start, :stands, index))
    } else {
      events.push((span.start, :opens, index))
      events.push((span.end, :closes, index))
    }
  }

  events.sort_by(((offset, event, index)) => {
    (offset, Int(event), if event is :closes { -index } else { index })
  })

  // A closing mark names its range, unless no other range's mark has come since that one opened.
  var placed = List<PlacedMark>(), just_opened: Int? = none
  for (offset, event, index) in events {
    mark: Mark = match event {
      :stands => :cursor(tags[index].label)
      :opens => :open(tags[index])
      :closes if just_opened == index => :close_latest
      :closes => :close(tags[index])
    }

    if event is :opens { just_opened = index } else if event is :closes { just_opened = none }
    placed.push(PlacedMark { offset, mark })
  }

  placed
}

// What `choose_tags` knows of one label: where its open ranges that have no number end, innermost
// last, and the last number that it gave out.
type LabelUse { open_ends: List<Int> = [], last_number: u64 = 1 }

// A closing mark ends the latest open range with its tag, so ranges that share a tag have to nest.
// One that would cross another gets a number of its own.
fn choose_tags(outer_first: [Span]) -> List<Tag> {
  var by_label = Map<Text, LabelUse>(), tags = List<Tag>()
  for span in outer_first {
    edit used = by_label.get_or_insert(span.label, LabelUse {})
    while used.open_ends.last() is some(end) and end <= span.start { _ = used.open_ends.pop() }

    if used.open_ends.last() is some(end) and end < span.end {
      used.last_number += 1
      tags.push(Tag { label: span.label, number: used.last_number })
    } else {
      used.open_ends.push(span.end)
      tags.push(Tag { label: span.label })
    }
  }

  tags
}
