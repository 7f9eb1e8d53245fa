// What a series of bytes and marks adds up to, for claims to use.

part proofs/progress

import ../core/files { Span }
import ./items { Item }
import ./marks { Meaning, TagMeaning }

pub spec data SpanMeaning { start: Int, end: Int, label: [u8] }
pub spec data OpenMeaning { tag: TagMeaning, start: Int }

pub spec fn meaning_of(span: Span) -> SpanMeaning {
  SpanMeaning { start: span.start, end: span.end, label: span.label.bytes }
}

// The spans that have been found, and the ranges that are still open, oldest first.
pub spec data Recorded { spans: [SpanMeaning], open: [OpenMeaning] }

// Records a mark at the offset `here`. Returns none if it closes a range that isn't open.
pub spec fn Recorded.after(self, mark: Meaning, here: Int) -> Recorded? {
  match mark {
    :cursor(label) => Recorded {
      ..self,
      spans: @spans + [SpanMeaning { start: here, end: here, label }],
    }
    :open(tag) => Recorded { ..self, open: @open + [OpenMeaning { tag, start: here }] }
    :close(tag) => @after_closing(try @open.find_last_where(range => range.tag == tag), here)
    :close_latest => @after_closing(@open.size - 1, here)
  }
}

spec fn Recorded.after_closing(self, index: Int, here: Int) -> Recorded? {
  range = try @open.get(index)
  span = SpanMeaning { start: range.start, end: here, label: range.tag.label }
  Recorded { spans: @spans + [span], open: @open.without(index) }
}

pub spec data Progress { text: [u8], recorded: Recorded }

// Returns none if the item has to be refused.
pub spec fn Progress.after(self, item: Item) -> Progress? {
  match item {
    :byte(c) => Progress { ..self, text: @text + [c] }
    :mark(mark) => Progress { ..self, recorded: try @recorded.after(mark, @text.size) }
    :mistake => none
  }
}

pub spec fn Progress.after_all(self, written: [Item]) -> Progress? {
  decreases written.size

  first = written.first() else return self
  (try @after(first)).after_all(written[1..])
}
