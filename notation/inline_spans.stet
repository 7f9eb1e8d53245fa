// The spans that an update marks inline. An old one has marks in the source, and a new one doesn't.

import scan
import ../core/files { Span }
import ./draft { Origin }
import ./marks { Mark, Tag }
import ./placing { Event }

// `at` is the offset in the source where it begins.
pub data OldMark { at: Size, mark: Mark, spelling: Text }

fn read_old_mark(source: Str, at: Size) -> OldMark? {
  var scanner = scan.new(try source.slice(at, source.size))
  if not scanner.eat(marks.sign) { return none }
  mark = marks.read(edit scanner) catch _ { return none }
  OldMark { at, mark, spelling: scanner.text_since(0) }
}

pub type InlineSpan { pub readonly span: Span, first: OldMark? = none, closing: OldMark? = none }
  where span.start <= span.end

pub fn InlineSpan.new(span: Span) -> InlineSpan { InlineSpan { span } }

// Returns none unless the source has inline marks there, which it doesn't for a run of carets.
pub fn InlineSpan.read_old(source: Str, span: Span, origin: Origin) -> InlineSpan? {
  first = try read_old_mark(source, origin.at)
  closed_at = origin.closed_at else return InlineSpan { span, first }
  InlineSpan { span, first, closing: try read_old_mark(source, closed_at) }
}

pub fn InlineSpan.is_new(self) -> Bool { @first is none }

pub fn InlineSpan.is_old_range(self) -> Bool { @closing is not none }

pub fn InlineSpan.old_mark(self, event: Event) -> read OldMark? {
  if event is :closes { @closing } else { @first }
}

// A new range has no number here, though it may turn out to need one.
pub fn InlineSpan.tag(self) -> Tag {
  if @first?.mark is some(:open(tag)) { tag } else { Tag { label: @span.label } }
}
