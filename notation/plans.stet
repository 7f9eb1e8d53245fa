// Decides what an update does to one file: which marks stay, which go and which are added.

import ../core/files { File, Span }
import ./comments { Notation }
import ./draft { Draft }
import ./inline_spans { InlineSpan }
import ./lines { Line }
import ./placing { PlacedMark }
import ./renderer { Style, on_line }
import ./weaving

pub type Plan {
  // The offset in the source where each span that has to go begins.
  pub readonly stale: Set<Size>,
  clean_lines: List<Line>,
  placed: List<PlacedMark>,
  escaped: List<Int>,
  drawn: List<List<Text>>,
}

// One line's share of a plan.
pub data LinePlan {
  clean: Line,
  // Its inline marks, both old and new.
  placed: [PlacedMark],
  // The offsets in the clean text of the carets that its author escaped.
  escaped: [Int],
  // The bodies of its new caret lines.
  drawn: [Text],
}

// `found` is what the parser found in the file's part of the source.
pub fn Plan.new(source: Str, found: Draft, wanted: File, notation: Notation, style: Style) -> Plan {
  clean_lines = lines.split(wanted.text)
  changes = find_changes(source, found, wanted.spans)
  layout =
    renderer.lay_out(changes.added, clean_lines, notation, style, inline_offsets(changes, found))
  placed = weaving.weave(changes.old_inline + layout.inline_spans.map(InlineSpan.new))
  Plan {
    stale: changes.stale,
    clean_lines,
    placed,
    escaped: found.escaped_carets,
    drawn: layout.caret_lines,
  }
}

pub fn Plan.line_count(self) -> Size { @clean_lines.size }

pub fn Plan.line(self, index: Int) -> LinePlan {
  clean = @clean_lines[index]
  LinePlan {
    clean,
    placed: on_line(@placed, clean, mark => mark.offset),
    escaped: on_line(@escaped, clean, offset => offset),
    drawn: @drawn[index],
  }
}

type Changes { old_inline: List<InlineSpan> = [], stale: Set<Size> = Set(), added: List<Span> = [] }

// Of too many duplicates, those that begin first in the source stay.
fn find_changes(source: Str, found: Draft, wanted: [Span]) -> Changes {
  var unmatched = Map<Span, Int>(), changes = Changes {}
  for span in wanted { unmatched.increment(span) }

  indexes = List.filled_by(found.spans.size, index => index)
  for index in indexes.sorted_by(index => found.origins[index].at) {
    (span, origin) = (found.spans[index], found.origins[index])
    if not take_one(edit unmatched, span) {
      changes.stale.add(origin.at)
    } else if InlineSpan.read_old(source, span, origin) is some(old_span) {
      changes.old_inline.push(old_span)
    }
  }

  changes.added = wanted.filter(span => take_one(edit unmatched, span))
  changes
}

fn take_one(edit counts: Map<Span, Int>, span: Span) -> Bool {
  edit count = counts.get(span) else return false
  if count == 0 { return false }
  count -= 1
  true
}

// Returns the offsets in the clean text of the old marks and escaped carets that stay, in order.
fn inline_offsets(changes: Changes, found: Draft) -> List<Int> {
  ends = changes.old_inline.flat_map(it => [it.span.start, it.span.end])
  (ends + found.escaped_carets).sorted()
}
