// Edits a fixture's source so that it marks other spans, and keeps all else as its author wrote it.

import ../core/files { File, Span }
import ../core/fixtures { Fixture }
import ./caret_writer
import ./comments { Notation }
import ./content
import ./draft { Draft }
import ./endings
import ./errors { Mistake }
import ./headers
import ./inline_spans { InlineSpan }
import ./line_kinds
import ./lines { Line }
import ./parser { Section }
import ./placing { PlacedMark }
import ./renderer { Style, on_line }
import ./weaving

// `wanted` has to have the source's own files and texts.
pub fn update(source: Str, wanted: Fixture, notation: Notation, style: Style) -> Text
    fails Mistake {
  all = parser.split_lines(source)
  sections = parser.split_sections(all)
  default_ending = endings.choose_default(all)
  var out: Text = source[..sections[0].header?.start else 0]
  for index, section in sections {
    is_last = index == sections.size - 1
    file = wanted.files[index]
    out.add(update_section(source, section, file, is_last, default_ending, notation, style))
  }

  out
}

fn update_section(
  source: Str,
  section: Section,
  wanted: File,
  is_last: Bool,
  default_ending: Str,
  notation: Notation,
  style: Style,
) -> Text fails Mistake {
  clean_lines = lines.split(wanted.text)
  found = parser.read_section(section, notation)
  changes = find_changes(source, found, wanted.spans)
  layout =
    renderer.lay_out(changes.added, clean_lines, notation, style, inline_offsets(changes, found))
  placed = weaving.weave(changes.old_inline + layout.inline_spans.map(InlineSpan.new))

  blocks = split_blocks(section, notation)
  var out = if section.header is some(header) { header.body + header.ending } else { "" }
  for index, line in clean_lines {
    written = write_content(
      line,
      on_line(placed, line, mark => mark.offset),
      on_line(found.escaped_carets, line, offset => offset),
      notation,
    )

    if blocks.get(index) is some(block) {
      drawn = layout.caret_lines[index]
      out.add(block.rewrite(line, written, changes.stale, drawn, default_ending, notation))
    } else if not written.is_empty() {
      // The source has no line for the empty one that follows the text's last line ending.
      endings.end_last_line(edit out, default_ending)
      out.add(written)
      if not is_last {
        out.add("{default_ending}{headers.no_newline}{default_ending}")
      }
    }
  }

  if section.body.last() is some(last) and headers.is_no_newline(last.body) {
    out.add(last.body + last.ending)
  }

  out
}

// `stale` has the offset in the source where each span that has to go begins.
type Changes { old_inline: List<InlineSpan> = [], stale: Set<Size> = Set(), added: List<Span> = [] }

// Of too many duplicates, those that begin first in the source stay.
fn find_changes(source: Str, found: Draft, wanted: [Span]) -> Changes {
  var unmatched = Map<Span, Int>(), changes = Changes {}
  for span in wanted { unmatched.increment(span) }

  indexes = List.filled_by(found.spans.size, index => index)
  for index in indexes.sorted_by(index => found.origins[index].at) {
    (span, origin) = (found.spans[index], found.origins[index])
    if not take_one(edit unmatched, span) {
      changes.stale.add(origin.at)
    } else if InlineSpan.read_old(source, span, origin) is some(old_span) {
      changes.old_inline.push(old_span)
    }
  }

  changes.added = wanted.filter(span => take_one(edit unmatched, span))
  changes
}

fn take_one(edit counts: Map<Span, Int>, span: Span) -> Bool {
  edit count = counts.get(span) else return false
  if count == 0 { return false }
  count -= 1
  true
}

// Returns the offsets in the clean text of the old marks and escaped carets that stay, in order.
fn inline_offsets(changes: Changes, found: Draft) -> List<Int> {
  ends = changes.old_inline.flat_map(it => [it.span.start, it.span.end])
  (ends + found.escaped_carets).sorted()
}

// A content line of the source, and the caret lines that point at it.
type Block { content: Line, caret_lines: List<Line> = [] }

fn split_blocks(section: Section, notation: Notation) -> List<Block> {
  var blocks = List<Block>()
  for line in section.body {
    if line_kinds.is_caret_line(line.body, notation) {
      blocks[blocks.size - 1].caret_lines.push(line)
    } else if not headers.is_no_newline(line.body) {
      blocks.push(Block { content: line })
    }
  }

  blocks
}

// Returns the new content, what's left of the old caret lines, and then those that were drawn.
fn Block.rewrite(
  self,
  clean: Line,
  written: Str,
  stale: Set<Size>,
  drawn: [Text],
  default_ending: Str,
  notation: Notation,
) -> Text {
  // `written` only has the clean line's ending, and not one that the parser takes off.
  var out: Text = written
  if clean.ending.is_empty() { out.add(@content.ending) }

  for line in @caret_lines {
    if caret_writer.erase(line, stale, notation) is some(body) { out.add(body + line.ending) }
  }

  ending = endings.choose_under(clean, @content, default_ending)
  for body in drawn {
    endings.end_last_line(edit out, ending)
    out.add(body + ending)
  }

  // If the source stopped without a line ending, it still has to, or its text would gain one.
  if (@caret_lines.last() else @content).ending.is_empty() { endings.drop_last_ending(edit out) }
  out
}

// Returns a clean line with its marks and its ending. A sign has only one spelling in text, so a
// line that has its old marks and escaped carets comes out as it was written.
fn write_content(line: Line, placed: [PlacedMark], escaped: [Int], notation: Notation) -> Text {
  written = content.write(line, placed, escaped)

  // A new mark may have split an escaped sign, which was all that made this line text.
  caret = line_kinds.find_missing_escape(written, notation) else return written
  content.write(line, placed, [line.start + caret] + escaped)
}
