// Edits a fixture's source so that it marks other spans, and keeps all else as its author wrote it.

import ../core/fixtures { Fixture }
import ./caret_writer
import ./comments { Notation }
import ./content
import ./endings
import ./errors { Mistake }
import ./headers
import ./line_kinds
import ./lines { Line }
import ./parser { Section }
import ./plans { LinePlan, Plan }
import ./renderer { Style }

// `wanted` has to have the source's own files and texts.
pub fn update(source: Str, wanted: Fixture, notation: Notation, style: Style) -> Text
    fails Mistake {
  all = parser.split_lines(source)
  sections = parser.split_sections(all)
  default_ending = endings.choose_default(all)
  var out: Text = source[..sections[0].header?.start else 0]
  for index, section in sections {
    found = parser.read_section(section, notation)
    plan = Plan.new(source, found, wanted.files[index], notation, style)
    is_last = index == sections.size - 1
    out.add(write_section(section, plan, is_last, default_ending, notation))
  }

  out
}

fn write_section(
  section: Section,
  plan: Plan,
  is_last: Bool,
  default_ending: Str,
  notation: Notation,
) -> Text fails Mistake {
  blocks = split_blocks(section, notation)
  var out = if section.header is some(header) { header.body + header.ending } else { "" }
  for index in 0..plan.line_count() {
    line = plan.line(index)
    if blocks.get(index) is some(block) {
      out.add(block.rewrite(line, plan.stale, default_ending, notation))
    } else if not line.placed.is_empty() {
      // The source has no line for the empty one that follows the text's last line ending.
      endings.end_last_line(edit out, default_ending)
      out.add(write_content(line, notation))
      if not is_last {
        out.add("{default_ending}{headers.no_newline}{default_ending}")
      }
    }
  }

  if section.body.last() is some(last) and headers.is_no_newline(last.body) {
    out.add(last.body + last.ending)
  }

  out
}

// A content line of the source, and the caret lines that point at it.
type Block { content: Line, caret_lines: List<Line> = [] }

fn split_blocks(section: Section, notation: Notation) -> List<Block> {
  var blocks = List<Block>()
  for line in section.body {
    if line_kinds.is_caret_line(line.body, notation) {
      blocks[blocks.size - 1].caret_lines.push(line)
    } else if not headers.is_no_newline(line.body) {
      blocks.push(Block { content: line })
    }
  }

  blocks
}

// Returns the new content, what's left of the old caret lines, and then those that were drawn.
fn Block.rewrite(
  self,
  line: LinePlan,
  stale: Set<Size>,
  default_ending: Str,
  notation: Notation,
) -> Text {
  // The content only has the clean line's ending, and not one that the parser takes off.
  var out = write_content(line, notation)
  if line.clean.ending.is_empty() { out.add(@content.ending) }

  for old_line in @caret_lines {
    body = caret_writer.erase(old_line, stale, notation) else continue
    out.add(body + old_line.ending)
  }

  ending = endings.choose_under(line.clean, @content, default_ending)
  for body in line.drawn {
    endings.end_last_line(edit out, ending)
    out.add(body + ending)
  }

  // If the source stopped without a line ending, it still has to, or its text would gain one.
  if (@caret_lines.last() else @content).ending.is_empty() { endings.drop_last_ending(edit out) }
  out
}

// Returns a clean line with its marks and its ending. A sign has only one spelling in text, so a
// line that has its old marks and escaped carets comes out as it was written.
fn write_content(line: LinePlan, notation: Notation) -> Text {
  written = content.write(line.clean, line.placed, line.escaped)

  // A new mark may have split an escaped sign, which was all that made this line text.
  caret = line_kinds.find_missing_escape(written, notation) else return written
  content.write(line.clean, line.placed, [line.clean.start + caret] + line.escaped)
}
