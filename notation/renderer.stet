// Writes files and their spans as a fixture that the parser reads back.

import ../core/files { File, Span }
import ../core/fixtures { Fixture }
import ./caret_writer
import ./comments { Notation }
import ./content
import ./headers
import ./items
import ./line_kinds
import ./lines { Line }
import ./marks
import ./placing { PlacedMark }

// `:carets` uses caret lines where they can show all of a line's spans, and inline marks elsewhere.
pub type Style = inline | carets

pub fn render(fixture: Fixture, notation: Notation, style: Style) -> Text {
  has_headers = fixture.files.size > 1 or not fixture.files[0].name.is_empty()
  var out = ""
  for index, file in fixture.files {
    if has_headers { out.add("{headers.spell(file.name)}\n") }
    section = render_section(file, notation, style)
    out.add(section)

    // The next header has to begin a line.
    if index < fixture.files.size - 1 and not section.is_empty() and not section.ends_with("\n") {
      out.add("{lines.ending_after(file.text)}{headers.no_newline}\n")
    }
  }

  out
}

fn render_section(file: File, notation: Notation, style: Style) -> Text {
  all = lines.split(file.text)
  layout = lay_out(file.spans, all, notation, style)
  placed = placing.place(layout.inline_spans)

  var out = ""
  for index, line in all {
    out.add(render_content(line, on_line(placed, line, mark => mark.offset), notation))
    for caret_line in layout.caret_lines[index] {
      if line.ending.is_empty() { out.add(lines.ending_after(out)) }
      out.add(caret_line + line.ending)
    }
  }

  out
}

// Each span is in one of the two. `caret_lines` has an entry for each line of the text.
pub data Layout { inline_spans: List<Span> = [], caret_lines: List<List<Text>> = [] }

// Carets count the clean line's columns, so under a line that has inline marks or escapes, they'd
// seem to point at the wrong text. A line therefore gets carets for all of its spans or for none.
// In an update, `old_offsets` has the sorted offsets of the inline marks and escapes that stay.
pub fn lay_out(
  spans: [Span],
  all: [Line],
  notation: Notation,
  style: Style,
  old_offsets: [Int] = [],
) -> Layout {
  ends = spans.map(span => span.end).sorted()
  var layout = Layout {}
  for line in all {
    starting = on_line(spans, line, span => span.start)

    // Counting is enough, since `draw` refuses a span that starts here and ends on a later line.
    closes_earlier_span = on_line(ends, line, end => end).size > starting.size
    needs_escape = line.body.contains(marks.sign)
      or line_kinds.find_caret_to_escape(line.body, notation) is not none
    has_old_mark = not on_line(old_offsets, line, offset => offset).is_empty()
    may_draw = style is :carets and not (closes_earlier_span or needs_escape or has_old_mark)

    drawn = if may_draw { caret_writer.draw(line, starting, notation) } else { none }
    if drawn is none { layout.inline_spans.extend(starting) }
    layout.caret_lines.push(drawn else [])
  }

  layout
}

// Returns the items that are on a line, from a list that's sorted by offset.
pub fn on_line<T>(items: [T], line: Line, offset_of: fn(T) -> Int) -> [T] {
  from = items.partition_point(item => offset_of(item) < line.start)
  to = items.partition_point(item => offset_of(item) <= line.last_offset())
  items[from..to]
}

// Writes a content line, and escapes its first caret if it looks like a caret line.
pub fn render_content(line: Line, placed: [PlacedMark], notation: Notation) -> Text {
  proved require placing.are_well_spelled(placed)
  claim items.read(result)
    == placing.with_marks(line.body.bytes + line.ending.bytes, line.start, placed)

  caret =
    line_kinds.find_caret_to_escape(line.body, notation) else return content.write(line, placed, [])

  content.write(line, placed, [line.start + caret])
}
