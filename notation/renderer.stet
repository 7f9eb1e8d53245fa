// Writes files and their spans as a fixture that the parser reads back.

part proofs/renderer

import ../core/files { File, Span }
import ../core/fixtures { Fixture }
import ./caret_writer
import ./comments { Notation }
import ./headers
import ./items { Item }
import ./line_kinds
import ./lines { Line }
import ./marks
import ./placing { PlacedMark }

// `:carets` uses caret lines where they can show all of a line's spans, and inline marks elsewhere.
pub type Style = inline | carets

pub fn render(fixture: Fixture, notation: Notation, style: Style) -> Text {
  has_headers = fixture.files.size > 1 or not fixture.files[0].name.is_empty()
  var out = ""
  for index, file in fixture.files {
    if has_headers { out.add("{headers.spell(file.name)}\n") }
    section = render_section(file, notation, style)
    out.add(section)

    // The next header has to begin a line.
    if index < fixture.files.size - 1 and not section.is_empty() and not section.ends_with("\n") {
      out.add("{lines.ending_after(file.text)}{headers.no_newline}\n")
    }
  }

  out
}

fn render_section(file: File, notation: Notation, style: Style) -> Text {
  all = lines.split(file.text)
  layout = lay_out(file.spans, all, notation, style)
  placed = placing.place(layout.inline_spans)

  var out = ""
  for index, line in all {
    out.add(render_content(line, on_line(placed, line, mark => mark.offset), notation))
    for caret_line in layout.caret_lines[index] {
      if line.ending.is_empty() { out.add(lines.ending_after(out)) }
      out.add(caret_line + line.ending)
    }
  }

  out
}

// Each span is in one of the two. `caret_lines` has an entry for each line of the text.
pub data Layout { inline_spans: List<Span> = [], caret_lines: List<List<Text>> = [] }

// Carets count the clean line's columns, so under a line that has inline marks or escapes, they'd
// seem to point at the wrong text. A line therefore gets carets for all of its spans or for none.
// `marked` has the sorted offsets of any marks and escapes that the text has apart from these
// spans.
pub fn lay_out(
  spans: [Span],
  all: [Line],
  notation: Notation,
  style: Style,
  marked: [Int] = [],
) -> Layout {
  ends = spans.map(span => span.end).sorted()
  var layout = Layout {}
  for line in all {
    starting = on_line(spans, line, span => span.start)

    // Counting is enough, since `draw` refuses a span that starts here and ends on a later line.
    closes_earlier_span = on_line(ends, line, end => end).size > starting.size
    needs_escape = line.body.contains(marks.sign)
      or line_kinds.find_caret_to_escape(line.body, notation) is not none
    is_marked = not on_line(marked, line, offset => offset).is_empty()
    may_draw = style is :carets and not (closes_earlier_span or needs_escape or is_marked)

    drawn = if may_draw { caret_writer.draw(line, starting, notation) } else { none }
    if drawn is none { layout.inline_spans.extend(starting) }
    layout.caret_lines.push(drawn else [])
  }

  layout
}

// Returns the items that are on a line, from a list that's sorted by offset.
pub fn on_line<T>(items: [T], line: Line, offset_of: fn(T) -> Int) -> [T] {
  from = items.partition_point(item => offset_of(item) < line.start)
  to = items.partition_point(item => offset_of(item) <= line.last_offset())
  items[from..to]
}

// Returns a line with its marks and its ending, since a mark may stand between a CR and its LF.
pub fn render_content(line: Line, placed: [PlacedMark], notation: Notation) -> Text {
  claim items.read(result)
    == placing.with_marks(line.body.bytes + line.ending.bytes, line.start, placed)

  text = line.body + line.ending
  caret = line_kinds.find_caret_to_escape(line.body, notation)
  var out = "", written = 0
  for index, PlacedMark { offset, mark } in placed {
    // What's been written so far reads back as the text and marks so far, whatever comes next.
    invariant has_written(out, text, written, line.start, placed[..index])

    (piece, spelled) =
      (escape_between(text, written, offset - line.start, caret), marks.spell(mark))
    proof piece_and_mark_follow(out, piece, spelled, text, written, line.start, placed[..index + 1])
    out.add(piece)
    out.add(spelled)
    written = offset - line.start
  }

  last = escape_between(text, written, text.size, caret)
  proof last_piece_follows(out, last, text, written, line.start, placed)
  out + last
}

// Writes a part of a line. If that includes the offset `caret`, the caret there is escaped too.
fn escape_between(text: Str, from: Int, to: Int, caret: Size?) -> Text {
  proved require if caret is some(at) { text.get(at) == some('^') }
  claim 0 <= from <= to <= text.size and items.reads_as(result, items.plain(text.bytes[from..to]))

  if caret is some(at) and from <= at < to {
    (before, after) = (marks.escape(text[from..at]), marks.escape(text[at + 1..to]))
    proof caret_reads_back(before, after, text.bytes[from..to], at - from)
    "{before}{marks.sign}^{after}"
  } else {
    marks.escape(text[from..to])
  }
}
