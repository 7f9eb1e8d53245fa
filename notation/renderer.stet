// Writes files and their spans as a fixture that the parser reads back.

import ../core/files { File }
import ../core/fixtures { Fixture }
import ./carets { Notation }
import ./headers
import ./lines { Line }
import ./marks
import ./placing { PlacedMark }

pub fn render(fixture: Fixture, notation: Notation) -> Text {
  has_headers = fixture.files.size > 1 or not fixture.files[0].name.is_empty()
  var out = ""
  for index, file in fixture.files {
    if has_headers { out.add("{headers.spell(file.name)}\n") }
    section = render_section(file, notation)
    out.add(section)

    // The next header has to begin a line.
    if index < fixture.files.size - 1 and not section.is_empty() and not section.ends_with("\n") {
      out.add("{lines.ending_after(section)}{headers.no_newline}\n")
    }
  }

  out
}

fn render_section(file: File, notation: Notation) -> Text {
  placed = placing.place(file.spans)
  var out = ""
  for line in lines.split(file.text) {
    content = render_content(line, on_line(placed, line, mark => mark.offset))
    out.add(carets.escape(content, notation))
  }

  out
}

// Returns the items that are on a line, from a list that's sorted by offset.
fn on_line<T>(items: [T], line: Line, offset_of: fn(T) -> Int) -> [T] {
  from = items.partition_point(item => offset_of(item) < line.start)
  to = items.partition_point(item => offset_of(item) <= line.last_offset())
  items[from..to]
}

// Returns a line with its marks and its ending, since a mark may stand between a CR and its LF.
fn render_content(line: Line, placed: [PlacedMark]) -> Text {
  text = line.body + line.ending
  var out = "", written = 0
  for PlacedMark { offset, mark } in placed {
    out.add(marks.escape(text[written..offset - line.start]))
    out.add(marks.spell(mark))
    written = offset - line.start
  }

  out + marks.escape(text[written..])
}
