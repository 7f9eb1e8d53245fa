// Sorts a fixture's lines into files, and each file's lines into content and marks.

import ../core/files { File }
import ../core/fixtures { Fixture }
import ./caret_reader
import ./comments { Notation }
import ./draft { Draft }
import ./errors { Mistake }
import ./headers
import ./line_kinds
import ./lines { Line }

// The lines of one file, below its header.
pub data Section { header: Line?, body: [Line] }

pub fn parse(source: Str, notation: Notation) -> Fixture fails Mistake {
  all = split_lines(source)
  var files = List<File>(), names = Set<Text>()
  for section in split_sections(all) {
    header = section.header else return Fixture.of(read_section(section, notation).finish(""))
    name = headers.read_name(header.body) catch problem {
      fail Mistake { problem, at: header.start }
    }

    if names.has(name) { fail Mistake { problem: :duplicate_file, at: header.start } }
    names.add(name)
    files.push(read_section(section, notation).finish(name))
  }

  Fixture.new(files) catch _ {
    panic("there is a file for each header, and their names differ")
  }
}

pub fn parse_file(source: Str, notation: Notation) -> File fails Mistake {
  if lines.split(source).filter(line => headers.is_header(line.body)).get(1) is some(second) {
    fail Mistake { problem: :several_files, at: second.start }
  }

  parse(source, notation).files[0]
}

pub fn split_lines(source: Str) -> List<Line> {
  var all = lines.split(source)

  // What follows the fixture's final line ending isn't a line that its author wrote.
  if all.last() is some(last) and last.body.is_empty() { _ = all.pop() }
  all
}

// A section has no header only if it's the whole fixture.
pub fn split_sections(all: [Line]) -> List<Section> fails Mistake {
  header_lines = all.filter(line => headers.is_header(line.body))
  if header_lines.is_empty() { return [Section { header: none, body: all }] }

  bodies = all.split_where(line => headers.is_header(line.body))
  if bodies[0].first_where(line => not headers.is_padding(line.body)) is some(line) {
    fail Mistake { problem: :text_before_first_file, at: line.start }
  }

  List.filled_by(header_lines.size, index => {
    Section { header: header_lines[index], body: bodies[index + 1] }
  })
}

pub fn read_section(section: Section, notation: Notation) -> Draft fails Mistake {
  var draft = Draft.new()
  for index, line in section.body {
    if headers.is_no_newline(line.body) {
      if index == 0 or index < section.body.size - 1 {
        fail Mistake { problem: :misplaced_no_newline, at: line.start }
      }

      draft.drop_last_ending(line.start)
      continue
    }

    match line_kinds.classify(line, notation) {
      :text => draft.add_content(line)
      :disguised(mistake) => fail mistake
      :carets => {
        draft.add_carets(caret_reader.read(line, notation), notation.tab_width)

        // A fixture that stops at its carets has the text that it had before they were added.
        if line.ending.is_empty() { draft.drop_last_ending(line.start) }
      }
    }
  }

  draft
}
