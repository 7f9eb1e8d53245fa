// Claims that take several calls to state. Each function here makes those calls, to the package's
// real code, and its claim says how they fit together.

import scan
import ./core/files { File }
import ./core/fixtures { Fixture }
import ./marked
import ./notation/caret_reader
import ./notation/caret_writer
import ./notation/comments { CommentSign, Notation }
import ./notation/draft { Draft }
import ./notation/headers
import ./notation/lines { Line }
import ./notation/marks { Mark }
import ./notation/names
import ./notation/placing
import ./notation/progress
import ./notation/renderer { Style }

// ## Writing one part of a fixture, and reading it back

// A label or a file name, whatever it holds, before any of the characters that can follow one.
pub fn name_reads_back(name: Str, rest: Str) -> Bool {
  require rest.get(0) is some(c) and c is '>' | '|' | '#'
  claim succeeds and result

  spelled = names.spell(name)
  proof names.spelling_reads_back(spelled, name, rest)
  source = spelled + rest
  var scanner = scan.new(source)
  names.read(edit scanner) is some(found) and found == name and scanner.rest == rest
}

// A cursor or either of a range's marks, with any label and number, before any text.
pub fn mark_reads_back(mark: Mark, rest: Str) -> Bool {
  claim succeeds and result

  spelled = marks.spell(mark)
  proof marks.spelling_reads_back(spelled, mark.meaning(), rest)
  source = spelled + rest
  var scanner = scan.new(source)
  scanner.eat(marks.sign)
    and marks.read_escape(edit scanner) is none
    and marks.read(edit scanner) == mark
    and scanner.rest == rest
}

// Any text with any spans, written with inline marks. The whole text is passed as one content line,
// so this leaves out how `render` and `parse` cut it into lines, and tell the kinds of line apart.
pub fn inline_marks_read_back(file: File, notation: Notation) -> Bool {
  claim succeeds and result

  placed = placing.place(file.spans)
  written =
    renderer.render_content(Line { start: 0, body: file.text, ending: "" }, placed, notation)
  proof placing.marks_keep_their_offsets(file.text, placed)

  var reader = Draft.new()
  reader.add_content(Line { start: 0, body: written, ending: "" })
  proof progress.same_meanings_are_same_spans(reader.spans, file.spans)
  found = reader.finish(file.name)
  prove is_permutation(found.spans, file.spans)
  prove found.spans == file.spans
  found == file
}

// A file's header, whatever its name. It stays on one line.
pub fn header_reads_back(name: Str) -> Bool {
  claim succeeds and result

  spelled = names.spell(name)
  proof names.spelling_reads_back(spelled, name, ">")
  header = headers.spell(name)
  prove header.bytes == "<|file ".bytes + (spelled.bytes + ">".bytes)
  not header.has('\n') and headers.is_header(header) and headers.read_name(header) == name
}

// The label after a run of carets. It stays on their line, and doesn't pass for another run.
pub fn caret_label_reads_back(label: Str) -> Bool {
  claim succeeds and result

  spelled = caret_writer.spell_label(label)
  proof names.quotes_read_back(label, [])
  var scanner = scan.new(spelled)
  scanner.skip_while(comments.blanks)
  prove label.is_empty() or scanner.rest == spelled.bytes[1..]

  not spelled.has('\n')
    and not scanner.rest.starts_with("^")
    and caret_reader.read_label(edit scanner) == label
}

// A caret line's closing sign, unless the line has one after its first caret already. It comes off
// again, and leaves the carets and the label as they were.
pub fn closing_comes_off(body: Str, closing: CommentSign) -> Bool {
  require body.find('^') is some(caret) and not body[caret..].contains(closing)
  require not body.ends_with(" ") and not body.ends_with("\t")
  claim succeeds and result

  closed = caret_writer.add_closing(body, closing) else return false
  caret_reader.strip_closing(Line { start: 0, body: closed, ending: "" }, closing) == body
}

// ## Updating a fixture, and comparing it again

// A saved update passes the next comparison. The claims of these calls are only proved for the
// closures that this package passes, and a list of labels can stand for any closure of a caller's,
// since a call only asks about the labels in its own fixtures.
pub fn update_passes(
  source: Str,
  actual: Fixture,
  labels: [Text],
  notation: Notation,
  style: Style,
) -> Bool {
  claim if succeeds { result }

  updated = marked.update(source, actual, label => labels.has(label), notation, style)
  marked.compare(updated, actual, label => labels.has(label), notation, style) catch _ {
    return false
  }

  true
}

// The same holds for a single file.
pub fn file_update_passes(
  source: Str,
  actual: File,
  labels: [Text],
  notation: Notation,
  style: Style,
) -> Bool {
  claim if succeeds { result }

  updated = marked.update_file(source, actual, label => labels.has(label), notation, style)
  marked.compare_file(updated, actual, label => labels.has(label), notation, style) catch _ {
    return false
  }

  true
}
