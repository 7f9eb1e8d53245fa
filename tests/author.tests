// A plain author, who types a random fixture and notes where each mark belongs. It calls none of
// the package's code. It draws from a seed, since generated lists are too short for marks to meet.

import marked { Notation, Span }
import random

// A tab's width depends on where it stands.
table Glyph | text: Str  | width: Int {
  letter    | "a"        | 1
  space     | " "        | 1
  tab       | "\t"       | 0
  less_than | "<"        | 1
  accent    | "é"        | 1
  combined  | "e\u{301}" | 1
  wide      | "日"       | 2
  invisible | "\u{200b}" | 0
}

table Label  | text: Str        | in_mark: Str       | after_carets: Str {
  red        | "red"            | "red"              | " red"
  quoted_red | "red"            | `"red"`            | ` "red" `
  blue       | "blü/e^"         | "blü/e^"           | "\tblü/e^ "
  empty      | ""               | `""`               | ""
  spaced     | "two words"      | `"two words"`      | " two words"
  odd        | "^\"\\\n\r\t<|>" | `"^\"\\\n\r\t<|>"` | ` "^\"\\\n\r\t<|>"`
}

type Step = glyphs | comment | literal_sign | caret | cursor | open | close | close_latest

// The most steps on a line. A failure shrinks to the shortest lines that show it.
pub type Length = Int where 0 <= it <= 10

pub data Meant { name: Text, text: Text, spans: List<Span> }

// A place on a content line where another mark could go. `at` is an offset in the source, and
// `offset` is one in that file's clean text.
pub data Gap { at: Int, file: Int, offset: Int }

// A place where another caret line could go, just before the ending of a line in the source.
// `cells` are those of the content line that it would point at.
pub data Slot { at: Int, file: Int, cells: List<(Int, Int)> }

// A range whose number is 0 is typed without one.
type Opened { label: Label, number: Int, start: Int, at: Int }

pub type Author {
  pub readonly notation: Notation,
  pub readonly source: Text = "",
  pub readonly files: List<Meant> = [],
  pub readonly gaps: List<Gap> = [],
  pub readonly slots: List<Slot> = [],
  // Where each caret line begins and ends in the source, or where its label's quotes begin.
  pub readonly caret_lines: List<(Int, Int)> = [],
  // Where the two marks are in the source, for each range that's closed by `<|/>`.
  pub readonly closed_as_latest: List<(Int, Int)> = [],
  rng: random.Rng,
  // The rest is about the file that's being typed.
  text: Text = "",
  spans: List<Span> = [],
  opened: List<Opened> = [],
  line_start: Int = 0,
  // For each column of the current line, the start and end of the glyph in it.
  cells: List<(Int, Int)> = [],
}

pub fn typed(seed: u64, length: Length) -> Author {
  var rng = random.new(seed)
  comment = ["//", "#", "--", ""][rng.below(4)]
  closing = ["", "", "", "*/", "-->", "#"][rng.below(6)]
  var author = Author { notation: Notation { comment, closing, tab_width: 1 + rng.below(8) }, rng }

  headers = [("a.rs", "<|file a.rs>\n"), ("", " <|file \"\"> \r\n"), ("b c", "<|file \"b c\">\n")]
  count = author.rng.below(headers.size + 1)
  if count == 0 { author.type_file("", length, true) }
  for index, (name, header) in headers[..count] {
    author.source.add(header)
    author.type_file(name, length, index == count - 1)
  }

  author
}

fn Author.flip(edit self) -> Bool { @rng.below(2) == 0 }

fn Author.draw_label(edit self) -> Label { Label.all[@rng.below(Label.all.size)] }

fn Author.draw_blanks(edit self) -> Text { ["", " ", "\t "][@rng.below(3)] }

fn Author.type_file(edit self, name: Str, length: Length, is_last_file: Bool) {
  (@text, @spans) = ("", [])
  line_count = @rng.below(4)
  for line in 1..=line_count {
    (@line_start, @cells) = (@text.size, [])
    for _ in 0..@rng.below(length + 1) { @take_step(Step.all[@rng.below(Step.all.size)]) }
    while line == line_count and not @opened.is_empty() { @take_step(:close) }
    @note_gap()

    ending = if @flip() { "\r\n" } else { "\n" }
    @note_slot()
    for _ in 0..@rng.below(4) { @point(ending) }
    if line < line_count or @flip() {
      @source.add(ending)
      @text.add(ending)
    } else if not is_last_file or @flip() {
      @source.add("{ending}<|no newline>{ending}")
    }
  }

  @files.push(Meant { name, text: @text, spans: @spans.sorted() })
}

fn Author.note_gap(edit self) {
  @gaps.push(Gap { at: @source.size, file: @files.size, offset: @text.size })
}

fn Author.note_slot(edit self) {
  @slots.push(Slot { at: @source.size, file: @files.size, cells: @cells })
}

fn Author.take_step(edit self, step: Step) {
  @note_gap()
  here = @text.size
  label = @draw_label()
  match step {
    :glyphs => for _ in 0..=@rng.below(8) {
      glyph = Glyph.all[@rng.below(Glyph.all.size)]
      @note_gap()
      @write(glyph.text, if glyph is :tab { @to_tab_stop(@cells.size) } else { glyph.width })
    }
    :comment => for c in @notation.comment.char_list() {
      @note_gap()
      @write("{c}", 1)
    }
    :literal_sign => {
      @write("<", 1)
      @write("|", 1)
      @source.add("|")
    }
    :caret => {
      // After a letter or another caret, it can't begin a caret line's first run.
      line = @text[@line_start..]
      if not line.has('a') and not line.has('^') { @source.add("<|") }
      @write("^", 1)
    }
    :cursor => {
      @source.add(if label is :empty and @flip() { "<|>" } else { "<|{label.in_mark}|>" })
      @spans.push(Span { start: here, end: here, label: label.text })
    }
    :open => {
      number = if @flip() { 0 } else { @rng.below(3) }
      range = Opened { label, number, start: here, at: @source.size }
      @source.add("<|{range.tag()}>")
      @opened.push(range)
    }
    :close => if not @opened.is_empty() {
      picked = @opened[@rng.below(@opened.size)]
      @source.add("<|/{picked.tag()}>")
      @close(@opened.find_last_where(range => range.has_tag_of(picked)) else panic("it's open"))
    }
    :close_latest => if not @opened.is_empty() {
      @closed_as_latest.push((@opened[@opened.size - 1].at, @source.size))
      @source.add("<|/>")
      @close(@opened.size - 1)
    }
  }
}

fn Opened.tag(self) -> Text {
  if @number == 0 { @label.in_mark } else { "{@label.in_mark}#{@number}" }
}

fn Opened.has_tag_of(self, other: Opened) -> Bool {
  @label.text == other.label.text and @number == other.number
}

fn Author.close(edit self, index: Int) {
  range = @opened.remove(index)
  @spans.push(Span { start: range.start, end: @text.size, label: range.label.text })
}

fn Author.write(edit self, glyph: Str, width: Int) {
  for _ in 0..width { @cells.push((@text.size, @text.size + glyph.size)) }
  @source.add(glyph)
  @text.add(glyph)
}

fn Author.to_tab_stop(self, column: Int) -> Int {
  @notation.tab_width - column % @notation.tab_width
}

// Types a caret line with as many runs as fit under the line, unless none does.
fn Author.point(edit self, ending: Str) {
  label = @draw_label()
  (indent, indent_width) = [("", 0), (" ", 1), ("\t", @to_tab_stop(0))][@rng.below(3)]
  var line = indent + @notation.comment, column = indent_width + @notation.comment.size
  for run in 0..=@rng.below(3) {
    (tab, tab_width) = if @rng.below(4) == 0 { ("\t", @to_tab_stop(column)) } else { ("", 0) }
    spaces = @rng.below(3) + Int(run > 0 and tab_width == 0)
    from = column + tab_width + spaces
    column = from + 1 + @rng.below(3)
    if column > @cells.size { break }
    line.add("{tab}{" ".repeat(spaces)}{"^".repeat(column - from)}")
    @spans.push(Span { start: @cells[from].0, end: @cells[column - 1].1, label: label.text })
  }

  if not line.has('^') { return }
  line.add(label.after_carets)
  if @notation.closing != "" {
    line.add(@draw_blanks() + @notation.closing + @draw_blanks())
  }

  @source.add(ending)
  @caret_lines.push((@source.size, @source.size + line.find_or_end('"')))
  @source.add(line)
  @note_slot()
}
