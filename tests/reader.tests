// A slow, plain reader of the notation in README.md and NOTES.md, which says what any source means,
// or where it's refused. It calls none of the package's code.

import marked { Notation, Span }
import unicode
import ./author { Meant }

pub data Refusal { line: Int, column: Int }

const blanks = ascii_set(" \t")

data Line { number: Int, body: Text, ending: Text }

// Refuses the line where `rest` begins.
fn Line.refusal(self, rest: Str) -> Refusal {
  Refusal { line: @number, column: @body.char_count() - rest.char_count() + 1 }
}

fn Line.unpadded(self) -> Str { @body.trim_prefix("\u{feff}").trim_start() }

fn Line.is_header(self) -> Bool { @unpadded().starts_with("<|file ") }

pub fn read(source: Str, notation: Notation) -> List<Meant> fails Refusal {
  var lines = List<Line>()
  for index, whole in source.split_inclusive('\n') {
    ending = ["\r\n", "\n"].first_where(ending => whole.ends_with(ending)) else ""
    lines.push(Line { number: index + 1, body: whole.trim_suffix(ending), ending })
  }

  if not lines.any(line => line.is_header()) { return [read_file("", lines, notation)] }
  var files = List<Meant>()
  for index, line in lines {
    if line.is_header() {
      var rest = line.unpadded().trim_prefix("<|file ")
      name = eat_name(edit rest) else fail line.refusal(line.body)
      if rest.trim_end() != ">" or files.any(file => file.name == name) {
        fail line.refusal(line.body)
      }

      section = lines[index + 1..].split_where(later => later.is_header())[0]
      files.push(read_file(name, section, notation))
    } else if files.is_empty() and not line.unpadded().is_empty() {
      fail line.refusal(line.body)
    }
  }

  files
}

// Returns the lines of each file as they're written, with each content line joined to its caret
// lines. A file's first item is its header, and what comes before the first header is a file too.
pub fn blocks(source: Str, notation: Notation) -> List<List<Text>> {
  var files: List<List<Text>> = [[""]]
  for whole in source.split_inclusive('\n') {
    line = Line { number: 0, body: whole, ending: "" }
    if line.is_header() { files.push([]) }
    edit file = files[files.size - 1]
    if is_caret_line(line, notation) { file[file.size - 1].add(whole) } else { file.push(whole) }
  }

  files
}

// Cuts a text into marks, escapes and characters, each as it's written.
pub fn spellings(text: Str) -> List<Text> {
  var rest = text, found = List<Text>()
  while not rest.is_empty() {
    before = rest
    _ = eat_token(edit rest)
    found.push(before[..before.size - rest.size])
  }

  found
}

data Tag { label: Text, number: u64? }
data Open { tag: Tag, start: Int, unclosed: Refusal }

fn read_file(name: Str, lines: [Line], notation: Notation) -> Meant fails Refusal {
  var text = "", spans = List<Span>(), open = List<Open>()

  // The nearest content line: where it is in `text`, and its ending.
  var above: (Int, Int, Text)? = none
  for index, line in lines {
    is_no_newline = line.body.trim() == "<|no newline>"
    if is_no_newline {
      if index < lines.size - 1 { fail line.refusal(line.body) }
    } else if is_caret_line(line, notation) {
      (runs, label) = read_carets(line, notation)
      (start, end, _) = above else fail runs[0].refusal
      under = cells(text[start..end], notation)
      for run in runs {
        if run.to > under.size { fail run.refusal }
        spans.push(Span {
          start: start + under[run.from].0,
          end: start + under[run.to - 1].1,
          label,
        })
      }

      if not line.ending.is_empty() { continue }
    } else {
      start = text.size
      read_content(line, edit text, edit spans, edit open)
      above = (start, text.size, line.ending)
      text.add(line.ending)
      continue
    }

    // The text's last line ending comes off, unless a mark has split it.
    (_, end, ending) = above else fail line.refusal(line.body)
    if ending == "\n" and text.ends_with("\r\n") { fail line.refusal(line.body) }
    text.truncate(end)
  }

  if open.last() is some(range) { fail range.unclosed }
  Meant { name, text, spans: spans.sorted() }
}

fn read_content(line: Line, edit text: Text, edit spans: List<Span>, edit open: List<Open>) {
  var rest: Str = line.body
  while not rest.is_empty() {
    refusal = line.refusal(rest)
    match eat_token(edit rest) else fail refusal {
      :plain(more) | :escaped(more) => text.add(more)
      :cursor(label) => spans.push(Span { start: text.size, end: text.size, label })
      :open(tag) => open.push(Open { tag, start: text.size, unclosed: refusal })
      :close(tag) => {
        index = open.find_last_where(range => tag is none or tag == range.tag) else fail refusal
        range = open.remove(index)
        spans.push(Span { start: range.start, end: text.size, label: range.tag.label })
      }
    }
  }
}

type Token = plain(Text) | escaped(Text) | cursor(Text) | open(Tag) | close(Tag?)

fn eat_token(edit rest: Str) -> Token? {
  if eat(edit rest, "<||") { return :escaped("<|") }
  if eat(edit rest, "<|^") { return :escaped("^") }
  if eat(edit rest, "<|>") { return :cursor("") }
  if eat(edit rest, "<|/>") { return :close(none) }
  if eat(edit rest, "<|/") {
    return :close(try eat_tag(edit rest, try eat_name(edit rest)))
  }

  if not eat(edit rest, "<|") { return :plain("{try rest.next_char()}") }
  label = try eat_name(edit rest)
  if eat(edit rest, "|>") { :cursor(label) } else { :open(try eat_tag(edit rest, label)) }
}

fn eat_tag(edit rest: Str, label: Str) -> Tag? {
  (between, after) = rest.cut('>')
  rest = try after
  if between.is_empty() { return Tag { label, number: none } }
  Tag { label, number: try (try between.strip_prefix("#")).to_u64() }
}

fn eat_name(edit rest: Str) -> Text? {
  var name = ""
  if eat(edit rest, `"`) {
    while not eat(edit rest, `"`) {
      if eat(edit rest, `\`) {
        name.push("\"\\\n\r\t"[try `"\nrt`.find_bytes("{try rest.next_char()}")])
      } else {
        name.push_char(try rest.next_char())
      }
    }

    return name
  }

  while rest.get(0) is some(c) and c > ' ' and not `<>|"#`.has(c) {
    name.push_char(try rest.next_char())
  }

  if name.is_empty() { none } else { name }
}

fn eat(edit rest: Str, prefix: Str) -> Bool {
  rest = rest.strip_prefix(prefix) else return false
  true
}

// What's left of a text once it's on paper.
fn printed(text: Str) -> Text {
  shown = text.char_list().map(c => {
    has_no_ink = unicode.is_default_ignorable(c) or "{c}".has_controls()
    if c.is_space() { " " } else if has_no_ink { " ".repeat(unicode.char_width(c)) } else { "{c}" }
  })

  shown.join("")
}

fn is_plain(c: Char) -> Bool { c == '\t' or printed("{c}") == "{c}" }

// Marks and strays before the first caret don't count, but an escape does.
fn is_caret_line(line: Line, notation: Notation) -> Bool {
  var rest: Str = line.body, lead = ""
  while eat_token(edit rest) is some(token) and token is not :escaped(_) {
    if token is :plain("^") {
      gap = printed(lead).trim().strip_prefix(printed(notation.comment).trim()) else return false
      return gap.char_list().all(c => " ~{notation.comment}".char_list().has(c))
    }

    if token is :plain(more) { lead.add(more) }
  }

  false
}

data Run { from: Int, to: Int, refusal: Refusal }

// Cuts a caret line off where its comment closes.
fn before_closing(line: Line, closing: Str) -> Line fails Refusal {
  if closing == "" { return line }
  var rest: Str = line.body, body = ""
  while not (body.has('^') and eat(edit rest, closing)) {
    body.push_char(rest.next_char() else fail line.refusal(""))
  }

  rest = rest.trim_start_chars(blanks)
  if rest != "" { fail line.refusal(rest) }
  Line { ..line, body }
}

fn read_carets(whole: Line, notation: Notation) -> (List<Run>, Text) fails Refusal {
  lead = whole.body.cut('^').0
  if lead.find_bytes("<|") is some(at) { fail whole.refusal(whole.body[at..]) }
  if lead.trim_chars(blanks) != notation.comment {
    if lead.trim_start_chars(blanks).strip_prefix(notation.comment) is some(gap)
        and gap.char_list().all(is_plain) {
      fail whole.refusal(whole.body[lead.size - gap.size..].trim_start_chars(blanks))
    }

    (plain, _) = unicode.split_prefix_where(lead, is_plain)
    fail whole.refusal(whole.body[plain.size..])
  }

  line = before_closing(whole, notation.closing)
  var rest = line.body[lead.size..], runs = List<Run>()
  while rest.starts_with("^") {
    from = cells(line.body[..line.body.size - rest.size], notation).size
    after = rest.trim_start_chars("^")
    runs.push(Run { from, to: from + rest.size - after.size, refusal: line.refusal(rest) })
    rest = after.trim_start_chars(blanks)
    if rest == after and not rest.is_empty() { fail line.refusal(rest) }
  }

  refusal = line.refusal(rest)
  if rest.starts_with(`"`) {
    label = eat_name(edit rest) else fail refusal
    if not rest.trim_chars(blanks).is_empty() { fail refusal }
    return (runs, label)
  }

  if rest.contains("<|") or printed(rest).words().any(word => word.starts_with("^")) {
    fail refusal
  }

  (runs, rest.trim_chars(blanks))
}

// For each column of a line, the start and end of what's shown in it.
fn cells(line: Str, notation: Notation) -> List<(Int, Int)> {
  var found = List<(Int, Int)>(), start = 0
  for shown in unicode.graphemes(line) {
    to_tab_stop = notation.tab_width - found.size % notation.tab_width
    width = if shown == "\t" { to_tab_stop } else { unicode.display_width(shown) }
    for _ in 0..width { found.push((start, start + shown.size)) }
    start += shown.size
  }

  found
}
