// Checks the parser against a plain author, who types a fixture one step at a time and notes where
// each mark belongs. It calls none of the package's code.

import marked { Span }

table Piece | written: Str | clean: Str | width: Int {
  letter    | "a"          | "a"        | 1
  space     | " "          | " "        | 1
  accent    | "é"          | "é"        | 1
  wide      | "日"         | "日"       | 2
  sign      | "<||"        | "<|"       | 2
}

type Label = red | blue
data Carets { from: u8, length: u8, label: Label }
type Step = write(Piece) | cursor(Label) | open(Label) | close(u8) | end_line(Bool, List<Carets>)

data Opened { number: Int, label: Label, start: Int }

type Author {
  source: Text = "",
  text: Text = "",
  spans: List<Span> = [],
  opened: List<Opened> = [],
  // For each column of the current line, the start and end of the character in it.
  cells: List<(Int, Int)> = [],
}

fn Author.write(edit self, piece: Piece) {
  @source.add(piece.written)
  for c in piece.clean.chars {
    start = @text.size
    @text.push_char(c)
    for _ in 0..piece.width / piece.clean.char_count() { @cells.push((start, @text.size)) }
  }
}

fn Author.close(edit self, index: Int) {
  range = @opened.remove(index)
  @source.add("<|/{range.label.name}#{range.number}>")
  @spans.push(Span { start: range.start, end: @text.size, label: range.label.name })
}

// The comment sign takes the first two columns.
fn Author.point(edit self, carets: Carets) {
  if @cells.size <= 2 { return }
  first = 2 + Int(carets.from) % (@cells.size - 2)
  last = first + Int(carets.length) % (@cells.size - first)
  @source.add("//{" ".repeat(first - 2)}{"^".repeat(last - first + 1)} {carets.label.name}\n")
  @spans.push(Span { start: @cells[first].0, end: @cells[last].1, label: carets.label.name })
}

fn typed(steps: [Step]) -> Author {
  var author = Author {}
  for number, step in steps {
    here = author.text.size
    match step {
      :write(piece) => author.write(piece)
      :cursor(label) => {
        author.source.add("<|{label.name}|>")
        author.spans.push(Span { start: here, end: here, label: label.name })
      }
      :open(label) => {
        author.source.add("<|{label.name}#{number}>")
        author.opened.push(Opened { number, label, start: here })
      }
      :close(pick) => if not author.opened.is_empty() {
        author.close(Int(pick) % author.opened.size)
      }
      :end_line(is_crlf, stack) => {
        // This leaves the carets something to point at.
        author.write(:sign)
        author.write(:wide)
        ending = if is_crlf { "\r\n" } else { "\n" }
        author.source.add(ending)
        author.text.add(ending)
        for carets in stack { author.point(carets) }
        author.cells.clear()
      }
    }
  }

  while not author.opened.is_empty() { author.close(0) }
  author
}

test "the parser finds the text and the spans that the author meant" (steps: List<Step>) {
  author = typed(steps)
  file = marked.parse_file(author.source)
  expect file.text == author.text
  expect file.spans == author.spans.sorted()
}

test "a cursor added anywhere moves no other mark" (steps: List<Step>) {
  before = marked.parse_file(typed(steps).source)
  for index in 0..=steps.size {
    with_cursor = steps[..index] + [Step.cursor(:red)] + steps[index..]
    after = marked.parse_file(typed(with_cursor).source)
    offset = typed(steps[..index]).text.size
    expect after.text == before.text
    expect after.spans
      == (before.spans + [Span { start: offset, end: offset, label: "red" }]).sorted()
  }
}

const fragments: List<Text> =
  "<|,>,|,/,a,é,#2,\",\\,^,//, ,\t,\r,\n,<|>,<|a>,<|/>,<|file ,<|no newline>".split(',')
    .map(fragment => copy fragment)

test "any jumble of marks is refused at a real line, or can be written back" (picks: List<u8>) {
  source = picks.map(pick => fragments[Int(pick) % fragments.size]).join("")
  fixture = marked.parse(source) catch error {
    expect source.split('\n').get(error.line - 1) is some(line)
      and error.column <= line.char_count() + 1
    return
  }

  expect marked.parse(marked.render(fixture, style: :carets)) == fixture
}
