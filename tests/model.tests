// Checks the parser against what a plain author meant.

import marked { Notation, Span }
import ./author { Length, Meant, typed }

fn found(source: Str, notation: Notation) -> List<Meant> {
  marked.parse(source, notation).files.map(file => {
    Meant { name: file.name, text: file.text, spans: file.spans }
  })
}

fn inserted(source: Str, at: Int, mark: Str) -> Text { source[..at] + mark + source[at..] }

fn with_span(take files: List<Meant>, file: Int, start: Int, end: Int) -> List<Meant> {
  files[file].spans.push(Span { start, end, label: "new" })
  files[file].spans.sort()
  files
}

test "the parser finds the files, texts and spans that the author meant" (
  seed: u64,
  length: Length,
) {
  author = typed(seed, length)
  expect found(author.source, author.notation) == author.files
}

test "a cursor added anywhere in the text moves no other mark" (seed: u64, length: Length) {
  author = typed(seed, length)
  before = found(author.source, author.notation)
  for gap in author.gaps {
    expect found(inserted(author.source, gap.at, "<|new|>"), author.notation)
      == with_span(before, gap.file, gap.offset, gap.offset)
  }
}

const fragments: List<Text> =
  "<|,>,|,/,a,é,#2,\",\\,^,//, ,\t,\r,\n,<|>,<|a>,<|/>,<|file ,<|no newline>".split(',')
    .map(fragment => copy fragment)

test "any jumble of marks is refused at a real line, or can be written back" (picks: List<u8>) {
  source = picks.map(pick => fragments[Int(pick) % fragments.size]).join("")
  fixture = marked.parse(source) catch error {
    expect source.split('\n').get(error.line - 1) is some(line)
      and error.column <= line.char_count() + 1
    return
  }

  expect marked.parse(marked.render(fixture, style: :carets)) == fixture
}
