// Random text seldom looks like a mark, so these tests build theirs from pieces of the notation.

import marked { File, Fixture, Notation, Span, Style }
import random
import ./author { Length, Meant, typed }
import ./helpers { boundaries }
import ./reader

const pieces: List<Text> = [
  "abc",
  " ",
  "\n",
  "    ",
  "\t",
  "\r",
  "\r\n",
  "<",
  "|",
  ">",
  "<|",
  "/",
  "//",
  "#",
  "^",
  "\"",
  "\\",
  "é",
  "日",
  "\u{301}",
  "\u{600}",
  "\u{feff}",
  "\u{0}",
  "\u{c}",
  "\u{3000}",
  "👨‍👩‍👧",
  "<|file a>",
  "file",
  "<|no newline>",
  "\n// ^",
  "let x = y\n",
]

type Picks = List<u8> where it.size <= 3
data SpanPlan { from: u8, length: u8, label: Picks }
data FilePlan { name: Picks, text: List<u8>, spans: List<SpanPlan> }
type FilePlans = List<FilePlan> where it.size <= 3

fn text_from(picks: [u8]) -> Text { picks.map(pick => pieces[Int(pick) % pieces.size]).join("") }

fn file_from(plan: FilePlan) -> File {
  text = text_from(plan.text)
  offsets = boundaries(text)
  spans = plan.spans.map(span => {
    from = Int(span.from) % offsets.size
    to = from + Int(span.length) % (offsets.size - from)
    Span { start: offsets[from], end: offsets[to], label: text_from(span.label) }
  })

  File.new(text, spans, text_from(plan.name))
}

fn reads_back(fixture: Fixture, notation: Notation = Notation {}) -> Bool {
  Style.all.all(style => marked.parse(marked.render(fixture, notation, style), notation) == fixture)
}

test "any files read back as they were rendered" (first: FilePlan, others: FilePlans) {
  var files: List<File> = [file_from(first)]
  for plan in others {
    file = file_from(plan)
    if files.all(earlier => earlier.name != file.name) { files.push(file) }
  }

  for comment in ["//", "#", "", "<", "|", "日", "\u{600}"] {
    expect reads_back(Fixture.new(files), Notation { comment })
    expect reads_back(Fixture.new(files), Notation { comment, closing: comment })
  }
}

test "any text, label and notation read back" (text: Text, label: Text, notation: Notation) {
  spans = boundaries(text).map(at => Span { start: at, end: text.size, label })
  expect reads_back(Fixture.of(File.new(text, spans, label)), notation)
}

// `render` checks itself with the package's own parser, so a slip that both made would get past it.
test "the plain reader finds the same files in what's rendered" (seed: u64, length: Length) {
  author = typed(seed, length)
  fixture = marked.parse(author.source, author.notation)
  for style in Style.all {
    source = marked.render(fixture, author.notation, style)
    expect reader.read(source, author.notation) == author.files
  }
}

// The fixtures above mostly fall back to inline marks, which would hide a fault in drawing carets.
test "spans on an indented line's characters get carets" (seed: u64) {
  var rng = random.new(seed)
  comment = ["//", "#", "", "日"][rng.below(4)]
  notation = Notation { comment, tab_width: 1 + rng.below(8) }
  var text = ["", " ", "\t", " \t\t"][rng.below(4)] + "ab"
  var edges: List<Int> = [text.size]
  for _ in 0..6 {
    text.add(["a", " ", "\t", "e\u{301}", "日"][rng.below(5)])
    edges.push(text.size)
  }

  spans = List.filled_by(1 + rng.below(3), _ => {
    to = 1 + rng.below(edges.size - 1)
    Span { start: edges[rng.below(to)], end: edges[to] }
  })

  source = marked.render_file(File.new(text, spans), notation, :carets)
  expect source.starts_with("{text}\n")
  expect reader.read(source, notation) == [Meant { name: "", text, spans: spans.sorted() }]
}

test "with a closing sign, any label of two pieces is inline or in one whole comment" {
  set_time_limit(120s)
  closing = each("//", "|#", ">", "<", `"`, `""`, `\`, `n"`, "日", "\u{3000}")
  comment = each("//", "#|", `"#`, `\n`)
  notation = Notation { comment, closing }
  for left in pieces {
    for right in pieces {
      file = File.new("abc", [Span { start: 2, end: 3, label: left + right }])
      source = marked.render_file(file, notation, :carets)
      expect reader.read(source, notation) == [Meant { name: "", text: "abc", spans: file.spans }]

      left_open = marked.render_file(file, Notation { comment }, :carets)
      spelled = left_open.trim_prefix("abc\n{comment}^")
      if spelled.contains(closing) or spelled.contains(comment) {
        expect source == marked.render_file(file)
      } else {
        expect source == "{left_open} {closing}"
      }
    }
  }
}

// The proofs leave out how text is told from a caret line.
test "every two spans of a comment with carets read back" {
  set_time_limit(120s)
  comment = each("//", "", "<")
  text = "abcd\n {comment} ^<|^\r"
  spans = every_span(text, "^").filter(span => span.start >= 4)
  for first in spans {
    for second in spans {
      files = ["a", "b"].map(name => File.new(text, [first, second], name))
      expect reads_back(Fixture.new(files), Notation { comment })
    }
  }
}

fn every_span(text: Str, label: Str) -> List<Span> {
  offsets = boundaries(text)
  offsets.flat_map(start => {
    offsets.filter(end => end >= start).map(end => Span { start, end, label })
  })
}

test "every three spans of a short text read back, however they overlap" {
  set_time_limit(120s)
  text = "  ab\n<|"
  for first in every_span(text, "a") {
    for second in every_span(text, "a") {
      for third in every_span(text, "a") + every_span(text, "b") {
        expect reads_back(Fixture.of(File.new(text, [first, second, third])))
      }
    }
  }
}

test "every span reads back beside every two pieces, in the first file and in the last" {
  set_time_limit(120s)
  for left in pieces {
    for right in pieces {
      text = "// {left}{right}"
      for span in every_span(text, right).filter(span => span.end - span.start <= 4) {
        files = ["", "last{left}"].map(name => File.new(text, [span], name))
        expect reads_back(Fixture.new(files))
      }
    }
  }
}
