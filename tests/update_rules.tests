// Tries the rules for updates on random fixtures, and judges them with the plain reader.

import marked { File, Fixture, Notation, Span, Style }
import random
import ./author { Length, Meant, typed }
import ./helpers { boundaries, sequences }
import ./reader

// Of the author's labels, that leaves two for inputs and three for results.
fn is_result(label: Str) -> Bool { label != "" and label != "blü/e^" }

// Updates a source to mean these files, which have its inputs as well as the new results.
fn updated_to(source: Str, wanted: [Meant], notation: Notation, style: Style) -> Text {
  files = wanted.map(file => {
    File.new(file.text, file.spans.filter(span => is_result(span.label)), file.name)
  })

  marked.update(source, Fixture.new(files), is_result, notation, style)
}

// Some are short enough for carets, and some begin and end where the file's own spans do.
fn draw_results(edit rng: random.Rng, file: Meant) -> List<Span> {
  anywhere = boundaries(file.text)
  at_marks =
    anywhere.filter(at => at == 0 or file.spans.any(span => at == span.start or at == span.end))
  List.filled_by(rng.below(6), _ => {
    offsets = if rng.below(2) == 0 { anywhere } else { at_marks }
    from = rng.below(offsets.size)
    to = from + rng.below(min(offsets.size - from, [4, 100][rng.below(2)]))
    Span {
      start: offsets[from],
      end: offsets[to],
      label: ["red", "red", "two words", "a"][rng.below(4)],
    }
  })
}

// Drops some results, and adds others.
fn changed(seed: u64, files: [Meant]) -> List<Meant> {
  var rng = random.new(seed)
  files.map(file => {
    kept = file.spans.filter(span => not is_result(span.label) or rng.below(4) > 0)
    Meant { ..file, spans: (kept + draw_results(edit rng, file)).sorted() }
  })
}

test "an update has the same texts and inputs, and the actual results" (seed: u64, length: Length) {
  author = typed(seed, length)
  wanted = changed(seed, author.files)
  for style in Style.all {
    expect updated_to(author.source, author.files, author.notation, style) == author.source
    source = updated_to(author.source, wanted, author.notation, style)
    expect reader.read(source, author.notation) == wanted
  }
}

fn crosses(a: Span, b: Span) -> Bool {
  a.start < b.start < a.end < b.end or b.start < a.start < b.end < a.end
}

test "a line that loses no mark and gains none stays" (seed: u64, length: Length, style: Style) {
  author = typed(seed, length)
  wanted = changed(seed, author.files)
  source = updated_to(author.source, wanted, author.notation, style)
  before = reader.blocks(author.source, author.notation)
  after = reader.blocks(source, author.notation)
  for index, file in author.files {
    (was, now) = (before.last_items(wanted.size)[index], after.last_items(wanted.size)[index])
    expect now[0] == was[0]

    spans = wanted[index].spans
    differing = (file.spans + spans).filter(
      span => file.spans.count(it => it == span) != spans.count(it => it == span)
    )
    crossed = file.spans.filter(span => differing.any(other => crosses(span, other)))
    for line, block in was[1..] {
      if differing.any(span => is_on(line, file, span.start) or is_on(line, file, span.end)) {
        continue
      }

      if crossed.any(span => is_on(line, file, span.end)) {
        expect only_names_closing_marks(block, now[line + 1])
      } else {
        expect now[line + 1] == block
      }
    }
  }
}

fn is_on(line: Int, file: Meant, offset: Int) -> Bool { file.text[..offset].count("\n") == line }

fn only_names_closing_marks(before: Str, after: Str) -> Bool {
  (was, now) = (reader.spellings(before), reader.spellings(after))
  was.size == now.size and every i in 0..was.size {
    now[i] == was[i] or was[i] == "<|/>" and now[i].starts_with("<|/")
  }
}

// This leaves out the results that can leave a trace: one that crosses an old range, one that may
// outlive its duplicate, and one that may need a line of its own.
test "results that are added and taken out leave no trace" (
  seed: u64,
  length: Length,
  style: Style,
) {
  var rng = random.new(seed)
  author = typed(seed, length)
  with_more = author.files.map(file => {
    added = draw_results(edit rng, file).filter(span => {
      span.end < file.text.size
        and not file.spans.any(other => other == span or crosses(span, other))
    })

    Meant { ..file, spans: file.spans + added }
  })

  source = updated_to(author.source, with_more, author.notation, style)
  expect updated_to(source, author.files, author.notation, style) == author.source
}

// The author's marks seldom meet. These all stand around two letters, in any order, and their
// quotes tell them from any that an update adds.
fn crowded_marks(edit rng: random.Rng) -> Text {
  var source = "", open = List<Text>()
  for letter in ["x", "y", ""] {
    while rng.below(4) > 0 or letter == "" and not open.is_empty() {
      label = [`""`, `"a"`, `"red"`, `"z"`][rng.below(4)]
      match rng.below(if open.is_empty() { 3 } else { 6 }) {
        0 => source.add("<|{label}|>")
        1 | 2 => {
          tag = label + ["", "", "#2"][rng.below(3)]
          source.add("<|{tag}>")
          open.push(tag)
        }
        3 => {
          tag = copy open[rng.below(open.size)]
          source.add("<|/{tag}>")
          _ = open.remove(open.find_last_where(it => it == tag) else panic("it's open"))
        }
        else => {
          source.add("<|/>")
          _ = open.pop()
        }
      }
    }

    source.add(letter)
  }

  source
}

test "duplicates of inline results come and go, and the author's marks stay" (
  seed: u64,
  style: Style,
) {
  var rng = random.new(seed)
  notation = Notation {}
  for _ in 0..20 {
    source = crowded_marks(edit rng)
    file = reader.read(source, notation)[0]
    doubled = Meant {
      ..file,
      spans: file.spans.flat_map(span => List.filled(1 + rng.below(3), span)),
    }

    expect updated_to(updated_to(source, [doubled], notation, style), [file], notation, style)
      == source

    // Other new results may cross an old range, whose `<|/>` then gains its label.
    with_more = Meant { ..file, spans: doubled.spans + draw_results(edit rng, file) }
    restored = updated_to(updated_to(source, [with_more], notation, style), [file], notation, style)
    expect only_names_closing_marks(source, restored)
  }
}

test "a source without marks is updated as it's rendered" (
  seed: u64,
  length: Length,
  style: Style,
) {
  author = typed(seed, length)
  actual = marked.parse(author.source, author.notation)
  bare = marked.render(Fixture.new(actual.files.map(file => file.with_spans([]))), author.notation)
  expect marked.update(bare, actual, _ => true, author.notation, style)
    == marked.render(actual, author.notation, style)
}

test "every line ending that an update adds to a CR LF source is CR LF" (
  seed: u64,
  length: Length,
  style: Style,
) {
  author = typed(seed, length)
  var source = author.source.replace("\r\n", "\n").replace("\n", "\r\n")
  if each(false, true) { source = source.trim_suffix("\r\n") }
  if not source.has('\n') { return }

  wanted = changed(seed, reader.read(source, author.notation))
  source = updated_to(source, wanted, author.notation, style)
  expect reader.read(source, author.notation) == wanted

  // A result may begin or end between an old CR and its LF, and then its mark has to stand there.
  split = wanted.sum(file => {
    ends = Set.of(file.spans.flat_map(span => [span.start, span.end]))
    ends.count(at => file.text[at..].starts_with("\n"))
  })

  expect source.count("\n") == source.count("\r\n") + split
}

const pieces: List<Text> = [
  "abc",
  "<",
  "|",
  "^",
  "//",
  " ",
  "\r",
  "\n",
  "\r\n",
  "\u{feff}",
  "<||",
  "<|^",
  "file a>",
  "<|>",
  "<|red|>",
  "<|red>",
  "<|/>",
  "\n//^",
  "\n//^ red",
  "\n<|no newline>",
  "<|file a>",
  "\n<|file b>",
]

// The author's fixtures have no lone CRs, and no marks inside a sign or a line ending.
test "every short jumble that parses can be updated" {
  set_time_limit(120s)
  notation = Notation {}
  for seed, jumble in sequences(pieces, 3) {
    for source in [jumble, "abc{jumble}", "<|file a>\nabc{jumble}\n<|file c>"] {
      files = reader.read(source, notation) catch _ { continue }
      wanted = changed(u64(seed), files)
      for style in Style.all {
        expect reader.read(updated_to(source, wanted, notation, style), notation) == wanted
      }
    }
  }
}

test "a longer jumble can be updated again and again, in any notation" (seed: u64) {
  var rng = random.new(seed), source = ""
  comment = ["//", "", "<", "|", "<\u{feff}|", "\u{feff}"][rng.below(6)]

  // A `d` closes one of the pieces' caret lines, and is in most of the new labels.
  notation = Notation { comment, closing: each("", "d") }
  for _ in 0..20 {
    longer = source + List.filled_by(1 + rng.below(3), _ => pieces[rng.below(pieces.size)]).join("")
    _ = reader.read(longer, notation) catch _ { continue }
    source = longer
  }

  for _ in 0..3 {
    wanted = changed(u64(rng.below(1 << 32)), reader.read(source, notation))
    source = updated_to(source, wanted, notation, Style.all[rng.below(2)])
    expect reader.read(source, notation) == wanted
  }
}
