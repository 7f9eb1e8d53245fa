// Checks the parser against what a plain author meant.

import marked { Notation, ParseError, Span }
import ./author { Length, Meant, typed }
import ./helpers { found, inserted }

fn with_span(take files: List<Meant>, file: Int, start: Int, end: Int) -> List<Meant> {
  files[file].spans.push(Span { start, end, label: "new" })
  files[file].spans.sort()
  files
}

test "the parser finds the files, texts and spans that the author meant" (
  seed: u64,
  length: Length,
) {
  author = typed(seed, length)
  expect found(author.source, author.notation) == author.files
}

test "a cursor added anywhere in the text moves no other mark" (seed: u64, length: Length) {
  author = typed(seed, length)
  before = found(author.source, author.notation)
  for gap in author.gaps {
    expect found(inserted(author.source, gap.at, "<|new|>"), author.notation)
      == with_span(before, gap.file, gap.offset, gap.offset)
  }
}

test "a range added anywhere in the text moves no other mark" (
  seed: u64,
  length: Length,
  pick: u16,
) {
  author = typed(seed, length)
  if author.gaps.is_empty() { return }
  before = found(author.source, author.notation)
  from = author.gaps[Int(pick) % author.gaps.size]
  for to in author.gaps.filter(gap => gap.file == from.file and gap.at >= from.at) {
    source = inserted(inserted(author.source, to.at, "<|/new>"), from.at, "<|new>")

    // A `<|/>` that was an earlier range's now closes the new one, whose own mark is left over.
    if author.closed_as_latest.any(((opened, closed)) => opened < from.at <= closed < to.at) {
      expect marked.parse(source, author.notation) fails ParseError { problem: :unopened_range, .. }
    } else {
      expect found(source, author.notation) == with_span(before, from.file, from.offset, to.offset)
    }
  }
}

test "a caret line added anywhere in a stack moves no other mark" (seed: u64, length: Length) {
  author = typed(seed, length)
  before = found(author.source, author.notation)
  Notation { comment, closing, .. } = author.notation
  for slot in author.slots {
    // Carets are typed with the line's own ending, since that may be the one that the text keeps.
    ending = if author.source[slot.at..].starts_with("\r") { "\r\n" } else { "\n" }
    for column in comment.size..=max(slot.cells.size, comment.size) {
      line = "{ending}{comment}{" ".repeat(column - comment.size)}^ new{closing}"
      source = inserted(author.source, slot.at, line)
      if slot.cells.get(column) is some((start, end)) {
        expect found(source, author.notation) == with_span(before, slot.file, start, end)
      } else {
        expect marked.parse(source, author.notation) fails ParseError {
          problem: :carets_past_line,
          ..,
        }
      }
    }
  }
}

test "a mark added to a caret line is refused on that line" (seed: u64, length: Length) {
  author = typed(seed, length)
  for (start, end) in author.caret_lines {
    line = author.source[..start].count("\n") + 1
    for at in start..=end {
      if not author.source.is_boundary(at) { continue }
      for mark in ["<|>", "<|new|>", "<|new><|/>"] {
        expect marked.parse(inserted(author.source, at, mark), author.notation) fails ParseError {
          line,
          ..,
        }
      }
    }
  }
}
