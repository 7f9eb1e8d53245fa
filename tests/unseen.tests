// An author can't see an invisible character, or tell one kind of space from another. So a caret
// line that has one may be refused, but it must never lose or move a span, or change the text.

import marked { Notation, ParseError }
import unicode
import ./author { Length, typed }
import ./helpers { inserted }

fn chars_where(is_wanted: fn(Char) -> Bool) -> List<Char> {
  List.filled_by(0x11_0000, code => u32(code)).filter_map(code => Char.of(code)).filter(is_wanted)
}

// Labels are left out, since a character that's typed in one belongs to it.
fn places(source: Str, notation: Notation) -> List<(Text, List<(Int, Int)>)> {
  marked.parse(source, notation).files
    .map(file => { (file.text, file.spans.map(span => (span.start, span.end))) })
}

fn is_same_or_refused(twin: Str, source: Str, notation: Notation = Notation {}) -> Bool {
  found = places(twin, notation) catch _ { return true }
  found == places(source, notation)
}

test "a caret line that looks the same means the same, or is refused" (seed: u64, length: Length) {
  author = typed(seed, length)
  source = author.source
  for (start, end) in author.caret_lines {
    for at in start..=end {
      if not source.is_boundary(at) { continue }
      expect is_same_or_refused(inserted(source, at, "\u{200b}"), source, author.notation)
      for (plain, unusual) in [(" ", "\u{a0}"), ("  ", "\u{3000}")] {
        if source[at..].strip_prefix(plain) is some(rest) {
          expect is_same_or_refused(source[..at] + unusual + rest, source, author.notation)
        }
      }
    }
  }
}

test "no space, control or ignorable character in Unicode hides a run of carets" {
  unseen = chars_where(c => {
    c.is_space() or unicode.is_default_ignorable(c) or "{c}".has_controls()
  })

  line = " // ^ ^ a"
  for c in unseen.filter(c => c is not ' ' | '\t' | '\n') {
    // That's each place before the last run, apart from the middle of the comment sign.
    for at in [0, 1, 3, 4, 5, 6] {
      source = "abcdefghijkl\n" + inserted(line, at, "{c}")
      expect marked.parse(source) fails ParseError { line: 2, .. }
    }
  }
}
