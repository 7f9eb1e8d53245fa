// Reads caret lines, which are comments such as `//  ^^^ label` or `/* ^ label */`.

import scan { Scanner }
import ./columns
import ./comments { CommentSign, Notation, blanks }
import ./errors { Mistake, Problem }
import ./lines { Line }
import ./marks
import ./names
import ./unseen

// Adjacent carets, in the columns from `from` up to `to`. `written_at` is an offset in the fixture.
pub data Run { from: Int, to: Int, written_at: Size }

// Each run is a span of its own, and they share the label.
pub data CaretLine { runs: List<Run>, label: Text }

// Reads a line that `line_kinds.is_caret_line` has accepted.
pub fn read(line: Line, notation: Notation) -> CaretLine fails Mistake {
  var scanner = scan.new(strip_closing(line, notation.closing)), runs = List<Run>()
  scanner.skip_while(blanks)
  _ = scanner.eat(notation.comment)
  var column = columns.advance(0, scanner.text_since(0), notation.tab_width)
  loop {
    gap = scanner.eat_while(blanks)
    at = line.start + scanner.offset()
    carets = scanner.eat_while("^")
    if carets.is_empty() {
      // This is likelier to be the text's own comment, such as `// ^[a-z]+$`, which would be lost.
      if gap.is_empty() and not scanner.is_at_end() {
        fail Mistake { problem: :malformed_caret_line, at }
      }

      label = read_label(edit scanner) catch problem { fail Mistake { problem, at } }
      return CaretLine { runs, label }
    }

    from = columns.advance(column, gap, notation.tab_width)
    column = from + carets.size
    runs.push(Run { from, to: column, written_at: at })
  }
}

// Returns the body of a caret line without its closing sign, or the blanks on either side of that.
pub fn strip_closing(line: Line, closing: CommentSign) -> Str fails Mistake {
  claim if closing.is_empty() { succeeds and result == line.body }

  // Otherwise the comment has to close, and only blanks may follow it.
  claim if not closing.is_empty() and succeeds {
    any at in 0..line.body.size { closes_at(line.body, closing, at) }
  }

  claim every at in 0..line.body.size {
    if closes_at(line.body, closing, at) {
      succeeds == (every i in at + closing.size..line.body.size { line.body[i] is ' ' | '\t' })
        and (fails or result == line.body.bytes[..at].trim_end_chars(blanks))
    }
  }

  body = line.body
  if closing.is_empty() { return body }

  // The search begins at the carets, since the comment may have opened with the same sign.
  caret = body.find_or_end('^')
  distance = body[caret..].find_bytes(closing)
    else fail Mistake { problem: :unclosed_comment, at: line.start + body.size }

  end = body.skip(caret + distance + closing.size, blanks)
  if end < body.size {
    fail Mistake { problem: :text_after_comment, at: line.start + end }
  }

  body[..caret + distance].trim_end_chars(blanks)
}

pub fn read_label(edit scanner: Scanner) -> Text fails Problem {
  spec written = old scanner.rest

  claim if written.is_empty() or is_bare(written) { succeeds and result == written }
  claim if written.starts_with(`"`)
      and names.unquoted(written.bytes[1..]) is some(found)
      and found.rest.size == 0 {
    succeeds and result == found.name
  }

  // Without quotes, no word that begins with a caret passes for a part of the label.
  claim if not written.starts_with(`"`)
      and (written.starts_with("^") or unseen.has_caret_after_blank(written)) {
    fails :carets_after_label
  }

  if not scanner.eat(`"`) {
    if has_later_carets(scanner.rest) { fail :carets_after_label }
    if scanner.rest.contains(marks.sign) { fail :mark_in_label }
    return scanner.rest.trim_end_chars(blanks)
  }

  label = names.read_to_closing_quote(edit scanner)
  scanner.skip_while(blanks)
  if not scanner.is_at_end() { fail :malformed_caret_line }
  label
}

// In `// ^ a  ^ b`, the author meant two spans, and would silently get one labeled "a  ^ b".
pub fn has_later_carets(label: Str) -> Bool {
  claim if label.starts_with("^") or unseen.has_caret_after_blank(label) { result }

  seen = unseen.as_seen(label)
  seen.starts_with("^") or seen.contains(" ^")
}

// ## What the claims mean

// Whether the first closing sign after a line's first caret is at this offset.
pub spec fn closes_at(body: [u8], closing: [u8], at: Int) -> Bool {
  caret = body.find('^') else return false
  closing.size > 0
    and caret < at
    and appears_at(body, closing, at)
    and every earlier in caret..at { not appears_at(body, closing, earlier) }
}

// Whether a label can stand after carets without quotes.
pub spec fn is_bare(label: Str) -> Bool {
  label.size > 0
    and label[0] is not ' ' | '\t' | '"' | '^'
    and label[label.size - 1] is not ' ' | '\t'
    and not has_later_carets(label)
    and not label.contains(marks.sign)
}
