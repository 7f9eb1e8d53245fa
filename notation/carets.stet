// The spelling of caret lines, which are comments such as `//  ^^^ label` or `/* ^ label */`.

import scan { Scanner }
import ../core/files { Span }
import ./columns { Columns }
import ./comments { CommentSign, Notation, blanks }
import ./errors { Mistake, Problem }
import ./lines { Line }
import ./marks
import ./names
import ./unseen

// Carets are only drawn in this many columns. Each caret line is padded out to its span, so without
// a limit, the matches in a minified file would take gigabytes.
const max_drawn_columns = 1_000

// Adjacent carets, in the columns from `from` up to `to`. `written_at` is an offset in the fixture.
pub data Run { from: Int, to: Int, written_at: Size }

// Each run is a span of its own, and they share the label.
pub data CaretLine { runs: List<Run>, label: Text }

// Reads a line that `line_kinds.is_caret_line` has accepted.
pub fn read(line: Line, notation: Notation) -> CaretLine fails Mistake {
  var scanner = scan.new(strip_closing(line, notation.closing)), runs = List<Run>()
  scanner.skip_while(blanks)
  _ = scanner.eat(notation.comment)
  var column = columns.advance(0, scanner.text_since(0), notation.tab_width)
  loop {
    gap = scanner.eat_while(blanks)
    at = line.start + scanner.offset()
    carets = scanner.eat_while("^")
    if carets.is_empty() {
      // This is likelier to be the text's own comment, such as `// ^[a-z]+$`, which would be lost.
      if gap.is_empty() and not scanner.is_at_end() {
        fail Mistake { problem: :malformed_caret_line, at }
      }

      label = read_label(edit scanner) catch problem { fail Mistake { problem, at } }
      return CaretLine { runs, label }
    }

    from = columns.advance(column, gap, notation.tab_width)
    column = from + carets.size
    runs.push(Run { from, to: column, written_at: at })
  }
}

// Returns the body of a caret line without its closing sign, or the blanks on either side of that.
pub fn strip_closing(line: Line, closing: CommentSign) -> Str fails Mistake {
  claim if closing.is_empty() { succeeds and result == line.body }

  // Otherwise the comment has to close, and only blanks may follow it.
  claim if not closing.is_empty() and succeeds {
    any at in 0..line.body.size { closes_at(line.body, closing, at) }
  }

  claim every at in 0..line.body.size {
    if closes_at(line.body, closing, at) {
      succeeds == (every i in at + closing.size..line.body.size { line.body[i] is ' ' | '\t' })
        and (fails or result == line.body.bytes[..at].trim_end_chars(blanks))
    }
  }

  body = line.body
  if closing.is_empty() { return body }

  // The search begins at the carets, since the comment may have opened with the same sign.
  caret = body.find_or_end('^')
  distance = body[caret..].find_bytes(closing)
    else fail Mistake { problem: :unclosed_comment, at: line.start + body.size }

  end = body.skip(caret + distance + closing.size, blanks)
  if end < body.size {
    fail Mistake { problem: :text_after_comment, at: line.start + end }
  }

  body[..caret + distance].trim_end_chars(blanks)
}

pub fn read_label(edit scanner: Scanner) -> Text fails Problem {
  spec written = old scanner.rest

  claim if written.is_empty() or is_bare(written) { succeeds and result == written }
  claim if written.starts_with(`"`)
      and names.unquoted(written.bytes[1..]) is some(found)
      and found.rest.size == 0 {
    succeeds and result == found.name
  }

  // Without quotes, no word that begins with a caret passes for a part of the label.
  claim if not written.starts_with(`"`)
      and (written.starts_with("^") or unseen.has_caret_after_blank(written)) {
    fails :carets_after_label
  }

  if not scanner.eat(`"`) {
    if has_later_carets(scanner.rest) { fail :carets_after_label }
    if scanner.rest.contains(marks.sign) { fail :mark_in_label }
    return scanner.rest.trim_end_chars(blanks)
  }

  label = names.read_to_closing_quote(edit scanner)
  scanner.skip_while(blanks)
  if not scanner.is_at_end() { fail :malformed_caret_line }
  label
}

// In `// ^ a  ^ b`, the author meant two spans, and would silently get one labeled "a  ^ b".
fn has_later_carets(label: Str) -> Bool {
  claim if label.starts_with("^") or unseen.has_caret_after_blank(label) { result }

  seen = unseen.as_seen(label)
  seen.starts_with("^") or seen.contains(" ^")
}

// Returns a caret line for each of the spans, which are sorted and begin on this line. Returns none
// if carets can't point at one of them exactly, it's too far to the right, or its label would end
// the comment or leave it open.
pub fn draw(line: Line, spans: [Span], notation: Notation) -> List<Text>? {
  claim if not notation.closing.is_empty() and result is some(bodies) {
    every body in bodies {
      is_whole_comment(body, notation.closing) and not opens_again(body, notation)
    }
  }

  first = spans.first() else return []
  measured = Columns.new(line.body, notation.tab_width)
  (first_caret, _) = try measured.columns_of(first.start - line.start, first.end - line.start)
  lead = try choose_lead(line.body, first_caret, notation)
  lead_width = columns.advance(0, lead, notation.tab_width)

  var drawn = List<Text>()
  for span in spans {
    (from, to) = try measured.columns_of(span.start - line.start, span.end - line.start)
    label = spell_label(span.label)
    if to > max_drawn_columns or would_nest(label, notation) { return none }
    body = "{lead}{" ".repeat(from - lead_width)}{"^".repeat(to - from)}{label}"
    drawn.push(try add_closing(body, notation.closing))
  }

  drawn
}

// Whether a spelled label would begin a comment that needs a closing sign of its own, as in OCaml.
fn would_nest(label: Str, notation: Notation) -> Bool {
  Notation { comment, closing, .. } = notation
  not comment.is_empty() and not closing.is_empty() and label.contains(comment)
}

// Ends a caret line's comment. Returns none if it has ended already, which quotes can't prevent.
pub fn add_closing(take body: Text, closing: CommentSign) -> Text? {
  claim if closing.is_empty() { result == some(old body) }
  claim if not closing.is_empty() and result is some(closed) {
    if (old body).has('^') and not (old body).has('\n') { is_whole_comment(closed, closing) }
  }

  if closing.is_empty() { return body }
  if body[body.find_or_end('^')..].contains(closing) { return none }
  "{body} {closing}"
}

// Returns the body of a caret line without the runs that begin at these offsets in the fixture, or
// none if no run is left. The others stay in their columns.
pub fn erase(line: Line, stale: Set<Size>, notation: Notation) -> Text? fails Mistake {
  runs = read(line, notation).runs
  last_kept = try runs.find_last_where(run => not stale.has(run.written_at))
  var out = "", done = 0
  for index, run in runs {
    (start, size) = (run.written_at - line.start, run.to - run.from)
    if index <= last_kept {
      out.add(line.body[done..start])
      out.add((if stale.has(run.written_at) { " " } else { "^" }).repeat(size))
    }

    done = start + size
  }

  out + line.body[done..]
}

// Returns the comment sign, indented like the line above if that leaves room for the first caret.
fn choose_lead(above: Str, first_caret: Int, notation: Notation) -> Text? {
  claim if result is some(lead) { not lead.has('\n') }

  indent = above[..above.skip(0, blanks)]
  for lead in [indent + notation.comment, notation.comment] {
    if columns.advance(0, lead, notation.tab_width) <= first_caret { return lead }
  }

  none
}

pub fn spell_label(label: Str) -> Text {
  claim not result.has('\n')
  claim if label.is_empty() {
    result.is_empty()
  } else {
    result == " ".bytes + names.in_quotes(label) or result == " " + label and is_bare(label)
  }

  proof no_controls_means_no_lf(label)
  if label.is_empty() { return "" }
  needs_quotes = label.starts_with(`"`)
    or label.has_controls()
    or label != label.trim_chars(blanks)
    or has_later_carets(label)
    or label.contains(marks.sign)

  " {if needs_quotes { names.quote(label) } else { label }}"
}

// Whether the first closing sign after a line's first caret is at this offset.
spec fn closes_at(body: [u8], closing: [u8], at: Int) -> Bool {
  caret = body.find('^') else return false
  closing.size > 0
    and caret < at
    and appears_at(body, closing, at)
    and every earlier in caret..at { not appears_at(body, closing, earlier) }
}

// Whether a caret line's comment stays on one line, and ends just where that does.
spec fn is_whole_comment(body: [u8], closing: [u8]) -> Bool {
  not body.has('\n') and closes_at(body, closing, body.size - closing.size)
}

// Whether another comment begins between a line's first caret and the closing sign that ends it.
// Where comments nest, that would leave one open.
spec fn opens_again(body: [u8], notation: Notation) -> Bool {
  notation.comment.size > 0 and any at in body.find_or_end('^')..body.size - notation.closing.size {
    appears_at(body, notation.comment, at)
  }
}

// Whether a label can stand after carets without quotes.
spec fn is_bare(label: Str) -> Bool {
  label.size > 0
    and label[0] is not ' ' | '\t' | '"' | '^'
    and label[label.size - 1] is not ' ' | '\t'
    and not has_later_carets(label)
    and not label.contains(marks.sign)
}

proof fn no_controls_means_no_lf(label: Str) { claim label.has_controls() or not label.has('\n') }
