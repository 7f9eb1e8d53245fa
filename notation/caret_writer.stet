// Draws new caret lines, and erases runs of carets from old ones.

import ../core/files { Span }
import ./caret_reader
import ./columns { Columns }
import ./comments { CommentSign, Notation, blanks }
import ./errors { Mistake }
import ./lines { Line }
import ./marks
import ./names

// Carets are only drawn in this many columns. Each caret line is padded out to its span, so without
// a limit, the matches in a minified file would take gigabytes.
const max_drawn_columns = 1_000

// Returns a caret line for each of the spans, which are sorted and begin on this line. Returns none
// if carets can't point at one of them exactly, it's too far to the right, or its label would end
// the comment or leave it open.
pub fn draw(line: Line, spans: [Span], notation: Notation) -> List<Text>? {
  claim if not notation.closing.is_empty() and result is some(bodies) {
    every body in bodies {
      is_whole_comment(body, notation.closing) and not opens_again(body, notation)
    }
  }

  first = spans.first() else return []
  measured = Columns.new(line.body, notation.tab_width)
  (first_caret, _) = try measured.columns_of(first.start - line.start, first.end - line.start)
  lead = try choose_lead(line.body, first_caret, notation)
  lead_width = columns.advance(0, lead, notation.tab_width)

  var drawn = List<Text>()
  for span in spans {
    (from, to) = try measured.columns_of(span.start - line.start, span.end - line.start)
    label = spell_label(span.label)
    if to > max_drawn_columns or would_nest(label, notation) { return none }
    body = "{lead}{" ".repeat(from - lead_width)}{"^".repeat(to - from)}{label}"
    drawn.push(try add_closing(body, notation.closing))
  }

  drawn
}

// Returns the comment sign, indented like the line above if that leaves room for the first caret.
fn choose_lead(above: Str, first_caret: Int, notation: Notation) -> Text? {
  claim if result is some(lead) { not lead.has('\n') }

  indent = above[..above.skip(0, blanks)]
  for lead in [indent + notation.comment, notation.comment] {
    if columns.advance(0, lead, notation.tab_width) <= first_caret { return lead }
  }

  none
}

pub fn spell_label(label: Str) -> Text {
  claim not result.has('\n')
  claim if label.is_empty() {
    result.is_empty()
  } else {
    result == " ".bytes + names.in_quotes(label)
      or result == " " + label and caret_reader.is_bare(label)
  }

  proof no_controls_means_no_lf(label)
  if label.is_empty() { return "" }
  needs_quotes = label.starts_with(`"`)
    or label.has_controls()
    or label != label.trim_chars(blanks)
    or caret_reader.has_later_carets(label)
    or label.contains(marks.sign)

  " {if needs_quotes { names.quote(label) } else { label }}"
}

// Whether a spelled label would begin a comment that needs a closing sign of its own, as in OCaml.
fn would_nest(label: Str, notation: Notation) -> Bool {
  Notation { comment, closing, .. } = notation
  not comment.is_empty() and not closing.is_empty() and label.contains(comment)
}

// Ends a caret line's comment. Returns none if it has ended already, which quotes can't prevent.
pub fn add_closing(take body: Text, closing: CommentSign) -> Text? {
  claim if closing.is_empty() { result == some(old body) }
  claim if not closing.is_empty() and result is some(closed) {
    if (old body).has('^') and not (old body).has('\n') { is_whole_comment(closed, closing) }
  }

  if closing.is_empty() { return body }
  if body[body.find_or_end('^')..].contains(closing) { return none }
  "{body} {closing}"
}

// Returns the body of a caret line without the runs that begin at these offsets in the fixture, or
// none if no run is left. The others stay in their columns.
pub fn erase(line: Line, stale: Set<Size>, notation: Notation) -> Text? fails Mistake {
  runs = caret_reader.read(line, notation).runs
  last_kept = try runs.find_last_where(run => not stale.has(run.written_at))
  var out = "", done = 0
  for index, run in runs {
    (start, size) = (run.written_at - line.start, run.to - run.from)
    if index <= last_kept {
      out.add(line.body[done..start])
      out.add((if stale.has(run.written_at) { " " } else { "^" }).repeat(size))
    }

    done = start + size
  }

  out + line.body[done..]
}

// ## What the claims mean

// Whether a caret line's comment stays on one line, and ends just where that does.
spec fn is_whole_comment(body: [u8], closing: [u8]) -> Bool {
  not body.has('\n') and caret_reader.closes_at(body, closing, body.size - closing.size)
}

// Whether another comment begins between a line's first caret and the closing sign that ends it.
// Where comments nest, that would leave one open.
spec fn opens_again(body: [u8], notation: Notation) -> Bool {
  notation.comment.size > 0 and any at in body.find_or_end('^')..body.size - notation.closing.size {
    appears_at(body, notation.comment, at)
  }
}

proof fn no_controls_means_no_lf(label: Str) { claim label.has_controls() or not label.has('\n') }
