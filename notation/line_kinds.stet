// Tells caret lines from text.
//
// A line looks like a caret line if all that a person sees before its first caret is the comment
// sign, with any blanks around it and any strays after it. Marks and unseen characters don't change
// how it looks. It really is one if it has nothing there but the sign and blanks.
//
// Any other line that looks like one is disguised, and is refused, since as text `//<|>^ a` or
// `/// ^ a` would silently lose its span. An escape, of that caret or before it, makes a line text.

import scan
import unicode
import ./comments { Notation, blanks }
import ./errors { Mistake, Problem }
import ./lines { Line }
import ./marks
import ./unseen { as_seen, is_plain }

pub type LineKind = text | carets | disguised(Mistake)

pub fn classify(line: Line, notation: Notation) -> LineKind {
  caret = line.body.find('^') else return :text
  if is_caret_line(line.body, notation) { return :carets }
  if find_missing_escape(line.body, notation) is none { return :text }

  (problem, offset) = find_disguise(line.body[..caret], notation)
  :disguised(Mistake { problem, at: line.start + offset })
}

pub fn is_caret_line(body: Str, notation: Notation) -> Bool {
  after_comment_sign(body, notation) is some(rest) and rest.starts_with("^")
}

// If a clean line looks like a caret line, returns the offset of its first caret.
pub fn find_caret_to_escape(clean: Str, notation: Notation) -> Size? {
  caret = try clean.find('^')
  lead = as_seen(clean[..caret])
  gap = try lead.trim().strip_prefix(as_seen(notation.comment).trim())
  if gap.chars.all(c => c == ' ' or is_stray(c, notation)) { caret } else { none }
}

// Does the same for a line that has its marks and escapes. The offset is still in the clean line.
pub fn find_missing_escape(written: Str, notation: Notation) -> Size? {
  find_caret_to_escape(text_before_escape(written), notation)
}

fn is_stray(c: Char, notation: Notation) -> Bool { c == '~' or notation.comment.chars.has(c) }

// Returns what's wrong before a disguised line's first caret, and its offset. Wherever they stand,
// a mark is reported first, then an unseen character, and then a stray.
fn find_disguise(lead: Str, notation: Notation) -> (Problem, Size) {
  if lead.find_bytes(marks.sign) is some(offset) { return (:mark_on_caret_line, offset) }

  // The line seems to begin with the comment sign, so if it doesn't, the difference is unseen.
  (plain, _) = unicode.split_prefix_where(lead, is_plain)
  rest = after_comment_sign(lead, notation) else return (:unseen_before_carets, plain.size)
  if not rest.chars.all(is_plain) { return (:unseen_before_carets, plain.size) }

  (:stray_before_carets, lead.size - rest.size)
}

// Returns what follows the comment sign and the blanks around it, if the line begins with those.
fn after_comment_sign(body: Str, notation: Notation) -> Str? {
  rest = try body.trim_start_chars(blanks).strip_prefix(notation.comment)
  rest.trim_start_chars(blanks)
}

// Returns a line's text without its marks, as far as its first escape or mistake.
fn text_before_escape(body: Str) -> Text {
  var scanner = scan.new(body), text = ""
  loop {
    text.add(scanner.eat_until_text(marks.sign))
    if not scanner.eat(marks.sign) or marks.read_escape(edit scanner) is not none { return text }
    _ = marks.read(edit scanner) catch _ { return text }
  }
}
