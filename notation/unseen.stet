// Unseen characters are invisible, or are gaps other than a plain space or a tab. A line that has
// them isn't quite what its author sees.

import unicode

pub fn is_plain(c: Char) -> Bool { c is ' ' | '\t' or not is_unseen(c) }

fn is_unseen(c: Char) -> Bool {
  if c is '!'..='~' { return false }
  c.is_space() or unicode.is_default_ignorable(c) or unicode.category(c) is :control
}

// Returns a text with a plain space for each kind of gap, and without its invisible characters.
pub fn as_seen(text: Str) -> Text {
  claim if text.starts_with("^") { result.starts_with("^") }
  claim if has_caret_after_blank(text) { result.contains(" ^") }

  var seen = ""
  for c in text.chars {
    invariant if text.starts_with("^") { (seen.bytes + _rest.bytes).starts_with("^") }
    invariant if has_caret_after_blank(text) { has_caret_after_blank(seen.bytes + _rest.bytes) }

    if not is_unseen(c) {
      seen.push_char(c)
    } else if c.is_space() or unicode.char_width(c) > 0 {
      seen.push(' ')
    }
  }

  proof without_tabs_a_blank_is_a_space(seen)
  seen
}

// ## What the claims mean

pub spec fn has_caret_after_blank(text: [u8]) -> Bool {
  any at in 1..text.size { text[at] == '^' and text[at - 1] is ' ' | '\t' }
}

proof fn without_tabs_a_blank_is_a_space(text: [u8]) {
  require not text.has('\t')
  claim if has_caret_after_blank(text) { text.contains(" ^") }

  prove every at in 1..text.size {
    if text[at] == '^' and text[at - 1] == ' ' { appears_at(text, " ^", at - 1) }
  }
}
