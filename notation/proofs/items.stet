// Facts about reading a content line.

part of items

pub proof fn text_before_sign_is_plain(written: [u8], end: Int) {
  require 0 <= end <= written.size, every at in 0..end { not appears_at(written, "<|", at) }
  claim read(written) == plain(written[..end]) + read(written[end..])

  if end > 0 {
    text_before_sign_is_plain(written, end - 1)
    prove not written[end - 1..].starts_with("<|")
  }
}

pub proof fn whole_line_marks_are_mistakes(written: [u8]) {
  claim if written.starts_with("<|file ") or written.starts_with("<|no newline>") {
    read(written) == [Item.mistake]
  }
}

pub proof fn reads_before(written: [u8], items: [Item], rest: [u8]) {
  require reads_as(written, items), not makes_sign(written, rest)
  claim read(written + rest) == items + read(rest)
}

pub proof fn pieces_join(left: [u8], left_items: [Item], right: [u8], right_items: [Item]) {
  require reads_as(left, left_items), reads_as(right, right_items), not makes_sign(left, right)
  claim reads_as(left + right, left_items + right_items)
}

pub proof fn text_without_sign_reads_back(text: [u8]) {
  require every at in 0..text.size { not appears_at(text, "<|", at) }
  claim reads_as(text, plain(text))

  prove every rest: Rest {
    if not makes_sign(text, rest.bytes) {
      read(text + rest.bytes) == plain(text) + read(rest.bytes)
    }
  } by {
    text_before_sign_is_plain(text + rest.bytes, text.size)
  }
}

pub proof fn escapes_read_back() {
  claim reads_as("<||", plain("<|")) and reads_as("<|^", plain("^")) and reads_as([], [])
}

pub proof fn escaped_text_reads_back(text: [u8]) {
  decreases text.size
  claim reads_as(text.replace("<|", "<||"), plain(text))

  if text.find_bytes("<|") is some(at) {
    (before, after) = (text[..at], text[at + 2..])

    text_without_sign_reads_back(before)
    escaped_text_reads_back(after)
    pieces_join(before, plain(before), "<||", plain("<|"))
    pieces_join(
      before + "<||".bytes,
      plain(before) + plain("<|"),
      after.replace("<|", "<||"),
      plain(after),
    )
  }
}

pub proof fn mark_reads_back(written: [u8], mark: Meaning) {
  require marks.is_spelling(written, mark)
  claim reads_as(written, [Item.mark(mark)]) and written.starts_with("<") and written.ends_with(">")

  prove every rest: Rest {
    read(written + rest.bytes) == [Item.mark(mark)] + read(rest.bytes)
  } by {
    marks.spelling_reads_back(written, mark, rest.bytes)
  }
}
