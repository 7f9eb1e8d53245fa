// Facts about reading a content line.

part of items

pub proof fn text_before_sign_is_plain(written: [u8], end: Int) {
  require 0 <= end <= written.size, every at in 0..end { not appears_at(written, "<|", at) }
  claim read(written) == plain(written[..end]) + read(written[end..])

  if end > 0 {
    text_before_sign_is_plain(written, end - 1)
    prove not written[end - 1..].starts_with("<|") by {
      appears_at_starts_with(written, "<|", end - 1)
    }

    prove read(written[end - 1..]) == plain([written[end - 1]]) + read(written[end..])
  }
}

pub proof fn whole_line_marks_are_mistakes(written: [u8]) {
  claim if written.starts_with("<|file ") or written.starts_with("<|no newline>") {
    read(written) == [Item.mistake]
  }
}

pub proof fn reads_before(written: [u8], items: [Item], rest: [u8]) {
  require reads_as(written, items), not makes_sign(written, rest)
  claim read(written + rest) == items + read(rest)

  spec next = Rest { bytes: rest }
  prove read(written + next.bytes) == items + read(next.bytes)
}

pub proof fn pieces_join(left: [u8], left_items: [Item], right: [u8], right_items: [Item]) {
  require reads_as(left, left_items), reads_as(right, right_items), not makes_sign(left, right)
  claim reads_as(left + right, left_items + right_items)

  prove every rest: Rest {
    if not makes_sign(left + right, rest.bytes) {
      read(left + right + rest.bytes) == left_items + right_items + read(rest.bytes)
    }
  } by {
    reads_before(right, right_items, rest.bytes)
    reads_before(left, left_items, right + rest.bytes)
    prove left + right + rest.bytes == left + (right + rest.bytes)
  }
}

pub proof fn text_without_sign_reads_back(text: [u8]) {
  require every at in 0..text.size { not appears_at(text, "<|", at) }
  claim reads_as(text, plain(text))

  prove every rest: Rest {
    if not makes_sign(text, rest.bytes) {
      read(text + rest.bytes) == plain(text) + read(rest.bytes)
    }
  } by {
    prove every at in 0..text.size { not appears_at(text + rest.bytes, "<|", at) } by {
      prove not appears_at(text, "<|", at)
    }

    text_before_sign_is_plain(text + rest.bytes, text.size)
    prove (text + rest.bytes)[..text.size] == text
      and (text + rest.bytes)[text.size..] == rest.bytes
  }
}

pub proof fn escapes_read_back() {
  claim reads_as("<||", plain("<|")) and reads_as("<|^", plain("^")) and reads_as([], [])

  prove every rest: Rest {
    ("<||".bytes + rest.bytes)[3..] == rest.bytes and ("<|^".bytes + rest.bytes)[3..] == rest.bytes
  }
}

pub proof fn escaped_text_reads_back(text: [u8]) {
  decreases text.size
  claim reads_as(text.replace("<|", "<||"), plain(text))

  if text.find_bytes("<|") is some(at) {
    (before, after) = (text[..at], text[at + 2..])
    prove every i in 0..before.size { not appears_at(before, "<|", i) } by {
      prove not appears_at(text, "<|", i)
    }

    text_without_sign_reads_back(before)
    escapes_read_back()
    escaped_text_reads_back(after)
    pieces_join(before, plain(before), "<||", plain("<|"))
    pieces_join(
      before + "<||".bytes,
      plain(before) + plain("<|"),
      after.replace("<|", "<||"),
      plain(after),
    )
    prove text == before + "<|".bytes + after
    prove plain(text) == plain(before) + plain("<|") + plain(after)
  } else {
    text_without_sign_reads_back(text)
  }
}

pub proof fn mark_reads_back(written: [u8], mark: Meaning) {
  require marks.is_spelling(written, mark)
  claim reads_as(written, [Item.mark(mark)]) and written.starts_with("<") and written.ends_with(">")

  prove every rest: Rest {
    read(written + rest.bytes) == [Item.mark(mark)] + read(rest.bytes)
  } by {
    marks.spelling_reads_back(written, mark, rest.bytes)
    prove (written + rest.bytes)[2..] == written[2..] + rest.bytes
  }
}
