// Facts about reading a content line.

part of items

pub proof fn text_before_sign_is_plain(written: [u8], end: Int) {
  require 0 <= end <= written.size, every at in 0..end { not appears_at(written, "<|", at) }
  claim read(written) == plain(written[..end]) + read(written[end..])

  if end > 0 {
    text_before_sign_is_plain(written, end - 1)
    prove not written[end - 1..].starts_with("<|") by {
      appears_at_starts_with(written, "<|", end - 1)
    }

    prove read(written[end - 1..]) == plain([written[end - 1]]) + read(written[end..])
  }
}

pub proof fn whole_line_marks_are_mistakes(written: [u8]) {
  claim if written.starts_with("<|file ") or written.starts_with("<|no newline>") {
    read(written) == [Item.mistake]
  }
}
