// Why a mark reads back.

part of marks

pub proof fn spelling_reads_back(written: [u8], mark: Meaning, rest: [u8]) {
  require is_spelling(written, mark)
  claim written.size > 2 and written.starts_with("<|") and written[2] is not '|' | '^'
  claim mark_at(written[2..] + rest) == some(Found { mark, rest })

  inside = written[2..written.size - 1]
  prove written[2..] + rest == inside + ">".bytes + rest
  match mark {
    :cursor(label) => if inside.size > 0 {
      name = inside[..inside.size - 1]
      prove written[2..] + rest == name + ("|>".bytes + rest)
      names.spelling_reads_back(name, label, "|>".bytes + rest)
    }
    :open(tag) => tag_reads_back(inside, tag, rest)
    :close(tag) => {
      prove (written[2..] + rest)[1..] == inside[1..] + ">".bytes + rest
      tag_reads_back(inside[1..], tag, rest)
    }
    :close_latest => {}
  }
}

proof fn tag_reads_back(written: [u8], tag: TagMeaning, rest: [u8]) {
  require is_tag(written, tag)
  claim tag_at(written + ">".bytes + rest) == some((tag, rest))
  claim written.size > 0 and written[0] is not '/' | '^' | '|' | '>'

  if tag.number is some(number) {
    label = written[..written.size - decimal(number).size - 1]
    after = decimal(number) + ">".bytes + rest
    prove written + ">".bytes + rest == label + ("#".bytes + after)
    names.spelling_reads_back(label, tag.label, "#".bytes + after)
    number_reads_back_at(after, 0, number)
  } else {
    names.spelling_reads_back(written, tag.label, ">".bytes + rest)
  }
}
