// Why a name reads back.

part of names

pub proof fn spelling_reads_back(written: [u8], name: [u8], rest: [u8]) {
  require is_spelling(written, name), rest.size == 0 or ends_word(rest[0])
  claim name_at(written + rest) == some(Found { name, rest })

  quotes_read_back(name, rest)
}

pub proof fn quotes_read_back(name: [u8], rest: [u8]) {
  claim unquoted(name.flat_map(escaped) + `"`.bytes + rest) == some(Found { name, rest })

  if name.size > 0 {
    quotes_read_back(name[1..], rest)
    prove name.flat_map(escaped) == escaped(name[0]) + name[1..].flat_map(escaped)
  }
}

proof fn plain_run_is_kept(run: [u8], rest: [u8]) {
  require every c in run { c != '"' and c != '\\' }
  claim unquoted(run + rest) == prefixed(run, unquoted(rest))

  if run.size > 0 { plain_run_is_kept(run[1..], rest) }
}
