// Labels and file names. One is written as a bare word if it can be, and otherwise in quotes.

part proofs/names

import scan { Scanner }
import ./errors { Problem }

const word_ends = ascii_set_where(c => c <= ' ' or c is '<' | '>' | '|' | '"' | '#')
const quoted_run_ends = ascii_set(`"\`)

// Reads a bare word or a quoted name. Returns none if neither comes next.
pub fn read(edit scanner: Scanner) -> Text? fails Problem {
  spec meant = name_at(old scanner.rest)

  claim (succeeds and result is not none) == (meant is not none)
  claim if succeeds and result is some(name) {
    meant == some(Found { name: name.bytes, rest: scanner.rest.bytes })
  }

  if scanner.eat(`"`) { return read_to_closing_quote(edit scanner) }
  word = scanner.eat_until_one_of(word_ends)
  if word.is_empty() { none } else { word }
}

// Reads the rest of a quoted name, after its opening quote.
pub fn read_to_closing_quote(edit scanner: Scanner) -> Text fails Problem {
  spec meant = unquoted(old scanner.rest)

  claim succeeds == (meant is not none)
  claim if succeeds {
    meant == some(Found { name: result.bytes, rest: scanner.rest.bytes })
  }

  var name = ""
  loop {
    invariant meant == prefixed(name, unquoted(scanner.rest))

    spec before = scanner.rest.bytes
    name.add(scanner.eat_until_one_of(quoted_run_ends))
    proof plain_run_is_kept(before[..before.size - scanner.rest.size], scanner.rest)
    if scanner.eat(`"`) { return name }
    if not scanner.eat(`\`) { fail :unclosed_quote }
    name.push_char(match scanner.next() else fail :unclosed_quote {
      '"' => '"'
      '\\' => '\\'
      'n' => '\n'
      'r' => '\r'
      't' => '\t'
      else => fail :unknown_escape
    })
  }
}

pub fn spell(name: Str) -> Text {
  claim is_spelling(result, name) and not result.has('\n')

  if name.is_empty() or name.find_in(word_ends) is not none { quote(name) } else { name }
}

pub fn quote(name: Str) -> Text {
  claim result == in_quotes(name) and not result.has('\n')

  var quoted = `"`
  for c in name.chars {
    invariant quoted.bytes + _rest.bytes.flat_map(escaped)
      == `"`.bytes + name.bytes.flat_map(escaped)

    match c {
      '"' => quoted.add(`\"`)
      '\\' => quoted.add(`\\`)
      '\n' => quoted.add(`\n`)
      '\r' => quoted.add(`\r`)
      '\t' => quoted.add(`\t`)
      else => quoted.push_char(c)
    }
  }

  quoted + `"`
}

// ## What the claims mean

// A name that was read, and what's left after it.
pub spec data Found { name: [u8], rest: [u8] }

pub spec fn name_at(written: [u8]) -> Found? {
  claim if result is some(found) { found.rest.size < written.size }

  if written.starts_with(`"`) { return unquoted(written[1..]) }
  end = written.find_where(c => ends_word(c)) else written.size
  if end == 0 { none } else { Found { name: written[..end], rest: written[end..] } }
}

pub spec fn ends_word(c: u8) -> Bool { c <= ' ' or c is '<' | '>' | '|' | '"' | '#' }

pub spec fn unquoted(written: [u8]) -> Found? {
  claim if result is some(found) { found.rest.size < written.size }

  first = try written.first()
  if first == '"' { return Found { name: [], rest: written[1..] } }
  if first != '\\' { return prefixed([first], unquoted(written[1..])) }
  meant: u8 = match try written.get(1) {
    '"' => '"'
    '\\' => '\\'
    'n' => '\n'
    'r' => '\r'
    't' => '\t'
    else => return none
  }

  prefixed([meant], unquoted(written[2..]))
}

spec fn prefixed(start: [u8], found: Found?) -> Found? {
  Found { name: start + (try found).name, rest: (try found).rest }
}

pub spec fn is_spelling(written: [u8], name: [u8]) -> Bool {
  written == in_quotes(name)
    or written == name and name.size > 0 and every c in name { not ends_word(c) }
}

pub spec fn in_quotes(name: [u8]) -> [u8] { `"`.bytes + name.flat_map(escaped) + `"`.bytes }

spec fn escaped(c: u8) -> [u8] {
  match c {
    '"' | '\\' => ['\\', c]
    '\n' => `\n`
    '\r' => `\r`
    '\t' => `\t`
    else => [c]
  }
}
