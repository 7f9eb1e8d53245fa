// Labels and file names. One is written as a bare word if it can be, and otherwise in quotes.

import scan { Scanner }
import ./errors { Problem }

const word_ends = ascii_set_where(c => c <= ' ' or c is '<' | '>' | '|' | '"' | '#')
const quoted_run_ends = ascii_set(`"\`)

// Reads a bare word or a quoted name. Returns none if neither comes next.
pub fn read(edit scanner: Scanner) -> Text? fails Problem {
  if scanner.eat(`"`) { return read_to_closing_quote(edit scanner) }
  word = scanner.eat_until_one_of(word_ends)
  if word.is_empty() { none } else { word }
}

// Reads the rest of a quoted name, after its opening quote.
pub fn read_to_closing_quote(edit scanner: Scanner) -> Text fails Problem {
  var name = ""
  loop {
    name.add(scanner.eat_until_one_of(quoted_run_ends))
    if scanner.eat(`"`) { return name }
    if not scanner.eat(`\`) { fail :unclosed_quote }
    name.push_char(match scanner.next() else fail :unclosed_quote {
      '"' => '"'
      '\\' => '\\'
      'n' => '\n'
      'r' => '\r'
      't' => '\t'
      else => fail :unknown_escape
    })
  }
}

pub fn spell(name: Str) -> Text {
  if name.is_empty() or name.find_in(word_ends) is not none { quote(name) } else { name }
}

pub fn quote(name: Str) -> Text {
  var quoted = `"`
  for c in name.chars {
    match c {
      '"' => quoted.add(`\"`)
      '\\' => quoted.add(`\\`)
      '\n' => quoted.add(`\n`)
      '\r' => quoted.add(`\r`)
      '\t' => quoted.add(`\t`)
      else => quoted.push_char(c)
    }
  }

  quoted + `"`
}
