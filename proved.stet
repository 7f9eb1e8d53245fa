// Each function here writes one part of a fixture and reads it back, by the calls that `render` and
// `parse` make. Its claim proves that this works for every input.

import scan
import ./notation/marks { Mark }
import ./notation/names

// A label or a file name, whatever it holds, before any of the characters that can follow one.
pub fn name_reads_back(name: Str, rest: Str) -> Bool {
  require rest.get(0) is some(c) and c is '>' | '|' | '#'
  claim succeeds and result

  spelled = names.spell(name)
  proof names.spelling_reads_back(spelled, name, rest)
  source = spelled + rest
  var scanner = scan.new(source)
  names.read(edit scanner) is some(found) and found == name and scanner.rest == rest
}

// A cursor or either of a range's marks, with any label and number, before any text.
pub fn mark_reads_back(mark: Mark, rest: Str) -> Bool {
  claim succeeds and result

  spelled = marks.spell(mark)
  proof marks.spelling_reads_back(spelled, mark.meaning(), rest)
  source = spelled + rest
  var scanner = scan.new(source)
  scanner.eat(marks.sign)
    and marks.read_escape(edit scanner) is none
    and marks.read(edit scanner) == mark
    and scanner.rest == rest
}
