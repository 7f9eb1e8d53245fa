// Each function here writes one part of a fixture and reads it back, by the calls that `render` and
// `parse` make. Its claim proves that this works for every input.

import scan
import ./notation/names

// A label or a file name, whatever it holds, before any of the characters that can follow one.
pub fn name_reads_back(name: Str, rest: Str) -> Bool {
  require rest.get(0) is some(c) and c is '>' | '|' | '#'
  claim succeeds and result

  spelled = names.spell(name)
  proof names.spelling_reads_back(spelled, name, rest)
  source = spelled + rest
  var scanner = scan.new(source)
  names.read(edit scanner) is some(found) and found == name and scanner.rest == rest
}
