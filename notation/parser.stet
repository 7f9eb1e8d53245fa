// Turns a fixture's lines into clean text and spans.

import ../core/files { File }
import ./carets { Notation }
import ./draft { Draft }
import ./errors { Mistake }
import ./lines

pub fn parse(source: Str, notation: Notation) -> File fails Mistake {
  var draft = Draft.new()
  for line in lines.split(source) {
    if carets.is_caret_line(line.body, notation) {
      draft.add_carets(carets.read(line, notation), notation.tab_width)

      // A fixture that stops at its carets has the text that it had before they were added.
      if line.ending.is_empty() { draft.drop_last_ending() }
    } else {
      draft.add_content(line)
    }
  }

  draft.finish()
}
