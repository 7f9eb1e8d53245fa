// Turns a fixture's lines into clean text and spans.

import ../core/files { File }
import ./draft { Draft }
import ./errors { Mistake }
import ./lines

pub fn parse(source: Str) -> File fails Mistake {
  var draft = Draft.new()
  for line in lines.split(source) { draft.add_content(line) }
  draft.finish()
}
