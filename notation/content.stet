// Writes a content line with its marks and escapes, for rendering and for updates.

part proofs/content

import ./items { Item }
import ./lines { Line }
import ./marks
import ./placing { PlacedMark }

// `escaped` has the sorted offsets in the clean text of the carets to write as `<|^`. The result
// includes the line's ending, since a mark may stand between a CR and its LF.
pub fn write(line: Line, placed: [PlacedMark], escaped: [Int]) -> Text {
  spec clean = line.body.bytes + line.ending.bytes
  spec is_sound = placing.are_well_spelled(placed) and are_carets(escaped, clean, line.start)

  claim if is_sound {
    items.read(result) == placing.with_marks(clean, line.start, placed)
  }

  text = line.body + line.ending
  var out = "", written = 0
  for index, PlacedMark { offset, spelling, .. } in placed {
    // What's been written so far reads back as the text and marks so far, whatever comes next.
    invariant if is_sound { has_written(out, text, written, line.start, placed[..index]) }

    piece = escape_between(text, written, offset - line.start, escaped, line.start)
    proof if is_sound {
      piece_and_mark_follow(out, piece, spelling, text, written, line.start, placed[..index + 1])
    }

    out.add(piece)
    out.add(spelling)
    written = offset - line.start
  }

  last = escape_between(text, written, text.size, escaped, line.start)
  proof if is_sound {
    last_piece_follows(out, last, text, written, line.start, placed)
  }

  out + last
}

// Writes a part of a line that begins at the offset `start`, with the escapes that fall in it.
fn escape_between(text: Str, from: Int, to: Int, escaped: [Int], start: Size) -> Text {
  require 0 <= from <= to <= text.size

  spec is_sound = are_carets(escaped, text, start)
  claim if is_sound { items.reads_as(result, items.plain(text.bytes[from..to])) }

  ahead = escaped[escaped.partition_point(offset => offset - start < from)..]
  if ahead.is_empty() { return marks.escape(text[from..to]) }

  var out = "", done = from
  for offset in ahead {
    // What's been written reads back as the text so far, and can't join what's next in a sign.
    invariant if is_sound {
      from <= done <= to
        and items.reads_as(out, items.plain(text.bytes[from..done]))
        and not out.ends_with("<")
    }

    at = offset - start
    if at >= to { break }
    piece = marks.escape(text[done..at])
    proof if is_sound { caret_follows(out, piece, text, from, done, at) }
    out.add(piece)
    out.add(marks.sign)
    out.push('^')
    done = at + 1
  }

  last = marks.escape(text[done..to])
  proof if is_sound { text_follows(out, last, text, from, done, to) }
  out + last
}

// Whether each offset is that of a caret, in a text that begins at the offset `start`.
spec fn are_carets(offsets: [Int], text: [u8], start: Int) -> Bool {
  every offset in offsets { text.get(offset - start) == some('^') }
}
