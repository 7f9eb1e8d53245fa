// Why a written line reads back.

part of content

// Whether `out` means the text up to `end`, with these marks in it, and stops at the last of them.
spec fn has_written(out: [u8], text: [u8], end: Int, start: Int, placed: [PlacedMark]) -> Bool {
  0 <= end <= text.size
    and end == (if placed.last() is some(last) { last.offset - start } else { 0 })
    and items.reads_as(out, placing.with_marks(text[..end], start, placed))
    and not out.ends_with("<")
}

proof fn piece_and_mark_follow(
  out: [u8],
  piece: [u8],
  spelled: [u8],
  text: [u8],
  from: Int,
  start: Int,
  placed: [PlacedMark],
) {
  require placed.size > 0

  spec (earlier, last) = (placed[..placed.size - 1], placed[placed.size - 1])
  spec to = last.offset - start

  require has_written(out, text, from, start, earlier), from <= to <= text.size
  require items.reads_as(piece, items.plain(text[from..to]))
  require marks.is_spelling(spelled, last.mark.meaning())

  claim has_written(out + piece + spelled, text, to, start, placed)

  (done, more) = (placing.with_marks(text[..from], start, earlier), items.plain(text[from..to]))
  items.pieces_join(out, done, piece, more)
  items.mark_reads_back(spelled, last.mark.meaning())
  items.pieces_join(out + piece, done + more, spelled, [Item.mark(last.mark.meaning())])
  more_text(text, start, earlier, from, to)
}

proof fn last_piece_follows(
  out: [u8],
  piece: [u8],
  text: [u8],
  from: Int,
  start: Int,
  placed: [PlacedMark],
) {
  require has_written(out, text, from, start, placed),
    items.reads_as(piece, items.plain(text[from..]))
  claim items.read(out + piece) == placing.with_marks(text, start, placed)

  items.reads_before(piece, items.plain(text[from..]), [])
}

proof fn more_text(text: [u8], start: Int, placed: [PlacedMark], from: Int, to: Int) {
  require 0 <= from <= to <= text.size
  require from == if placed.last() is some(last) { last.offset - start } else { 0 }
  claim placing.with_marks(text[..to], start, placed)
    == placing.with_marks(text[..from], start, placed) + items.plain(text[from..to])
}

proof fn text_follows(out: [u8], piece: [u8], text: [u8], from: Int, done: Int, to: Int) {
  require 0 <= from <= done <= to <= text.size

  spec (left, right) = (items.plain(text[from..done]), items.plain(text[done..to]))

  require items.reads_as(out, left), not out.ends_with("<"), items.reads_as(piece, right)

  claim items.reads_as(out + piece, items.plain(text[from..to]))
}

proof fn caret_follows(out: [u8], piece: [u8], text: [u8], from: Int, done: Int, at: Int) {
  require 0 <= from <= done <= at, text.get(at) == some('^')
  require items.reads_as(out, items.plain(text[from..done])), not out.ends_with("<")
  require items.reads_as(piece, items.plain(text[done..at]))

  claim items.reads_as(out + piece + "<|^".bytes, items.plain(text[from..at + 1]))

  items.pieces_join(out + piece, items.plain(text[from..at]), "<|^", items.plain("^"))
}
