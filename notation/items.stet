// What a content line means, for claims to use. It's a series of bytes of text and marks.

part proofs/items

import ./marks { Meaning }

pub spec type Item = byte(u8) | mark(Meaning) | mistake

// A sign that begins neither an escape nor a mark is a mistake, and nothing after it is read.
pub spec fn read(written: [u8]) -> [Item] {
  decreases written.size

  first = written.first() else return []
  if written.starts_with("<||") { return plain("<|") + read(written[3..]) }
  if written.starts_with("<|^") { return plain("^") + read(written[3..]) }
  if not written.starts_with("<|") { return plain([first]) + read(written[1..]) }
  found = marks.mark_at(written[2..]) else return [:mistake]
  [Item.mark(found.mark)] + read(found.rest)
}

pub spec fn plain(text: [u8]) -> [Item] { text.map(c => Item.byte(c)) }

// The clean text, which the marks have no part in.
pub spec fn text_of(items: [Item]) -> [u8] {
  items.flat_map(item => if item is :byte(c) { [c] } else { [] })
}

spec data Rest { bytes: [u8] }

// Whether these bytes mean these items, whatever comes next, unless that completes a sign.
pub spec fn reads_as(written: [u8], items: [Item]) -> Bool {
  every rest: Rest {
    if not makes_sign(written, rest.bytes) {
      read(written + rest.bytes) == items + read(rest.bytes)
    }
  }
}

pub spec fn makes_sign(left: [u8], right: [u8]) -> Bool {
  left.ends_with("<") and right.starts_with("|")
}
