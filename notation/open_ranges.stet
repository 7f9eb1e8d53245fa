// The ranges that the parser has seen open and not yet close. They may close in any order.

import ./marks { Tag }

// `start` is an offset in the clean text, and `written_at` is one in the fixture.
pub data OpenRange { tag: Tag, start: Size, written_at: Size }

// A range that closes out of turn leaves a gap in `stack`, though never at its top. With `indexes`,
// that lets any range close in constant time.
pub type OpenRanges { stack: List<OpenRange?>, indexes: Map<Tag, List<Size>> }
  claim @stack.last() is not some(none)
  // Each tag's list has just the indexes of its ranges, in order.
  claim every tag, list in @indexes {
    every k in 0..list.size {
      @stack.get(list[k]) is some(some(range))
        and range.tag == tag
        and every j in 0..k { list[j] < list[k] }
    }
  }
  claim every i, slot in @stack {
    if slot is some(range) { @indexes.get(range.tag) is some(list) and list.has(i) }
  }

// The open ranges, oldest first.
pub spec fn OpenRanges.all(self) -> [OpenRange] { without_gaps(@stack) }

spec fn without_gaps(stack: [OpenRange?]) -> [OpenRange] {
  stack.flat_map(slot => if slot is some(range) { [range] } else { [] })
}

pub fn OpenRanges.new() -> OpenRanges {
  claim result.all().size == 0

  OpenRanges { stack: [], indexes: Map() }
}

pub fn OpenRanges.open(edit self, take range: OpenRange) {
  claim @all() == (old self).all() + [old range]

  @indexes.get_or_insert(range.tag, []).push(@stack.size)
  @stack.push(range)
}

pub fn OpenRanges.latest(self) -> OpenRange? {
  claim result == @all().last()

  try @stack.last()
}

// Removes and returns the latest range that has this tag.
pub fn OpenRanges.close(edit self, tag: Tag) -> OpenRange? {
  spec before = (old self).all()

  claim if before.find_last_where(range => range.tag == tag) is some(i) {
    result == some(before[i]) and @all() == before.without(i)
  } else {
    result is none and @all() == before
  }

  edit indexes = try @indexes.get(tag)
  index = try indexes.pop()
  proof latest_is_found(@stack, index, tag)
  range = @stack[index].take()

  spec with_gap = @stack
  while @stack.last() is some(none) {
    invariant @stack.is_prefix_of(with_gap) and without_gaps(@stack) == without_gaps(with_gap)
    invariant every i in @stack.size..with_gap.size { with_gap[i] is none }

    _ = @stack.pop()
  }

  range
}

pub fn OpenRanges.close_latest(edit self) -> OpenRange? {
  spec before = (old self).all()

  claim result == before.last() and @all() == before[..max(before.size - 1, 0)]

  @close((try @latest()).tag)
}

proof fn latest_is_found(stack: [OpenRange?], index: Int, tag: Tag) {
  require stack.get(index) is some(some(range)) and range.tag == tag
  require every i in index + 1..stack.size {
    if stack[i] is some(later) { later.tag != tag }
  }

  spec (all, at) = (without_gaps(stack), without_gaps(stack[..index]).size)
  claim all.find_last_where(range => range.tag == tag) == some(at)
  claim stack[index] == some(all[at])
    and without_gaps(stack.with_item_at(index, none)) == all.without(at)

  prove stack.with_item_at(index, none) == stack[..index] + [none] + stack[index + 1..]
  prove all
    == without_gaps(stack[..index])
      + without_gaps([stack[index]])
      + without_gaps(stack[index + 1..])
}
