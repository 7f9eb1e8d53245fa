// The ranges that the parser has seen open and not yet close. They may close in any order.

import ./marks { Tag }

// `start` is an offset in the clean text, and `written_at` is one in the fixture.
pub data OpenRange { tag: Tag, start: Size, written_at: Size }

// A range that closes out of turn leaves a gap in `stack`, though never at its top. With `indexes`,
// that lets any range close in constant time.
pub type OpenRanges { stack: List<OpenRange?>, indexes: Map<Tag, List<Size>> }

pub fn OpenRanges.new() -> OpenRanges { OpenRanges { stack: [], indexes: Map() } }

pub fn OpenRanges.open(edit self, take range: OpenRange) {
  @indexes.get_or_insert(range.tag, []).push(@stack.size)
  @stack.push(range)
}

pub fn OpenRanges.latest(self) -> OpenRange? { try @stack.last() }

// Removes and returns the latest range that has this tag.
pub fn OpenRanges.close(edit self, tag: Tag) -> OpenRange? {
  edit indexes = try @indexes.get(tag)
  range = @stack[try indexes.pop()].take()
  while @stack.last() is some(none) { _ = @stack.pop() }
  range
}

pub fn OpenRanges.close_latest(edit self) -> OpenRange? { @close((try @latest()).tag) }
