// One file, while the parser is working through its lines.

import scan
import ../core/files { File, Span }
import ./errors { Mistake }
import ./lines { Line }
import ./marks { Mark }
import ./open_ranges { OpenRange, OpenRanges }

// A mark's position is the size that `text` had when the mark was read. Text is only ever added at
// the end, so no position has to be adjusted later.
pub type Draft {
  text: Text = "",
  // The latest content line's ending, which isn't in `text` yet.
  held_ending: Text = "",
  spans: List<Span> = [],
  ranges: OpenRanges = OpenRanges.new(),
}

pub fn Draft.new() -> Draft { Draft {} }

pub fn Draft.add_content(edit self, line: Line) fails Mistake {
  @text.add(@held_ending)
  @held_ending = line.ending

  var scanner = scan.new(line.body)
  loop {
    @text.add(scanner.eat_until_text(marks.sign))
    at = line.start + scanner.offset()
    if not scanner.eat(marks.sign) { return }

    if marks.read_escape(edit scanner) is some(literal) {
      @text.add(literal)
    } else {
      mark = marks.read(edit scanner) catch problem { fail Mistake { problem, at } }
      @add_mark(mark, at)
    }
  }
}

fn Draft.add_mark(edit self, mark: Mark, at: Size) fails Mistake {
  // A mark changes neither the text nor any span that was found before it.
  claim @text == old @text and @held_ending == old @held_ending
  claim (old @spans).is_prefix_of(@spans)

  here = @text.size
  match mark {
    :cursor(label) => @spans.push(Span { start: here, end: here, label })
    :open(tag) => @ranges.open(OpenRange { tag, start: here, written_at: at })
    :close(tag) => @end_range(@ranges.close(tag), at)
    :close_latest => @end_range(@ranges.close_latest(), at)
  }
}

fn Draft.end_range(edit self, closed: OpenRange?, at: Size) fails Mistake {
  range = closed else fail Mistake { problem: :unopened_range, at }
  @spans.push(Span { start: range.start, end: @text.size, label: range.tag.label })
}

pub fn Draft.finish(self) -> File fails Mistake {
  if @ranges.latest() is some(range) {
    fail Mistake { problem: :unclosed_range, at: range.written_at }
  }

  File.new(@text + @held_ending, @spans) catch _ { panic("a mark was placed outside its text") }
}
