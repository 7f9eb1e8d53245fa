// One file, while the parser is working through its lines.

import scan
import ../core/files { File, Span }
import ./carets { CaretLine }
import ./columns { Columns, TabWidth }
import ./errors { Mistake }
import ./headers
import ./lines { Line }
import ./marks { Mark }
import ./open_ranges { OpenRange, OpenRanges }

// A mark's position is the size that `text` had when the mark was read. Text is only ever added at
// the end, so no position has to be adjusted later.
pub type Draft {
  text: Text = "",
  // Where the latest content line begins in `text`. Only content changes it, so stacked caret lines
  // all find the same line.
  line_start: Size? = none,
  // That line's ending, which isn't in `text` yet, since the file may turn out to end without it.
  held_ending: Text = "",
  // That line's columns, once a caret line has needed them.
  line_columns: Columns? = none,
  spans: List<Span> = [],
  ranges: OpenRanges = OpenRanges.new(),
}

pub fn Draft.new() -> Draft { Draft {} }

pub fn Draft.add_content(edit self, line: Line) fails Mistake {
  @text.add(@held_ending)
  @line_start = @text.size
  @held_ending = line.ending
  @line_columns = none

  var scanner = scan.new(line.body)
  loop {
    @text.add(scanner.eat_until_text(marks.sign))
    at = line.start + scanner.offset()
    if headers.starts_with_mark(scanner.rest) { fail Mistake { problem: :not_alone_on_line, at } }
    if not scanner.eat(marks.sign) { return }

    if marks.read_escape(edit scanner) is some(literal) {
      @text.add(literal)
    } else {
      mark = marks.read(edit scanner) catch problem { fail Mistake { problem, at } }
      @add_mark(mark, at)
    }
  }
}

fn Draft.add_mark(edit self, mark: Mark, at: Size) fails Mistake {
  // A mark changes neither the text nor any span that was found before it.
  claim @text == old @text and @held_ending == old @held_ending
  claim (old @spans).is_prefix_of(@spans)

  // A cursor or a closing mark adds one span, which ends where the clean text has got to.
  claim if succeeds and mark is not :open(_) {
    @spans.size == old @spans.size + 1 and @spans[@spans.size - 1].end == @text.size
  }

  here = @text.size
  match mark {
    :cursor(label) => @spans.push(Span { start: here, end: here, label })
    :open(tag) => @ranges.open(OpenRange { tag, start: here, written_at: at })
    :close(tag) => @end_range(@ranges.close(tag), at)
    :close_latest => @end_range(@ranges.close_latest(), at)
  }
}

fn Draft.end_range(edit self, closed: OpenRange?, at: Size) fails Mistake {
  range = closed else fail Mistake { problem: :unopened_range, at }
  @spans.push(Span { start: range.start, end: @text.size, label: range.tag.label })
}

pub fn Draft.add_carets(edit self, carets: CaretLine, tab_width: TabWidth) fails Mistake {
  // A caret line changes neither the text, the line that the next one points to, nor any span that
  // was found before it.
  claim @text == old @text and @held_ending == old @held_ending and @line_start == old @line_start
  claim (old @spans).is_prefix_of(@spans)

  // Each run adds one span, which doesn't reach back to an earlier line.
  claim if succeeds { @spans.size == old @spans.size + carets.runs.size }
  claim every i in old @spans.size..@spans.size {
    @line_start is some(start) and start <= @spans[i].start
  }

  line_start = @line_start
    else fail Mistake { problem: :no_line_above, at: carets.runs[0].written_at }

  columns = @line_columns.take() else Columns.new(@text[line_start..], tab_width)
  for run in carets.runs {
    (start, end) = columns.offsets_under(run.from, run.to)
      else fail Mistake { problem: :carets_past_line, at: run.written_at }

    @spans.push(Span { start: line_start + start, end: line_start + end, label: carets.label })
  }

  @line_columns = columns
}

pub fn Draft.drop_last_ending(edit self, at: Size) fails Mistake {
  // A mark between a CR and its LF has put the CR in the text, where it would now stay.
  if @held_ending == "\n" and @text.ends_with("\r") {
    fail Mistake { problem: :mark_in_dropped_ending, at }
  }

  @held_ending.clear()
}

pub fn Draft.finish(self, name: Str) -> File fails Mistake {
  if @ranges.latest() is some(range) {
    fail Mistake { problem: :unclosed_range, at: range.written_at }
  }

  File.new(@text + @held_ending, @spans, name) catch _ {
    panic("a mark was placed outside its text")
  }
}
