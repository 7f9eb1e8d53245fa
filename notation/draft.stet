// One file, while the parser is working through its lines.

import scan { Scanner }
import ../core/files { File, Span }
import ./caret_reader { CaretLine }
import ./columns { Columns, TabWidth }
import ./errors { Mistake }
import ./headers
import ./items { Item }
import ./lines { Line }
import ./marks { Mark }
import ./open_ranges { OpenRange, OpenRanges }
import ./progress { OpenMeaning, Progress, Recorded }

// Where a span was written. `at` is the offset in the fixture of its first mark or its run of
// carets, and `closed_at` is that of its closing mark, if it has one.
pub data Origin { at: Size, closed_at: Size? = none }

// A mark's position is the size that `text` had when the mark was read. Text is only ever added at
// the end, so no position has to be adjusted later.
pub type Draft {
  text: Text = "",
  // Where the latest content line begins in `text`. Only content changes it, so stacked caret lines
  // all find the same line.
  line_start: Size? = none,
  // That line's ending, which isn't in `text` yet, since the file may turn out to end without it.
  held_ending: Text = "",
  // That line's columns, once a caret line has needed them.
  line_columns: Columns? = none,
  pub readonly spans: List<Span> = [],
  // There's one for each of `spans`, in the same order.
  pub readonly origins: List<Origin> = [],
  // The offsets in `text` of the carets that were written as `<|^`.
  pub readonly escaped_carets: List<Int> = [],
  ranges: OpenRanges = OpenRanges.new(),
}
  claim if @line_columns is some(columns) {
    @line_start is some(start) and columns.is_within(@text.size - start)
  }

pub fn Draft.new() -> Draft { Draft {} }

pub fn Draft.add_content(edit self, line: Line) fails Mistake {
  spec written = items.read(line.body)
  spec meant = (old self).at_next_line().after_all(written)

  // It's refused just if it has a mistake, or closes a range that isn't open. Otherwise each mark
  // is recorded where the clean text has got to.
  claim succeeds == (meant is not none)
  claim if succeeds { meant == some(@progress()) }

  // No mistake passes for text, and no mark adds to the text or takes from it.
  claim if succeeds {
    not written.has(:mistake) and @text == old @text + old @held_ending + items.text_of(written)
  }

  // The next caret line points at this line.
  claim @line_start == some(old @text.size + old @held_ending.size)
  claim @held_ending == line.ending and @line_columns is none

  proof progress.only_bytes_are_text(@at_next_line(), written)
  @text.add(@held_ending)
  @line_start = @text.size
  @held_ending = line.ending
  @line_columns = none

  var scanner = scan.new(line.body)
  loop {
    invariant meant == @outcome(scanner.rest)

    @add_text_before_sign(edit scanner)
    at = line.start + scanner.offset()
    proof items.whole_line_marks_are_mistakes(scanner.rest)
    if headers.starts_with_mark(scanner.rest) { fail Mistake { problem: :not_alone_on_line, at } }
    if not scanner.eat(marks.sign) { return }
    @add_escape_or_mark(edit scanner, at)
  }
}

fn Draft.add_text_before_sign(edit self, edit scanner: Scanner) {
  claim @outcome(scanner.rest) == (old self).outcome(old scanner.rest)
  claim scanner.rest.is_empty() or scanner.rest.starts_with(marks.sign)

  text = scanner.eat_until_text(marks.sign)
  proof items.text_before_sign_is_plain(old scanner.rest, text.size)
  proof progress.bytes_are_added(@progress(), text, items.read(scanner.rest))
  @text.add(text)
}

// Reads what follows the sign that's at the offset `at` in the fixture.
fn Draft.add_escape_or_mark(edit self, edit scanner: Scanner, at: Size) fails Mistake {
  spec written = marks.sign.bytes + old scanner.rest.bytes

  claim (old self).outcome(written) == if succeeds { @outcome(scanner.rest) } else { none }

  prove written[2..] == scanner.rest
  if marks.read_escape(edit scanner) is some(literal) {
    prove items.read(written) == items.plain(literal) + items.read(scanner.rest)
    proof progress.bytes_are_added(@progress(), literal, items.read(scanner.rest))
    if literal == "^" { @escaped_carets.push(@text.size) }
    @text.add(literal)
  } else {
    mark = marks.read(edit scanner) catch problem { fail Mistake { problem, at } }
    prove items.read(written) == [Item.mark(mark.meaning())] + items.read(scanner.rest)
    proof progress.one_item(@progress(), :mark(mark.meaning()), items.read(scanner.rest))
    @add_mark(mark, at)
  }
}

fn Draft.add_mark(edit self, mark: Mark, at: Size) fails Mistake {
  // A mark changes neither the text nor any span that was found before it.
  claim @text == old @text and @held_ending == old @held_ending
  claim (old @spans).is_prefix_of(@spans)

  spec meant = (old self).progress().after(:mark(mark.meaning()))

  claim succeeds == (meant is not none)
  claim if succeeds { meant == some(@progress()) }

  here = @text.size
  match mark {
    :cursor(label) => @add_span(Span { start: here, end: here, label }, Origin { at })
    :open(tag) => @ranges.open(OpenRange { tag, start: here, written_at: at })
    :close(tag) => @end_range(@ranges.close(tag), at)
    :close_latest => @end_range(@ranges.close_latest(), at)
  }
}

fn Draft.end_range(edit self, closed: OpenRange?, at: Size) fails Mistake {
  range = closed else fail Mistake { problem: :unopened_range, at }
  span = Span { start: range.start, end: @text.size, label: range.tag.label }
  @add_span(span, Origin { at: range.written_at, closed_at: at })
}

fn Draft.add_span(edit self, take span: Span, origin: Origin) {
  @spans.push(span)
  @origins.push(origin)
}

pub fn Draft.add_carets(edit self, carets: CaretLine, tab_width: TabWidth) fails Mistake {
  // A caret line changes neither the text, the line that the next one points to, nor any span that
  // was found before it.
  claim @text == old @text and @held_ending == old @held_ending and @line_start == old @line_start
  claim (old @spans).is_prefix_of(@spans)

  // Each run adds one span, which has the line's label and lies on the latest content line.
  claim if succeeds { @spans.size == old @spans.size + carets.runs.size }
  claim every i in old @spans.size..@spans.size {
    @line_start is some(start)
      and start <= @spans[i].start
      and @spans[i].end <= @text.size
      and @spans[i].label == carets.label
  }

  line_start = @line_start
    else fail Mistake { problem: :no_line_above, at: carets.runs[0].written_at }

  columns = @line_columns.take() else Columns.new(@text[line_start..], tab_width)
  for run in carets.runs {
    (start, end) = columns.offsets_under(run.from, run.to)
      else fail Mistake { problem: :carets_past_line, at: run.written_at }

    span = Span { start: line_start + start, end: line_start + end, label: carets.label }
    @add_span(span, Origin { at: run.written_at })
  }

  @line_columns = columns
}

pub fn Draft.drop_last_ending(edit self, at: Size) fails Mistake {
  // A mark between a CR and its LF has put the CR in the text, where it would now stay.
  if @held_ending == "\n" and @text.ends_with("\r") {
    fail Mistake { problem: :mark_in_dropped_ending, at }
  }

  @held_ending.clear()
}

pub fn Draft.finish(self, name: Str) -> File fails Mistake {
  claim succeeds == (@ranges.all().size == 0)
  claim if succeeds {
    result.name == name
      and result.text == @text + @held_ending
      and is_permutation(result.spans, @spans)
  }

  if @ranges.latest() is some(range) {
    fail Mistake { problem: :unclosed_range, at: range.written_at }
  }

  File.new(@text + @held_ending, @spans, name) catch _ {
    panic("a mark was placed outside its text")
  }
}

// ## What the claims mean

pub spec fn Draft.progress(self) -> Progress {
  Progress {
    text: @text.bytes,
    recorded: Recorded {
      spans: @spans.map(span => progress.meaning_of(span)),
      open: @ranges.all()
        .map(range => OpenMeaning { tag: range.tag.meaning(), start: range.start }),
    },
  }
}

pub spec fn Draft.at_next_line(self) -> Progress {
  Progress { ..@progress(), text: @text.bytes + @held_ending.bytes }
}

// What the draft will have found once it has read the rest of its line, unless that's refused.
spec fn Draft.outcome(self, rest: [u8]) -> Progress? { @progress().after_all(items.read(rest)) }
