// Measures a line as an editor shows it, so that a caret points at what its author saw above it.

import unicode

// The renderer writes a character for each column, so an absurd width would use up all memory.
pub type TabWidth = Int where 1 <= it <= 256

// Where a grapheme begins, as a byte offset in its line and as a column. Both count from 0.
type Edge { offset: Size, column: Int }

// The edges are in order, and the last one is the end of the line. An invisible grapheme takes no
// column, so its two edges share one.
pub type Columns { edges: List<Edge> }

pub spec fn Columns.is_within(self, size: Int) -> Bool {
  every edge in @edges { edge.offset <= size }
}

pub fn Columns.new(line: Str, tab_width: TabWidth) -> Columns {
  claim result.is_within(line.size)

  var edge = Edge { offset: 0, column: 0 }
  var edges: List<Edge> = [edge]
  for grapheme in unicode.graphemes(line) {
    invariant edge.offset + _rest.rest.size == line.size

    edge = Edge {
      offset: edge.offset + grapheme.size,
      column: step(edge.column, grapheme, tab_width),
    }

    edges.push(edge)
  }

  Columns { edges }
}

// Returns the start and end offsets of the graphemes that are in these columns, even in part.
// Returns none if the columns run past the end of the line.
pub fn Columns.offsets_under(self, from: Int, to: Int) -> (Size, Size)? {
  require 0 <= from < to

  end = try @edges.get(@edges.partition_point(edge => edge.column < to))
  start = @edges[@edges.partition_point(edge => edge.column <= from) - 1]
  (start.offset, end.offset)
}

// Returns the columns whose `offsets_under` are exactly these. There are none if the range is
// empty, leaves the line, splits a grapheme or has an invisible one at either end.
pub fn Columns.columns_of(self, start: Int, end: Int) -> (Int, Int)? {
  from = try @column_from(start)
  to = try @column_from(end)
  if from < to and @offsets_under(from, to) is some(under) and under.0 == start and under.1 == end {
    (from, to)
  } else {
    none
  }
}

fn Columns.column_from(self, offset: Int) -> Int? {
  @edges.get(@edges.partition_point(edge => edge.offset < offset))?.column
}

// Returns the column that follows a text which begins at `from`.
pub fn advance(from: Int, text: Str, tab_width: TabWidth) -> Int {
  var column = from
  for grapheme in unicode.graphemes(text) { column = step(column, grapheme, tab_width) }
  column
}

fn step(column: Int, grapheme: Str, tab_width: TabWidth) -> Int {
  if grapheme == "\t" { return (column + 1).round_up(tab_width) }
  column + unicode.display_width(grapheme)
}
