import ./draft { Origin }

test "a draft knows where its spans were written, and which carets were escaped" {
  all = split_lines("<|file a>\n<|r>a<|><|/><|^^<||\n//^ ^\n")
  found = read_section(split_sections(all)[0], Notation {})
  expect found.spans.map(span => (span.start, span.end)) == [(1, 1), (0, 1), (2, 3), (4, 5)]
  expect found.origins
    == [Origin { at: 15 }, Origin { at: 10, closed_at: 18 }, Origin { at: 32 }, Origin { at: 34 }]
  expect found.escaped_carets == [1]
}
