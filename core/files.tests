test "spans are sorted, and duplicates are kept" {
  whole = Span { start: 0, end: 3, label: "b" }
  same_place = Span { ..whole, label: "a" }
  cursor = Span { start: 1, end: 1 }
  file = File.new("abc", [cursor, whole, cursor, same_place])
  expect file.spans == [same_place, whole, cursor, cursor]
  expect file == file.with_spans([whole, same_place, cursor, cursor])
  expect file != file.with_spans([whole, same_place, cursor])
}

test "a span that runs backward, leaves the text or splits a character is refused" {
  (start, end) = each((1, 0), (-1, 0), (0, 4), (4, 4), (0, 2), (2, 3), (0, Int.max_value()))
  span = Span { start, end }
  expect File.new("aé", [span]) fails InvalidSpan { span }
  expect "{InvalidSpan { span }}".starts_with("the span {start}..{end} runs backward")
}

test "a span may be empty, even at the end of the text" {
  file = File.new("aé", [Span { start: 1, end: 3 }, Span { start: 3, end: 3 }])
  expect file.spans.map(span => "[{file.text_of(span)}]") == ["[é]", "[]"]
}
