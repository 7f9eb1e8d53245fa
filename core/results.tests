fn is_result(label: Str) -> Bool { label != "def" }

fn file_with(name: Str, labels: [Str]) -> File {
  File.new("x", labels.map(label => Span { start: 0, end: 1, label }), name)
}

// Each word is a file's name. A ! after it changes the file's text.
fn named(words: Str) -> Fixture {
  Fixture.new(words.words().map(word => File.new(word, [], word.trim_suffix("!"))))
}

test "inputs are kept, and results are replaced" {
  expected = Fixture.new([file_with("a", ["def", "def", "old", "r"]), file_with("b", ["r"])])
  actual = Fixture.new([file_with("a", ["a", "r", "r"]), file_with("b", [])])
  expect accept(expected, actual, is_result).files
    == [file_with("a", ["a", "def", "def", "r", "r"]), file_with("b", [])]
}

test "the first file that differs, is missing or is extra is named" {
  (actual, name) = each(
    ("a b! c!", "b"),
    ("a b", "c"),
    ("b c", "a"),
    ("a b c d", "d"),
    ("a d b c", "d"),
    ("a d c", "b"),
    ("a c b", "b"),
    ("a! b", "a"),
  )

  expect accept(named("a b c"), named(actual), is_result) fails DifferentFile { name }
}

test "an input's label is refused, unless even a later file differs" {
  expected = Fixture.new([file_with("a", ["def"]), file_with("b", [])])
  expect accept(expected, expected, is_result) fails NotAResult { file: "a", label: "def" }
  expect accept(expected, Fixture.of(expected.files[0]), is_result) fails DifferentFile {
    name: "b",
  }
}
