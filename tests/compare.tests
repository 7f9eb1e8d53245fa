import marked {
  DifferentFile, File, Fixture, Mismatch, NotAResult, Notation, ParseError, Span, Style,
}
import ./samples { is_result, linted, sample, top, two_files }

const sample_text = "let x = y\nlet a = a + b\n"

test "the same results pass, in any order and whatever the inputs are" {
  actual = linted(sample_text, [(18, 19, "dup"), (14, 15, "dup")])
  expect marked.compare_file(sample, actual, is_result, style: each(Style.all)) succeeds
}

test "a mismatch has the source as written, and its update" {
  actual = linted(sample_text, [(18, 19, "dup"), (22, 23, "unknown")])
  (expected, updated) = (sample, "{top}//      ^   dup\n//          ^ unknown\n")
  expect marked.compare_file(sample, actual, is_result, style: :carets) fails Mismatch {
    expected,
    actual: updated,
  }
}

test "a result that's reported once too often or too seldom is a mismatch" {
  actual = each(
    linted(sample_text, [(14, 15, "dup")]),
    linted(sample_text, [(14, 15, "dup"), (14, 15, "dup"), (18, 19, "dup")]),
  )
  expect marked.compare_file(sample, actual, is_result) fails Mismatch { .. }
}

test "an unlabeled caret line checks nothing, unless the empty label is a result's" {
  (source, actual) = ("let a\n//  ^\n", File.new("let a\n", []))
  expect marked.compare_file(source, actual, is_result, style: :carets) succeeds
  expect marked.compare_file(source, actual, _ => true, style: :carets) fails Mismatch {
    expected: source,
    actual: "let a\n",
  }
}

test "a comparison uses the notation that was asked for" {
  (source, actual) = ("ab\n#^ old\n", File.new("ab\n", [Span { start: 1, end: 2, label: "new" }]))
  expect marked.compare_file(
    source,
    actual,
    is_result,
    Notation { comment: "#" },
    :carets,
  ) fails Mismatch { expected: source, actual: "ab\n#^ new\n" }
}

type Call = update | compare

// Makes the test try both calls.
fn either_call(source: Str, actual: Str) {
  match each(Call.all) {
    :update => { _ = marked.update(source, marked.parse(actual), is_result) }
    :compare => marked.compare(source, marked.parse(actual), is_result)
  }
}

test "both calls name a file that's missing or has another text, ahead of an input's label" {
  actual = "<|file a>\nlet {each("a", "<|def>a<|/>")}\n{each("", "<|file b>\nlet c\n")}"
  expect either_call(two_files, actual) fails DifferentFile { name: "b" }
}

test "both calls name an actual span's file and label, if that's an input's" {
  actual = "<|file a>\nlet <|def>a<|/>\n<|file b>\nlet b\n"
  expect either_call(two_files, actual) fails NotAResult { file: "a", label: "def" }
}

test "both calls report a source that doesn't parse, ahead of all else" {
  expect either_call("let <|r>a", each("let a", "<|def|>")) fails ParseError {
    problem: :unclosed_range,
    line: 1,
    column: 5,
  }
}

test "a single file leaves a source's other files missing" {
  actual = File.new("let a\n", [], "a")
  expect marked.update_file(two_files, actual, is_result) fails DifferentFile { name: "b" }
  expect marked.compare_file(two_files, actual, is_result) fails DifferentFile { name: "b" }
}

expect "{DifferentFile { name: "b" }}"
  == `the actual file "b" is missing, extra, out of order or has a different text`

expect "{NotAResult { file: "a", label: "def" }}"
  == `the actual file "a" has a span labeled "def", which is an input's label`
