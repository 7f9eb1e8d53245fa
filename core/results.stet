// Replaces the results that a fixture expects with a program's actual ones. The caller says which
// labels are results, and every other label is an input.

import ./files { File, Span }
import ./fixtures { Fixture }

pub data DifferentFile { name: Text }

DifferentFile is Shown {
  fn text(self) -> Text {
    "the actual file \"{@name}\" is missing, extra, out of order or has a different text"
  }
}

// An actual span that has an input's label.
pub data NotAResult { file: Text, label: Text }

NotAResult is Shown {
  fn text(self) -> Text {
    "the actual file \"{@file}\" has a span labeled \"{@label}\", which is an input's label"
  }
}

// Returns the expected files with their own inputs and the actual results.
pub fn accept(expected: Fixture, actual: Fixture, is_result: pure fn(Str) -> Bool) -> Fixture
    fails DifferentFile | NotAResult {
  claim (fails DifferentFile) == not have_same_texts(expected.files, actual.files)
  claim succeeds == can_accept(expected, actual, is_result)
  claim if succeeds { is_accepted(result, expected, actual, is_result) }
  claim if succeeds {
    (result == expected) == have_same_results(expected, actual, is_result)
  }

  if find_different_file(expected.files, actual.files) is some(name) { fail DifferentFile { name } }

  var accepted = List<File>()
  for index, file in actual.files {
    if file.spans.first_where(span => not is_result(span.label)) is some(input) {
      fail NotAResult { file: file.name, label: input.label }
    }

    inputs = expected.files[index].spans.filter(span => not is_result(span.label))
    accepted.push(file.with_spans(inputs + file.spans) catch _ { panic("the texts are the same") })
  }

  fixture = Fixture.new(accepted) catch _ { panic("the names are those of a fixture") }
  proof only_results_differ(fixture, expected, actual, is_result)
  fixture
}

fn find_different_file(expected: [File], actual: [File]) -> Text? {
  claim (result is none) == have_same_texts(expected, actual)

  for index, file in expected {
    other = actual.get(index) else return file.name
    if other.name == file.name and other.text == file.text { continue }

    // A file that has only been pushed along by an extra one isn't at fault.
    is_displaced = has_name(actual, file.name) and not has_name(expected, other.name)
    return if is_displaced { other.name } else { file.name }
  }

  (try actual.get(expected.size)).name
}

fn has_name(all: [File], name: Str) -> Bool { all.any(file => file.name == name) }

// ## What the claims mean

pub spec fn have_same_texts(a: [File], b: [File]) -> Bool {
  a.size == b.size and every i in 0..a.size { a[i].name == b[i].name and a[i].text == b[i].text }
}

pub spec fn can_accept(
  expected: Fixture,
  actual: Fixture,
  is_result: pure fn(Str) -> Bool,
) -> Bool {
  have_same_texts(expected.files, actual.files) and every file in actual.files {
    every span in file.spans { is_result(span.label) }
  }
}

// Whether `found` has the same files and texts, with just the expected inputs and the actual
// results.
pub spec fn is_accepted(
  found: Fixture,
  expected: Fixture,
  actual: Fixture,
  is_result: pure fn(Str) -> Bool,
) -> Bool {
  have_same_texts(found.files, expected.files)
    and have_same_texts(found.files, actual.files)
    and every i in 0..found.files.size {
      is_mix(found.files[i].spans, expected.files[i].spans, actual.files[i].spans, is_result)
    }
}

spec fn is_mix(
  found: [Span],
  expected: [Span],
  actual: [Span],
  is_result: pure fn(Str) -> Bool,
) -> Bool {
  every span: Span {
    found.count_of(span)
      == if is_result(span.label) { actual.count_of(span) } else { expected.count_of(span) }
  }
}

pub spec fn have_same_results(a: Fixture, b: Fixture, is_result: pure fn(Str) -> Bool) -> Bool {
  a.files.size == b.files.size and every i in 0..a.files.size {
    every span: Span {
      if is_result(span.label) {
        a.files[i].spans.count_of(span) == b.files[i].spans.count_of(span)
      }
    }
  }
}

proof fn only_results_differ(
  found: Fixture,
  expected: Fixture,
  actual: Fixture,
  is_result: pure fn(Str) -> Bool,
) {
  require is_accepted(found, expected, actual, is_result)
  claim (found == expected) == have_same_results(expected, actual, is_result)

  if have_same_results(expected, actual, is_result) {
    prove every i in 0..found.files.size { found.files[i] == expected.files[i] } by {
      same_counts_are_same_spans(found.files[i].spans, expected.files[i].spans)
    }
  }
}

proof fn same_counts_are_same_spans(a: [Span], b: [Span]) {
  require a.is_sorted(), b.is_sorted(), every span: Span { a.count_of(span) == b.count_of(span) }
  claim a == b

  permutation_sorted(a, b, (x, y) => x < y)
}
