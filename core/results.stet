// Replaces the results that a fixture expects with a program's actual ones. The caller says which
// labels are results, and every other label is an input.

import ./files { File, Span }
import ./fixtures { Fixture }

pub data DifferentFile { name: Text }

DifferentFile is Shown {
  fn text(self) -> Text {
    "the actual file \"{@name}\" is missing, extra, out of order or has a different text"
  }
}

// An actual span that has an input's label.
pub data NotAResult { file: Text, label: Text }

NotAResult is Shown {
  fn text(self) -> Text {
    "the actual file \"{@file}\" has a span labeled \"{@label}\", which is an input's label"
  }
}

// Returns the expected files with their own inputs and the actual results.
pub fn accept(expected: Fixture, actual: Fixture, is_result: pure fn(Str) -> Bool) -> Fixture
    fails DifferentFile | NotAResult {
  if find_different_file(expected.files, actual.files) is some(name) { fail DifferentFile { name } }

  var accepted = List<File>()
  for index, file in actual.files {
    if file.spans.first_where(span => not is_result(span.label)) is some(input) {
      fail NotAResult { file: file.name, label: input.label }
    }

    inputs = expected.files[index].spans.filter(span => not is_result(span.label))
    accepted.push(file.with_spans(inputs + file.spans) catch _ { panic("the texts are the same") })
  }

  Fixture.new(accepted) catch _ { panic("the names are those of a fixture") }
}

fn find_different_file(expected: [File], actual: [File]) -> Text? {
  for index, file in expected {
    other = actual.get(index) else return file.name
    if other.name == file.name and other.text == file.text { continue }

    // A file that has only been pushed along by an extra one isn't at fault.
    is_displaced = has_name(actual, file.name) and not has_name(expected, other.name)
    return if is_displaced { other.name } else { file.name }
  }

  (try actual.get(expected.size)).name
}

fn has_name(all: [File], name: Str) -> Bool { all.any(file => file.name == name) }
