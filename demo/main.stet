// Tests a small linter, which finds repeated words, against a fixture that's out of date.

import marked { File, Fixture, Span }

const source = """
  <|file intro.txt>
  Paris in the the spring
  //           ^^^ repeated
  <|file outro.txt>
  So it <|repeated>is<|/> is, and that that is that.

  """

// The program under test. It sees only clean text.
fn find_repeats(text: Str) -> List<Span> {
  var found = List<Span>(), start = 0, previous: Str = ""
  for word in text.split_in(ascii_set(" ,.\n")) {
    if not word.is_empty() and word == previous {
      found.push(Span { start, end: start + word.size, label: "repeated" })
    }

    previous = word
    start += word.size + 1
  }

  found
}

fn lint(file: File) -> File { file.with_spans(find_repeats(file.text)) }

fn main() {
  expected = marked.parse(source)
  actual = Fixture.new(expected.files.map(lint))
  marked.check(expected, actual, style: :carets) catch mismatch {
    Console.print("{mismatch}")
    Console.print("To accept these results, replace the fixture with:\n\n{mismatch.actual}")
  }
}
