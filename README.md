# marked

A Stet package for testing editors, linters and search tools. Mark positions in the test's text
itself, get back clean text and exact spans, and write your program's actual spans in the same
notation.

Add it with `stet add PATH/TO/THIS/FOLDER testing/marked`. Then, in a .tests file:

```stet
import testing/marked { Span }

test "a name leads to its definition" {
  file = marked.parse_file("let <|def>x<|/> = 1; print(<|>x)")
  expect file.text == "let x = 1; print(x)"
  expect file.cursor() == 17
  expect file.span("def") == Span { start: 4, end: 5, label: "def" }
}

test "the linter reports what the fixture marks" {
  source = """
    let total = 1
    //  ^^^^^ unused variable
    """

  expected = marked.parse_file(source)
  found = [Span { start: 4, end: 9, label: "unused variable" }]  // Call your linter here.
  actual = expected.with_spans(found)

  marked.check_file(expected, actual)  // If they differ, this fails with both of them rendered.
  expect marked.render_file(actual, style: :carets) == source
}
```

demo/main.stet tests a small linter on two files, and prints a diff and the updated fixture. Build
it with `stet build demo/main.stet -o tmp/demo`, and run `tmp/demo`.

## The notation

```text
<|>                        a cursor, which is an empty span with an empty label
<|name|>                   a cursor with a label
<|name>text<|/>            a range. <|/> closes the latest range that's open
<|a>1<|b>2<|/a>3<|/b>      ranges may overlap, and may cover several lines
<|a>1<|a#2>2<|/a>3<|/a#2>  a number tells apart overlapping ranges that have the same label
<|"any label">text<|/>     quotes allow any label, even "". The escapes are \" \\ \n \r \t

let total = total + 1
//  ^^^^^ a label          a caret line points at the nearest content line above it
//  ^^^^^   ^^^^^ name     so they stack. Several runs share their line's label, which is optional

<|file src/main.rs>        on a line of its own, begins a file. Quote a name that has spaces
<|no newline>              as a file's last line, takes the line ending off the end of its text

<||                        a literal <|
<|^                        a literal ^, for a comment that would pass for a caret line
```

- A span's `start` and `end` are byte offsets in its file's clean text, and `end` is exclusive.
- Carets count the columns of the **clean** line, as an editor would show it. A wide character
  takes two, and a tab reaches the next tab stop. A caret under any part of a character marks all of
  it. The comment sign takes up the first columns, so mark those inline.
- A label or a file name needs quotes if it has a space or any of `< > | " #`, and so does an inline
  label that begins with `/` or `^`. On a caret line, the label is the rest of the line, and only
  needs quotes if it begins with `"`, has a `<|` or has a word that begins with `^`.
- Any other `<|` in the text, a range that isn't closed, carets past their line and a mark on a
  caret line are errors.
- For another language, pass `Notation { comment: "#", tab_width: 8 }` to any of the `marked.`
  calls. The defaults are `//` and 4.

## The calls

| Call | What it does |
|-|-|
| `marked.parse(source)` | Returns a `Fixture`, whose `files` each have a `name`, a `text` and `spans`. Fails with a `ParseError`, which has a line and a column. |
| `marked.render(fixture)` | Writes the marks back, inline. With `style: :carets`, it uses caret lines wherever those can show all of a line's spans. |
| `marked.check(expected, actual)` | Fails with a `Mismatch`, which has both fixtures rendered and prints as a diff. It takes a `style` too. |
| `marked.parse_file`, `render_file`, `check_file` | The same, for a single `File`. |
| `File.new(text, spans, name)`, `file.with_spans(spans)` | Make a file from your program's results. They fail if a span doesn't fit the text. |
| `Fixture.new(files)`, `Fixture.of(file)` | Make a fixture. |
| `file.span(label)`, `file.cursor(label)` | Return the only such span, or the only such cursor's offset, and otherwise fail. A cursor's label is optional. |
| `file.spans_labeled(label)`, `file.text_of(span)` | Return all of a label's spans, and the text that a span covers. |
| `fixture.file(name)`, `fixture.cursor(label)` | Return a file, and the file and offset of the only such cursor. |
| `file.position_at(offset, unit)`, `file.offset_at(position, unit)` | Convert to and from a line and a column, both counted from 0, in `:chars` (the default), `:bytes` or `:utf16`. Each call scans from the start of the text. |

## How sure you can be

**Proved**
- Every span of every `File` runs forward, lies in its text and splits no character.
- `File.new` and `with_spans` refuse only a span that breaks that rule, and otherwise keep exactly
  the spans that they're given, sorted.
- A fixture has at least one file, and no two have the same name.
- `check` and `check_file` pass exactly when the names, texts and spans are all the same.
- `file.span` and `file.cursor` succeed exactly when there's one match, and return it.
  `fixture.file` finds a file exactly when one has that name.
- Once the parser has recognized a cursor, a range's mark or a caret line, recording it changes
  neither the text nor any span found so far. Recording a caret line also leaves the next one
  pointing at the same line. Recognizing marks, and working out their positions, is only tested.

**Checked on every call**
- `render` parses its own output, and panics unless that gives the same files, texts and spans. That
  it never has to panic is tested, on generated fixtures and on every three spans of a short text.

**Only tested**
- That each mark gets the position that its author meant, and that adding one moves no other. The
  parser is compared with a plain model on generated fixtures.
- Caret columns, errors and their positions, `fixture.cursor`, lines and columns, and the diff.
- Size: 100,000 spans or files, in fixtures of up to 6 MB.
