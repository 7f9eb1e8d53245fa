# marked

This Stet package is for testing editors, linters and search tools, whose tests are hard to read when
positions are bare numbers. You mark the positions in the test's own text, which is called a
*fixture*. The package gives you the clean text and a *span* for each mark, compares your program's
spans with those, and can write new ones back into the fixture.

## Mark, compare and accept

Make a project, and add this package to it:

```sh
stet new typos tool empty
cd typos
stet add PATH/TO/THIS/FOLDER testing/marked
```

**Mark a fixture.** Save this as pets.txt. The carets are a *result* that you expect from your
program, and the cursor `<|>` is an *input* to it.

```text
Feed teh cat
//   ^^^ typo
Walk teh dog
Wash teh<|>
```

**Compare your program's results with it.** Save this as src/main.stet:

```stet
import io
import testing/marked { File, Mismatch, Span }

// The program under test finds each "teh", except one that's still being typed.
fn find_typos(text: Str, cursor: Int) -> List<Span> {
  var typos = List<Span>()
  for start in 0..text.size {
    end = start + 3
    if text.slice(start, end) == "teh" and end != cursor {
      typos.push(Span { start, end, label: "typo" })
    }
  }

  typos
}

// Returns a fixture's clean text, with the program's spans in place of the marked ones.
fn lint(source: Str) -> File {
  file = marked.parse_file(source)
  file.with_spans(find_typos(file.text, file.cursor()))
}

// The cursor, whose label is empty, is an input. Every other label is a result.
fn is_result(label: Str) -> Bool { label != "" }

fn main() -> u8 {
  source = io.read_text("pets.txt")
  marked.compare_file(source, lint(source), is_result, style: :carets) catch Mismatch(mismatch) {
    Console.print("{mismatch}")
    if Env.args() is not ["--accept"] { return 1 }
    io.save("pets.txt", mismatch.actual)
  }

  0
}
```

Run `stet needs src/main.stet --fix` once, to let the program edit pets.txt. Then
`stet run src/main.stet` fails with a diff, since it finds a typo that the fixture doesn't expect:

```text
--- expected
+++ actual
@@ -1,4 +1,5 @@
 Feed teh cat
 //   ^^^ typo
 Walk teh dog
+//   ^^^ typo
 Wash teh<|>
```

**Accept the new results** with `stet run src/main.stet -- --accept`. That adds the caret line to
pets.txt and leaves the rest as you wrote it, so the next run passes.

A fixture can also be a string in a test. Save this as src/main.tests, and run `stet test`:

```stet
test "a word that's being typed isn't a typo yet" {
  source = "Feed <|typo>teh<|/> cat and teh<|>"

  // This passes when `compare_file` would, and if it fails, `stet test` shows what differs.
  expect marked.update_file(source, lint(source), is_result) == source
}
```

Inputs are never compared. So where the empty label is an input, as it is here, **a caret line with
no label checks nothing.** Give each caret line a label, or name your cursor, as in `<|cursor|>`, and
make only that label an input.

### When to use `compare`, and when `check`

Use `compare` for a fixture that you wrote. It takes the source, compares only the results, and gives
you an update that keeps your inputs and your spelling.

Use `check` when you have two parsed or generated fixtures, and every span has to match. It knows
nothing of inputs or of the source, so its mismatch has both sides rendered afresh. If you save that
over your fixture, your marks are respelled, and any that your program didn't report are lost.

demo/main.stet calls `check` on two files. It prints a diff, in which the author's inline mark is
respelled as a caret line, and then the actual results as a new fixture. You can run it with
`stet run demo/main.stet`.

## The notation

```text
<|>                        a cursor, which is an empty span with an empty label
<|name|>                   a cursor with a label
<|name>text<|/>            a range. <|/> closes the latest range that's open
<|a>1<|b>2<|/a>3<|/b>      ranges may overlap, and may cover several lines
<|a>1<|a#2>2<|/a>3<|/a#2>  a number tells apart overlapping ranges that have the same label
<|"any label">text<|/>     quotes allow any label, even "". The escapes are \" \\ \n \r \t

let total = total + 1
//  ^^^^^ a label          a caret line points at the nearest content line above it
//  ^^^^^   ^^^^^ name     so they stack. Several runs share their line's label, which is optional

<|file src/main.rs>        on a line of its own, begins a file. Quote a name that has spaces
<|no newline>              as a file's last line, takes the line ending off the end of its text

<||                        a literal <|
<|^                        a literal ^, for a comment that would pass for a caret line
```

- A span's `start` and `end` are byte offsets in its file's clean text, and `end` is exclusive.
- Carets count the columns of the **clean** line, as an editor would show it. A wide character
  takes two, and a tab reaches the next tab stop. A caret under any part of a character marks all of
  it. The comment sign takes up the first columns, so mark those inline.
- A label or a file name needs quotes if it has a space or any of `< > | " #`, and so does an inline
  label that begins with `/` or `^`. On a caret line, the label is the rest of the line, and only
  needs quotes if it begins with `"`, has a `<|` or has a word that begins with `^`.
- Any other `<|` in the text, a range that isn't closed, carets past their line and a mark on a
  caret line are errors. So is lining up carets with anything but plain spaces and tabs.
- A *stray* is a `~` or any character of the comment sign. A line with only strays, spaces and tabs
  between its comment sign and its first caret is an error, as `/// ^^^ x` and `//  ~~^~ x` are.
  `<|^` makes it text. **Any other comment is text, with no span and no error,** so `// --^ x`,
  `/// a ^ b` and `//  ~~~~ x` check nothing.
- For another language, pass `Notation { comment: "#", tab_width: 8 }` to any of the `marked.`
  calls. The defaults are `//` and 4.

### Your own text can be read as a mark

Nothing can tell these from marks, so there's no error. They're left out of the clean text, and
**an update deletes them from your source** if their label is a result's. Escape them:

```text
Your text            Is read as                          Write this
// ^ see above       a caret line, labeled "see above"   // <|^ see above
s = "<|endoftext|>"  a cursor, labeled "endoftext"       s = "<||endoftext|>"
a <|> b              a cursor, not Haskell's operator    a <||> b
```

Rendering a text with no spans escapes all of it. So do that to any code that you paste, in the
fixture's notation, and add your marks afterward:

```stet
source = marked.render_file(marked.File.new(pasted, []), notation)
```

### Comments that have to be closed

For CSS, pass `Notation { comment: "/*", closing: "*/" }`, and for HTML,
`Notation { comment: "<!--", closing: "-->" }`. By default there's no closing sign.

```css
a { colr: red }
/*  ^^^^ unknown property */
```

- A caret line's comment ends at the first closing sign after its first caret. Neither that sign nor
  any spaces and tabs around it belong to the label.
- A caret line with no closing sign, or with anything but spaces and tabs after it, is an error.
  Other comments are text, whether or not they close on their line.
- A caret line that's written for you ends with one space and the closing sign.
- Quotes don't hide a closing sign, so mark a label that has one inline. `render` and `update` do.
- Comments may nest, as OCaml's `(*` and `*)` do. So unless either sign is empty, a label that has the
  comment sign is written inline too. For either sign, so are all of its line's new spans. If you
  write `(* ^ a (* b *)` yourself, it's read as usual, and an update keeps it.
- No other rule of any language is followed. `<!-- ^ use --force -->` is drawn, though XML bans `--`
  in a comment.

## The calls

| Call | What it does |
|-|-|
| `marked.parse(source)` | Returns a `Fixture`, whose `files` each have a `name`, a `text` and `spans`. Fails with a `ParseError`, which has a line and a column. |
| `marked.render(fixture)` | Writes the marks back, inline. With `style: :carets`, it uses caret lines wherever those can show all of a line's spans within its first 1,000 columns. |
| `marked.check(expected, actual)` | Fails with a `Mismatch`, which has both fixtures rendered. `"{mismatch}"` is their diff. It takes a `style` too. |
| `marked.update(source, actual, is_result)` | Returns the source, edited to hold the actual results in place of its own. It takes a `style` too. |
| `marked.compare(source, actual, is_result)` | Passes if the source's results are the actual ones. Otherwise it fails with a `Mismatch`, whose `expected` is the source and whose `actual` is the update. It takes a `style` too. |
| `marked.parse_file`, `render_file`, `check_file`, `update_file`, `compare_file` | The same, for a single `File`. |
| `File.new(text, spans, name)`, `file.with_spans(spans)` | Make a file from your program's results, and sort its spans. They fail if a span doesn't fit the text. |
| `Fixture.new(files)`, `Fixture.of(file)` | Make a fixture, which needs at least one file, and no two with the same name. |
| `file.span(label)`, `file.cursor(label)` | Return the only such span, or the only such cursor's offset, and otherwise fail. A cursor's label is optional. |
| `file.spans_labeled(label)` | Returns all of a label's spans, which may be none. |
| `file.text_of(span)` | Returns the text that a span covers. It panics unless `span.fits(file.text)`. |
| `fixture.file(name)`, `fixture.cursor(label)` | Return a file, and the file and offset of the only such cursor. |
| `file.position_at(offset, unit)`, `file.offset_at(position, unit)` | Convert to and from a line and a column, both counted from 0, in `:chars` (the default), `:bytes` or `:utf16`. |

Each lookup scans: `fixture.file` goes through the files, a lookup by label goes through the spans, and
a conversion starts at the top of the text. To visit thousands, loop over `fixture.files` or
`file.spans`.

## Updating a fixture

`is_result` takes a label, and says whether it's a result's. Every other label is an input's.

- **What stays.** Inputs, and results that match an actual span, stay as you spelled them. So do
  headers, escapes and line endings. Of too many duplicates, the first in the source stay.
- **What goes.** Any other result loses its marks. A caret line goes when it has no run left.
- **What's added.** With `style: :carets`, a line's new spans get caret lines below its old ones, if
  carets can show them all and the updated line has no inline mark or escape. Otherwise they go inline.
  A new inline duplicate begins after your own inline ones, so a later update takes it out first.
- **Line endings.** If the source has line endings and they're all CR LF, so is each one that's added.
- **Anything else** changes only where it would be misread or refused. A `<|/>` that a new range
  crosses gains its label, a `<|` that a deleted mark had split gains an escape, and a file's last
  line may gain or lose a line ending, or gain a `<|no newline>`.

Both calls fail on the first of these:
1. `ParseError`, if the source doesn't parse.
2. `DifferentFile { name }`, for the first file that's missing, extra, out of order or has a
   different text.
3. `NotAResult { file, label }`, for the first actual span that has an input's label.

## How sure you can be

The proofs are about calls that return. That nothing panics, apart from `text_of` with a span that
doesn't fit, is only tested.

**Your positions are valid.** It's proved that every span of a `File` runs forward, lies in its text
and splits no character, and that making a file keeps just the spans that you give it. It's also
proved that converting between offsets and lines and columns is exact.

**Your test doesn't pass by accident.** It's proved that `check` passes exactly when the names, texts
and spans are the same. `compare` is proved to pass exactly when none of the three errors above
applies and the results are the same, counting duplicates. Asking for one span, cursor or file is
proved to return the only match, or else to fail.

**Your marks mean what you wrote.** For a line that the parser takes as content, it's proved that
marks leave the clean text alone and are recorded where they stand, and that a closing mark ends the
latest open range with its label and number. A malformed or unmatched mark is proved to be refused.
A caret line is proved to add its spans to the latest content line, and to change no text or earlier
span. Telling the kinds of line apart, reading carets and their columns, splitting files and what an
error says are only tested. So is the rule that adding a mark to a fixture moves no other.

**What's rendered reads back.** This is checked on every call: rendering parses its own output, and
panics unless that gives the same files, texts and spans. Only parts are proved: a header reads back,
as do inline marks and escapes when the text is taken as one line. With a closing sign, a new caret
line is proved to close only at its end, and to open no comment in its label. That it begins with the
comment sign and reaches the fixture unchanged is only tested.

**An update holds your inputs and the actual results.** This is checked on every call in the same
way, so a saved update passes the next comparison. It's proved that `update` fails only for the first
of the three errors that applies, and returns your source byte for byte exactly when the results are
the same. That it otherwise keeps your spelling, which duplicates stay, and where marks and line
endings are added are only tested.

The claims about updates, including those about `compare`, take a source to mean what `parse` finds
in it. They're proved for an `is_result` that looks in a list of labels. That stands for any other,
since a call only asks about the labels in its own fixtures, as proved.stet explains.

**Large fixtures work.** This is only tested, as is the printed diff. An update that replaces 100,000
results in a fixture of up to 6 MB was measured at under a second, and its test allows ten. A span
with a short label adds at most 1 KB when it's rendered, besides any closing sign.

The tests use two plain models that share no code with the package. One types random fixtures and
knows what they mean (tests/author.tests), and the other reads any source (tests/reader.tests).
