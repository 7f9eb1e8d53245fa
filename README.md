# marked

This Stet package is for testing editors, linters and search tools, whose tests are hard to read when
positions are bare numbers. You mark the positions in the test's own text, which is called a
*fixture*. The package gives you the clean text and a *span* for each mark, compares your program's
spans with those, and can write new ones back into the fixture.

## Mark, compare and accept

Make a project, and add this package to it:

```sh
stet new typos tool empty
cd typos
stet add PATH/TO/THIS/FOLDER testing/marked
```

**Mark a fixture.** Save this as pets.txt. The carets are a *result* that you expect from your
program, and the cursor `<|>` is an *input* to it.

```text
Feed teh cat
//   ^^^ typo
Walk teh dog
Wash teh<|>
```

**Compare your program's results with it.** Save this as src/main.stet:

```stet
import io
import testing/marked { File, Mismatch, Span }

// The program under test finds each "teh", except one that's still being typed.
fn find_typos(text: Str, cursor: Int) -> List<Span> {
  var typos = List<Span>()
  for start in 0..text.size {
    end = start + 3
    if text.slice(start, end) == "teh" and end != cursor {
      typos.push(Span { start, end, label: "typo" })
    }
  }

  typos
}

// Returns a fixture's clean text, with the program's spans in place of the marked ones.
fn lint(source: Str) -> File {
  file = marked.parse_file(source)
  file.with_spans(find_typos(file.text, file.cursor()))
}

// The cursor, whose label is empty, is an input. Every other label is a result.
fn is_result(label: Str) -> Bool { label != "" }

fn main() -> u8 {
  source = io.read_text("pets.txt")
  marked.compare_file(source, lint(source), is_result, style: :carets) catch Mismatch(mismatch) {
    Console.print("{mismatch}")
    if Env.args() is not ["--accept"] { return 1 }
    io.save("pets.txt", mismatch.actual)
  }

  0
}
```

Run `stet needs src/main.stet --fix` once, to let the program edit pets.txt. Then
`stet run src/main.stet` fails with a diff, since it finds a typo that the fixture doesn't expect:

```text
--- expected
+++ actual
@@ -1,4 +1,5 @@
 Feed teh cat
 //   ^^^ typo
 Walk teh dog
+//   ^^^ typo
 Wash teh<|>
```

**Accept the new results** with `stet run src/main.stet -- --accept`. That adds the caret line to
pets.txt and leaves the rest as you wrote it, so the next run passes.

A fixture can also be a string in a test. Save this as src/main.tests, and run `stet test`:

```stet
test "a word that's being typed isn't a typo yet" {
  source = "Feed <|typo>teh<|/> cat and teh<|>"

  // This passes when `compare_file` would, and if it fails, `stet test` shows what differs.
  expect marked.update_file(source, lint(source), is_result) == source
}
```

Inputs are never compared. So where the empty label is an input, as it is here, **a caret line with
no label checks nothing.** Give each caret line a label, or name your cursor, as in `<|cursor|>`, and
make only that label an input.

### When to use `compare`, and when `check`

Use `compare` for a fixture that you wrote. It takes the source, compares only the results, and gives
you an update that keeps your inputs and your spelling.

Use `check` when you have two parsed or generated fixtures, and every span has to match. It knows
nothing of inputs or of the source, so its mismatch has both sides rendered afresh. If you save that
over your fixture, your marks are respelled, and any that your program didn't report are lost.

demo/main.stet calls `check` on two files. It prints a diff, in which the author's inline mark is
respelled as a caret line, and then the actual results as a new fixture. You can run it with
`stet run demo/main.stet`.

## The notation

```text
<|>                        a cursor, which is an empty span with an empty label
<|name|>                   a cursor with a label
<|name>text<|/>            a range. <|/> closes the latest range that's open
<|a>1<|b>2<|/a>3<|/b>      ranges may overlap, and may cover several lines
<|a>1<|a#2>2<|/a>3<|/a#2>  a number tells apart overlapping ranges that have the same label
<|"any label">text<|/>     quotes allow any label, even "". The escapes are \" \\ \n \r \t

let total = total + 1
//  ^^^^^ a label          a caret line points at the nearest content line above it
//  ^^^^^   ^^^^^ name     so they stack. Several runs share their line's label, which is optional

<|file src/main.rs>        on a line of its own, begins a file. Quote a name that has spaces
<|no newline>              as a file's last line, takes the line ending off the end of its text

<||                        a literal <|
<|^                        a literal ^, for a comment that would pass for a caret line
```

- A span's `start` and `end` are byte offsets in its file's clean text, and `end` is exclusive.
- Carets count the columns of the **clean** line, as an editor would show it. A wide character
  takes two, and a tab reaches the next tab stop. A caret under any part of a character marks all of
  it. The comment sign takes up the first columns, so mark those inline.
- A label or a file name needs quotes if it has a space or any of `< > | " #`, and so does an inline
  label that begins with `/` or `^`. On a caret line, the label is the rest of the line, and only
  needs quotes if it begins with `"`, has a `<|` or has a word that begins with `^`.
- Any other `<|` in the text, a range that isn't closed, carets past their line and a mark on a
  caret line are errors. So is lining up carets with anything but plain spaces and tabs.
- A *stray* is a `~` or any character of the comment sign. A line with only strays, spaces and tabs
  between its comment sign and its first caret is an error, as `/// ^^^ x` and `//  ~~^~ x` are.
  `<|^` makes it text. **Any other comment is text, with no span and no error,** so `// --^ x`,
  `/// a ^ b` and `//  ~~~~ x` check nothing.
- For another language, pass `Notation { comment: "#", tab_width: 8 }` to any of the `marked.`
  calls. The defaults are `//` and 4.

### Your own text can be read as a mark

Nothing can tell these from marks, so there's no error. They're left out of the clean text, and
**an update deletes them from your source** if their label is a result's. Escape them:

```text
Your text            Is read as                          Write this
// ^ see above       a caret line, labeled "see above"   // <|^ see above
s = "<|endoftext|>"  a cursor, labeled "endoftext"       s = "<||endoftext|>"
a <|> b              a cursor, not Haskell's operator    a <||> b
```

Rendering a text with no spans escapes all of it. So do that to any code that you paste, in the
fixture's notation, and add your marks afterward:

```stet
source = marked.render_file(marked.File.new(pasted, []), notation)
```

### Comments that have to be closed

For CSS, pass `Notation { comment: "/*", closing: "*/" }`, and for HTML,
`Notation { comment: "<!--", closing: "-->" }`. By default there's no closing sign.

```css
a { colr: red }
/*  ^^^^ unknown property */
```

- A caret line's comment ends at the first closing sign after its first caret. Neither that sign nor
  any spaces and tabs around it belong to the label.
- A caret line with no closing sign, or with anything but spaces and tabs after it, is an error.
  Other comments are text, whether or not they close on their line.
- A caret line that's written for you ends with one space and the closing sign.
- Quotes don't hide a closing sign, so mark a label that has one inline. `render` and `update` do.
- Comments may nest, as OCaml's `(*` and `*)` do. So unless either sign is empty, a label that has the
  comment sign is written inline too. For either sign, so are all of its line's new spans. If you
  write `(* ^ a (* b *)` yourself, it's read as usual, and an update keeps it.
- No other rule of any language is followed. `<!-- ^ use --force -->` is drawn, though XML bans `--`
  in a comment.

## The calls

| Call | What it does |
|-|-|
| `marked.parse(source)` | Returns a `Fixture`, whose `files` each have a `name`, a `text` and `spans`. Fails with a `ParseError`, which has a line and a column. |
| `marked.render(fixture)` | Writes the marks back, inline. With `style: :carets`, it uses caret lines wherever those can show all of a line's spans within its first 1,000 columns. |
| `marked.check(expected, actual)` | Fails with a `Mismatch`, which has both fixtures rendered. `"{mismatch}"` is their diff. It takes a `style` too. |
| `marked.update(source, actual, is_result)` | Returns the source, edited to hold the actual results in place of its own. It takes a `style` too. |
| `marked.compare(source, actual, is_result)` | Passes if the source's results are the actual ones. Otherwise it fails with a `Mismatch`, whose `expected` is the source and whose `actual` is the update. It takes a `style` too. |
| `marked.parse_file`, `render_file`, `check_file`, `update_file`, `compare_file` | The same, for a single `File`. |
| `File.new(text, spans, name)`, `file.with_spans(spans)` | Make a file from your program's results. They fail if a span doesn't fit the text. |
| `Fixture.new(files)`, `Fixture.of(file)` | Make a fixture. |
| `file.span(label)`, `file.cursor(label)` | Return the only such span, or the only such cursor's offset, and otherwise fail. A cursor's label is optional. |
| `file.spans_labeled(label)` | Returns all of a label's spans, which may be none. |
| `file.text_of(span)` | Returns the text that a span covers. It panics unless `span.fits(file.text)`. |
| `fixture.file(name)`, `fixture.cursor(label)` | Return a file, and the file and offset of the only such cursor. |
| `file.position_at(offset, unit)`, `file.offset_at(position, unit)` | Convert to and from a line and a column, both counted from 0, in `:chars` (the default), `:bytes` or `:utf16`. |

Each lookup scans: `fixture.file` goes through the files, a lookup by label goes through the spans, and
a conversion starts at the top of the text. To visit thousands, loop over `fixture.files` or
`file.spans`.

## Updating a fixture

`is_result` takes a label, and says whether it's a result's. Every other label is an input's.

- **What stays.** Inputs, and results that match an actual span, stay as you spelled them. So do
  headers, escapes and line endings. Of too many duplicates, the first in the source stay.
- **What goes.** Any other result loses its marks. A caret line goes when it has no run left.
- **What's added.** With `style: :carets`, a line's new spans get caret lines below its old ones, if
  carets can show them all and the updated line has no inline mark or escape. Otherwise they go inline.
  A new inline duplicate begins after your own inline ones, so a later update takes it out first.
- **Line endings.** If the source has line endings and they're all CR LF, so is each one that's added.
- **Anything else** changes only where it would be misread or refused. A `<|/>` that a new range
  crosses gains its label, a `<|` that a deleted mark had split gains an escape, and a file's last
  line may gain or lose a line ending, or gain a `<|no newline>`.

Both calls fail on the first of these:
1. `ParseError`, if the source doesn't parse.
2. `DifferentFile { name }`, for the first file that's missing, extra, out of order or has a
   different text.
3. `NotAResult { file, label }`, for the first actual span that has an input's label.

## How sure you can be

The proofs are about calls that return. That nothing panics, apart from `text_of` with a span that
doesn't fit, is only tested. Below, a content line is any line but a caret line, a file's header or
`<|no newline>`.

**Proved, about files and lookups**
- Every span of every `File` runs forward, lies in its text and splits no character.
- `File.new` and `with_spans` refuse only a span that breaks that rule, and otherwise keep exactly
  the spans that they're given, sorted.
- A fixture has at least one file, and no two have the same name.
- `check` and `check_file` pass exactly when the names, texts and spans are all the same.
- `file.span`, `file.cursor` and `fixture.cursor` succeed exactly when there's one match, and return
  it. `spans_labeled` returns just that label's spans, and `fixture.file` finds a file exactly when
  one has that name. `text_of` returns just the span's bytes.
- `position_at` gives the number of LFs before an offset, and the size of its line up to there, in
  the unit asked for. `offset_at` returns the offset that has a position, or none if no offset does.

**Proved, about updates,** taking a source to mean what `parse` finds in it
- `update` fails exactly in the three cases under "Updating a fixture", with the first that applies.
- `update` and `update_file` return the source byte for byte exactly when its results are the actual
  ones, counting duplicates.
- `compare` and `compare_file` pass exactly when none of the three applies and the results are the
  same.
- A mismatch from `compare` has the source and its update. For `compare_file`, that's only tested.

**Proved, about writing one part of a fixture and reading it back** (proved.stet has the first three)
- Any text with any spans, however they overlap, reads back from its inline marks and escapes as the
  same text and spans. This proof treats the whole text as one content line.
- An inline mark or a file's header that's written for you reads back the same, whatever its label or
  name. So does a caret line's label, unless it's spelled with the closing sign in it.
- Adding a closing sign to a caret line and taking it off leaves the carets and the label as they were.
- With a closing sign, each new caret line is one line, whose comment closes at its very end and not
  in its label. No other comment opens between its first caret and that closing sign. That it begins
  with the comment sign, and gets into the fixture as it was drawn, is only tested.
- Splitting a text into lines loses no byte, and cuts at each LF and nowhere else.

**Proved, about a line once the parser has decided what kind it is**
- A content line is refused exactly when a `<|` on it begins neither a mark nor an escape, or a mark
  closes no open range. A file isn't accepted with a range still open.
- A content line's marks add nothing to the clean text, and take nothing from it. Each is recorded
  at the offset that the clean text has reached, and a closing mark ends the latest open range with
  its label and number.
- A caret line that's accepted adds one span for each run that was read, with the line's label, on
  the latest content line. It changes neither the text, any earlier span, nor the line that the next
  one points at. Finding the runs, and which columns they cover, is only tested.
- With a closing sign, a caret line's comment ends at the first such sign after its first caret. The
  search for that end is proved, and fails exactly when the sign is missing, or anything but spaces
  and tabs follows it. That the parser then refuses the line, or else reads its carets and label
  from what's before the sign, is only tested.
- A caret line's unquoted label is refused if it has a `^` at its start, or after any plain space or
  tab. That unusual spaces and invisible characters can't hide one is only tested.

**Checked on every call**
- The whole round trip isn't proved. `render` parses its own output, and panics unless that gives
  the same files, texts and spans. That it never has to panic is tested, on generated fixtures and
  on every three spans of a short text.
- The same check covers `render_file`, and both sides of a mismatch from `check` or `check_file`, in
  the caller's notation. So files that differ are never rendered alike.
- `update` parses what it has edited, and panics unless that gives the same files and texts, with
  exactly the source's inputs and the actual results. So a saved update passes the next comparison.
  That it never has to panic is tested, on generated fixtures and on short jumbles of marks.

**Only tested**
- Telling content from caret lines, headers and `<|no newline>`, when reading and when writing. That
  includes refusing or escaping a line with strays.
- Sharing marks out among lines and lines among files, and a file's last line ending.
- Caret columns, when carets are refused, and when the renderer chooses them.
- That adding a cursor, a range or a caret line to a fixture moves no other mark. NOTES.md says
  where one can't be added.
- That an update keeps the spelling of what stays, including an old caret line's closing sign, and
  leaves alone a line that loses no mark and gains none. Which duplicates stay, where and how new
  marks are written, and which line endings are added.
- Which problem, file or label an error names, and its line and column.
- The diff, and size: 100,000 spans or files, in fixtures of up to 6 MB. A span with a short label
  adds at most 1 KB when it's rendered, besides any closing sign. An update that replaces 100,000
  results in such a fixture was measured at under a second, and its test allows ten.

The tests compare the parser with two plain models that share none of its code. An author
(tests/author.tests) types random fixtures in the whole notation, and knows what each one means. A
reader (tests/reader.tests) says what any source means or where it's refused, and is given jumbles
of marks, fixtures with a slip in them, and what `render` and `update` write.
