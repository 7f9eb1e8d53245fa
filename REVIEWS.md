# Reviews

## 2027-01-08, at 07440e0

**No bug found.**

### What I tried
All of this went through a caller that isn't committed.
- 890,000 random fixtures, rendered and parsed back, and 2.7 million updates of them after random
  edits. They had 29 notations, lone CRs, invisible characters, and parts of signs in their texts
  and labels. Nothing panicked or read back differently, and each rendered comment closed at its end.
- 193,000 short CSS and HTML caret lines, against the ticket's rules and error columns.
- 50,000 updates of caret lines, each against an answer that was known byte for byte.
- By hand: emoji and several scripts, byte order marks, an escaped header inside a file, and ordinary
  text that resembles marks. Also the demo, and the README's example from a new project.
- 100,000 spans in 11 shapes. Rendering, updating and comparing each took under a second, except for
  a stack of carets in column 1,000, which makes a fixture of 100 MB and took up to 5 s.

### Gaps for the owner to decide
Each of these follows the written rules, but could hurt a user. `\n` is LF.
1. **An update can delete a real comment.** In `let ab = cd\n// ^ see above\n`, the comment is read as
   a span, with no error. If its label counts as a result, as in the README's example, an update
   removes the line. Haskell's `-- ^ the count` is read as a span too. Writing `<|^` prevents it.
2. **A comparison can pass though the author expected a result.** In the CSS notation,
   `a { colr: red }\n/** ^^^^ x */\n` has no span, so it passes when the linter finds nothing. So does
   `/*  ^^^^ x */` if the notation isn't passed. `/// ^^^ x` is text in the default notation too.
3. **A drawn caret line can end the text's own comment.** The CSS text `/* a\n   teh b\n*/\na { }\n`
   with `typo` 8..11 gets `/* ^^^ typo */` inside its comment. It parses back correctly, but an editor
   would show the comment as ending there.
4. **A label can break its comment by the language's own rules.** `(*  ^^^ a (* b *)` is drawn, which
   OCaml leaves open, as NOTES.md's open question says. So are `<!-- ^^^ use --force -->`, which XML
   forbids, and `<!-- ^^^ a--!>b -->`, which HTML ends early. All three parse back correctly.
5. **A CR LF fixture can gain a bare LF.** Updating `let a\r\nlet b` with `r` 11..12 gives
   `let a\r\nlet b\n//  ^ r`. The same happens around a new `<|no newline>`. The clean text is right.

The owner has already settled three others that I saw. Carets under a line with inline marks count
the clean line's columns, and an invisible character inside a `<|` turns a cursor into text. Position
conversions scan from the start, so converting 100,000 offsets there and back in 3 MB took 27 s.

## 2027-01-08, second review, at 308b638

**One minor bug found.** It changes how a fixture is spelled, and not its text or spans.

### Bug: an update can put a new inline duplicate before the old one
- **Input.** Update `let <|unused><|"shadowed">x<|/><|/>`, in either style, with the results `unused`
  4..5 once and `shadowed` 4..5 twice.
- **Right answer.** NOTES.md says "A new inline duplicate begins after any old inline one." That can
  be done without changing an old mark: `let <|unused><|"shadowed"><|shadowed>x<|/><|/><|/>`.
- **What it did.** It gave `let <|shadowed><|unused><|"shadowed">x<|/><|/><|/shadowed>`.
- **Why it matters.** Once the duplicate is no longer reported, the next update deletes the author's
  marks and keeps the added ones: `let <|shadowed><|unused>x<|/><|/shadowed>`. From the right answer,
  it gives the original source back.

Cursors do the same: `<|b|><|"a"|>` with a second `a` at 0..0 becomes `<|a|><|b|><|"a"|>`.

### What I tried
All of this went through a caller in another project, which isn't committed.
- 300,000 updates of inline marks in any order, against NOTES.md's rules for duplicates, numbers and
  old spellings. This found the bug.
- Every Unicode character as text, a label and a file name, and as both signs where that's allowed.
  All 2.2 million fixtures rendered and read back.
- About 3,300 printed mismatches, applied by `patch`. Each turned its expected side into its actual one.
- Position conversions in 20,000 short texts and all three units, against a model, and extreme offsets.
- 168 real Python files, marked and then updated; every slice of one fixture that uses the whole
  notation; and that fixture nested 30 deep.
- 100,000 spans beside long runs of flags, joiners, combining marks or escapes, and with deep nesting
  or as many numbers taken. Also diffs of that size. The slowest took 1.1 s.

### More gaps for the owner to decide
1. **An unlabeled caret line can check nothing.** With the README's `is_result`, the empty label is an
   input. So `let a\n//  ^\n` passes a comparison though the linter finds nothing.
2. **Real code can be read as a cursor, with no error.** Haskell's `a <|> b` has the text `a  b`. In
   `s = "<|endoftext|>"` the token is lost too, and with the README's `is_result`, an update deletes it
   from the source. Writing `<||` prevents it. The first review's gap 1 also turns up in real code:
   with `#` comments, Python's optparse.py loses a line.
3. **Carets after another sign are text.** `//  ~~^~ x`, as Clang and Python underline an error, gives no
   span and no error, so a comparison can pass with no results.
4. **A range can take a number that it doesn't need.** `<|r>a<|s><|/r>b<|/s>` with a new `r` 1..2 becomes
   `<|r>a<|r#2><|s><|/r>b<|/s><|/r#2>`. The two `r` spans only touch, and their marks cross only because
   of where the new one was put. NOTES.md allows that only if "crosses" is about marks, and not spans.
5. **Each lookup scans.** Calling `fixture.file` for each of 100,000 files took 22 s, and `file.span` for
   each of 100,000 labels took 30 s. With 25,000, they took 0.6 s and 1.2 s.
