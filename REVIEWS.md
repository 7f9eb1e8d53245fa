# Reviews

## 2027-01-08, at 07440e0

**No bug found.**

### What I tried
All of this went through a caller that isn't committed.
- 890,000 random fixtures, rendered and parsed back, and 2.7 million updates of them after random
  edits. They had 29 notations, lone CRs, invisible characters, and parts of signs in their texts
  and labels. Nothing panicked or read back differently, and each rendered comment closed at its end.
- 193,000 short CSS and HTML caret lines, against the ticket's rules and error columns.
- 50,000 updates of caret lines, each against an answer that was known byte for byte.
- By hand: emoji and several scripts, byte order marks, an escaped header inside a file, and ordinary
  text that resembles marks. Also the demo, and the README's example from a new project.
- 100,000 spans in 11 shapes. Rendering, updating and comparing each took under a second, except for
  a stack of carets in column 1,000, which makes a fixture of 100 MB and took up to 5 s.

### Gaps for the owner to decide
Each of these follows the written rules, but could hurt a user. `\n` is LF.
1. **An update can delete a real comment.** In `let ab = cd\n// ^ see above\n`, the comment is read as
   a span, with no error. If its label counts as a result, as in the README's example, an update
   removes the line. Haskell's `-- ^ the count` is read as a span too. Writing `<|^` prevents it.
2. **A comparison can pass though the author expected a result.** In the CSS notation,
   `a { colr: red }\n/** ^^^^ x */\n` has no span, so it passes when the linter finds nothing. So does
   `/*  ^^^^ x */` if the notation isn't passed. `/// ^^^ x` is text in the default notation too.
3. **A drawn caret line can end the text's own comment.** The CSS text `/* a\n   teh b\n*/\na { }\n`
   with `typo` 8..11 gets `/* ^^^ typo */` inside its comment. It parses back correctly, but an editor
   would show the comment as ending there.
4. **A label can break its comment by the language's own rules.** `(*  ^^^ a (* b *)` is drawn, which
   OCaml leaves open, as NOTES.md's open question says. So are `<!-- ^^^ use --force -->`, which XML
   forbids, and `<!-- ^^^ a--!>b -->`, which HTML ends early. All three parse back correctly.
5. **A CR LF fixture can gain a bare LF.** Updating `let a\r\nlet b` with `r` 11..12 gives
   `let a\r\nlet b\n//  ^ r`. The same happens around a new `<|no newline>`. The clean text is right.

The owner has already settled three others that I saw. Carets under a line with inline marks count
the clean line's columns, and an invisible character inside a `<|` turns a cursor into text. Position
conversions scan from the start, so converting 100,000 offsets there and back in 3 MB took 27 s.
