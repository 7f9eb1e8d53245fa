# Notes

## Open questions about the spec
- **What do the marks look like?** SPEC.md names the kinds but not their spelling. Every mark here
  begins with `<|`, so that one escape covers them all.
- **Which columns do carets count, if the line above has inline marks?** The clean line's, since
  otherwise adding a cursor would move a caret's span. The carets then look shifted in the fixture,
  so the renderer never puts both kinds on one line.
- **Where can a mark be added?** In a content line's text. On a caret line it would have no position
  in the clean text, so it's refused. Inside another mark, it retypes that one: between a label's
  quotes it's part of the label, and between the `<` and the `|` of a sign it leaves them as text,
  which is how a cursor inside a literal `<|` is written. Refusing that would take a new escape, and
  so would refusing an invisible character there. A range can't cross one that has its label and
  number, or when either is closed by `<|/>`: the marks are read as nested, or refused.
- **What are "the same spans"?** A file's spans are kept sorted, with any duplicates. So the order
  in which a program reports them doesn't matter, but how often it reports one does.
- **Should `spans_labeled` fail for a label that no span has?** It returns an empty list, so that a
  test can expect no warnings. But a loop over a mistyped label then checks nothing.
- **Can a caret line be a block comment?** `Notation` has no closing sign, so with `/*` as the
  comment sign, `/* ^ a */` has the label `a */`. CSS and HTML fixtures have to leave theirs off.
- **Should carets that are lined up with unusual spaces be read?** They're refused, since such a line
  in a saved fixture may be meant as text. Reading them would suit authors who type wide spaces.

## Rules that must always hold
1. Every position that I get is in the clean text, and never splits a character.
2. Adding a mark never changes the clean text, and never moves another mark.
3. Stacked caret lines all point to the nearest content line above them, in their own file.
4. If I render any valid spans and parse the result, I get the same text and spans, including empty
   ones.
5. Whatever begins like a mark or a caret line, and isn't one, is refused with its line and column.
   It never passes for text.
6. My test never passes by accident: a comparison fails on any difference, and asking for the one
   span or cursor with a label fails if there are none or several.

## Other rules
- A blank line is a content line, so carets don't look past it.
- A line is a caret line even if marks, invisible characters or unusual spaces stand before its first
  caret, and is then refused. Only `<|^` makes it text. Such a character can't hide a later run in a
  label either, unless the label is in quotes.
- Text is kept byte for byte, with its indentation and its LF or CR LF. A lone CR doesn't end a line.
- If a fixture ends with a caret line that has no line ending, its text has no final one either.
- A mark may stand between a CR and its LF, unless that line ending is then taken off.
- A fixture without headers is one file, whose name is empty. With headers, only blank lines and a
  byte order mark may come before the first, and they're dropped.
- An invisible character takes no column, so carets can't begin or end a span on one.
- A closing mark ends the latest open range that has its label and number.
- A comment sign may be empty, and can't have a plain space, a `^` or a `<|`. A tab width is 1 to 256.
- A `ParseError`'s line and column are in the fixture as written, and count characters from 1.
- The order of files matters to `check`.
- Rendering writes one style throughout, and doesn't remember how each span was first marked.
