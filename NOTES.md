# Notes

## Rules that must always hold
1. Every position that I get is in the clean text, and never splits a character.
2. Adding a mark never changes the clean text, and never moves another mark.
3. Stacked caret lines all point to the nearest content line above them in their own file, even if
   that line is blank.
4. If I render any valid spans and parse the result, I get the same text and spans, including empty
   ones.
5. Whatever begins like a mark or a caret line, and isn't one, is refused with its line and column.
   That includes a caret line with marks, invisible characters, unusual spaces or strays before its
   first caret. Only an escape, of that caret or before it, makes such a line text.
6. My test never passes by accident: a comparison fails on any difference, and asking for the one
   span or cursor with a label fails if there are none or several.
7. An updated fixture parses to the same files and texts, with exactly my inputs and the actual
   results.
8. If my results haven't changed, an update gives my source back byte for byte, in either style. If
   they have, a line that loses no mark and gains none still stays byte for byte, unless it would
   then be misread or refused.
9. With a closing sign, every caret line that's written for me is one whole comment, which ends at
   the end of its line, even where comments nest.
10. If I add a duplicate of an inline result by an update, and take it out by another, my own inline
    marks stay. That's because a new inline duplicate begins after every old inline one, and of too
    many, the first in the source stay, even if a caret line of mine then goes. If a duplicate's
    usual place is too early, a range goes just inside the last old one, and a cursor just after it.
11. Every line ending that an update adds to a CR LF source is CR LF. In any other source, a new caret
    line ends as its content line does, and where that has no ending, or around a new
    `<|no newline>`, the endings are those that rendering writes.

## Other rules

### Reading and rendering
- A mark can only be added in a content line's text. Between a label's quotes it's part of the label,
  and between the `<` and the `|` of a sign it leaves them as text, as an invisible character does.
- A mark may stand between a CR and its LF, unless that line ending is then taken off. An update puts
  one there if a result begins or ends there. That line then ends with a bare LF, so the source no
  longer counts as a CR LF one.
- A range can't cross one that has its label and number, or when either is closed by `<|/>`: the
  marks are read as nested, or refused.
- An invisible character takes no column, so carets can't begin or end a span on one.
- An invisible character or an unusual space can't hide a later run of carets in a label, unless the
  label is in quotes.
- Whether a label has the comment sign or the closing sign in it, and so is written inline, goes by how
  a caret line would spell it, with any quotes and escapes.
- The text's own comments aren't followed, so a caret line may be drawn inside one of several lines.
- Text is kept byte for byte, with its indentation and its LF or CR LF. A lone CR doesn't end a line.
- If a fixture ends with a caret line that has no line ending, its text has no final one either.
- A fixture without headers is one file, whose name is empty. With headers, only blank lines and a
  byte order mark may come before the first, and they're dropped.
- A comment sign or a closing sign may be empty, and can't have a plain space, a `^` or a `<|`. The two
  may be the same. A tab width is 1 to 256.
- Rendering writes one style throughout, and doesn't remember how each span was first marked.

### Errors and mismatches
- A `ParseError`'s line and column are in the fixture as written, and count characters from 1.
- A missing closing sign, or text after it, is reported ahead of any other mistake on its caret line,
  except a mark, an unseen character or a stray before the first caret, which come in that order.
- The order in which a program reports its spans doesn't matter, but how often it reports one does.
- The order of files matters to `check`.
- Where two files' names differ, `DifferentFile` names the source's file, unless the actual results
  have that one elsewhere and the source lacks theirs. A single file counts as a fixture of one file.

### Updates
- A stale run of carets becomes spaces if a later run on its line stays, and otherwise goes with the
  blanks before it.
- A line's first new span decides the indent of its new caret lines.
- Where old marks at one offset aren't in rendering's order, new ones go where no old one has to change.
- A new range takes a number only if its marks cross those of one that has its label and no number,
  which they may where the two spans only touch. It takes the lowest from 2 that its label doesn't
  have in that file.
- A `<|/>` that has to gain its label spells it as rendering does.
- An escape or a `<|no newline>` that's no longer needed stays, as does the emptied line above it.
