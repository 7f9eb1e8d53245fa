# Notes

## Open questions about the spec
- **What do the marks look like?** SPEC.md names the kinds but not their spelling. Every mark here
  begins with `<|`, so that one escape covers them all.
- **Which columns do carets count, if the line above has inline marks?** The clean line's, since
  otherwise adding a cursor would move a caret's span. The carets then look shifted in the fixture,
  so the renderer never puts both kinds on one line.
- **What are "the same spans"?** A file's spans are kept sorted, with any duplicates. So the order
  in which a program reports them doesn't matter, but how often it reports one does.

## Rules that must always hold
1. Every position that I get is in the clean text, and never splits a character.
2. Adding a mark never changes the clean text, and never moves another mark.
3. Stacked caret lines all point to the nearest content line above them, in their own file.
4. If I render any valid spans and parse the result, I get the same text and spans, including empty
   ones.
5. A mistyped mark is refused, with its line and column. It never passes for text.
6. My test never passes by accident: a comparison fails on any difference, and looking up a label
   that's missing or ambiguous fails too.
