// The kind of comment that a caret line is, which differs from one language to the next.

import ./columns { TabWidth }
import ./marks

// Only these can indent a caret line, or line up its carets.
pub const blanks = ascii_set(" \t")

// A sign that held one of these could be taken for a part of a caret line or of a mark.
pub type CommentSign = Text
  where it.bytes.all(c => c > ' ' and c != '^') and not it.contains(marks.sign)

// How caret lines are written. Parse a fixture with the same notation that rendered it.
pub data Notation {
  comment: CommentSign = "//",
  // The sign that ends a comment, such as `*/`. It's empty if there's none.
  closing: CommentSign = "",
  tab_width: TabWidth = 4,
}
