// Caret lines in a notation whose comments have a closing sign.

import marked { Mismatch, Notation, ParseError, Problem, Style }
import ./helpers { parsed }
import ./samples { linted, updated }

const css = Notation { comment: "/*", closing: "*/" }
const rule = "a \{ colr: red }\n"

test "a closing sign is read and written, and is only in the label if the notation has none" {
  source = "{rule}/*  ^^^^ unknown property */\n"
  expect parsed(source, css) == (rule, "4..8 unknown property")
  expect marked.render(marked.parse(source, css), css, :carets) == source
  expect parsed(source, Notation { comment: "/*" }) == (rule, "4..8 unknown property */")
}

test "blanks may stand on either side of the closing sign, and none are needed" {
  (written, label) = each((" x", "x"), (` "x"`, "x"), ("", ""), (" x*", "x*"), (` " "`, " "))
  source = "{rule}/*  ^^^^{written}{each("", " ", "\t ")}*/{each("", "  ", "\t")}\n"
  expect marked.parse_file(source, css) == linted(rule, [(4, 8, label)])
}

expect marked.render_file(linted(rule, [(4, 8, "")]), css, :carets) == "{rule}/*  ^^^^ */\n"

test "a comment that stays open or ends early is refused, ahead of any mistake in its label" {
  (line, problem, column) = each(
    ("/*  ^^^^ x", Problem.unclosed_comment, 11),
    ("/*  ^^^^ é \t", :unclosed_comment, 13),
    ("/*  ^^^^", :unclosed_comment, 9),
    (`/*  ^^^^ "x`, :unclosed_comment, 12),
    ("/*  ^[a-z]", :unclosed_comment, 11),
    ("/*  ^^^^ x *<|>/", :unclosed_comment, 17),
    ("/*  ^^^^ x */ b \{}", :text_after_comment, 15),
    ("/*  ^^^^ x */ */", :text_after_comment, 15),
    ("/*  ^^^^*/^", :text_after_comment, 11),
    ("/*  ^^^^ x */\u{a0}", :text_after_comment, 14),
    ("/*  ^^^^ x ^ */<|>", :text_after_comment, 16),
    (`/*  ^^^^ "*/" */`, :text_after_comment, 13),
  )

  ending = each("\n", "\r\n")
  source = "{rule.trim()}{ending}{line}{each(ending, "")}"
  expect marked.parse(source, css) fails ParseError { problem, line: 2, column }
}

test "a caret line's other mistakes are still refused" {
  (line, problem, column) = each(
    (`/*  ^^^^ "x */`, Problem.unclosed_quote, 10),
    ("/*  ^^^^ x ^*/", :carets_after_label, 10),
    ("/*  ^[a-z] */", :malformed_caret_line, 6),
    ("/*<|>  ^^^^ x", :mark_on_caret_line, 3),
  )

  expect marked.parse("{rule}{line}\n", css) fails ParseError { problem, line: 2, column }
}

test "other comments are text, whether or not they close on their line" {
  source = "/* a ^ b */\n/* <|^ a */\n/* open\n"
  expect parsed(source, css) == ("/* a ^ b */\n/* ^ a */\n/* open\n", "")
  expect marked.render(marked.parse(source, css), css, :carets) == source
}

test "a caret line may be drawn inside the text's own comment" {
  file = linted("/* a\n   teh b\n*/\n", [(8, 11, "typo")])
  expect marked.render_file(file, css, :carets) == "/* a\n   teh b\n/* ^^^ typo */\n*/\n"
}

test "an HTML comment is indented like its line" {
  file = linted("<p>\n  <img src=\"a.png\">\n</p>\n", [(11, 14, "bad")])
  expect marked.render_file(file, Notation { comment: "<!--", closing: "-->" }, :carets) == """
    <p>
      <img src="a.png">
      <!-- ^^^ bad -->
    </p>

    """
}

test "a comment may open and close with the same sign" {
  (source, notation) = ("abc\n\" ^ x \"\n", Notation { comment: `"`, closing: `"` })
  expect parsed(source, notation) == ("abc\n", "2..3 x")
  expect marked.render(marked.parse(source, notation), notation, :carets) == source
}

test "the closing sign comes before the line's ending, and inline marks have none" {
  (text, style, expected) = each(
    ("let a\r\n", Style.carets, "let a\r\n/*  ^ r */\r\n"),
    ("let a", :carets, "let a\n/*  ^ r */"),
    ("let a", :inline, "let <|r>a<|/>"),
  )

  file = linted(text, [(4, 5, "r")])
  expect marked.render_file(file, css, style) == expected
  expect marked.update_file(text, file, _ => true, css, style) == expected
}

test "a comment that's added under a CR LF source's last line follows a CR LF" {
  source = "a \{\r\n    colr: red }"
  expect marked.update_file(source, linted(source, [(9, 13, "typo")]), _ => true, css, :carets)
    == "{source}\r\n/*  ^^^^ typo */"
}

test "a line keeps inline marks if a label, its quotes or an escape would end the comment" {
  (closing, source) = each(
    ("*/", "ab<|x>c<|/><|a*/b>d<|/>"),
    ("*/", `ab<|" */">c<|/>`),
    (`"`, `ab<|" x">c<|/>`),
    (`\`, `ab<|"\t">c<|/>`),
  )

  notation = Notation { ..css, closing }
  expect marked.render(marked.parse(source, notation), notation, :carets) == source
}

const ocaml = Notation { comment: "(*", closing: "*)" }

test "a label that would open another comment is inline, with all of its line's new spans" {
  source = each(`let <|"a (* b">abc<|/>`, "le<|x>t<|/> <|(*>abc<|/>") + "\n"
  file = marked.parse_file(source, ocaml)
  expect marked.render_file(file, ocaml, :carets) == source
  expect marked.update_file("let abc\n", file, _ => true, ocaml, :carets) == source
}

test "an author's caret line that opens another comment is read, and an update keeps it" {
  source = "let abc\n(*  ^^^ a (* b *)\n"
  file = linted("let abc\n", [(4, 7, "a (* b")])
  expect marked.parse_file(source, ocaml) == file
  expect marked.update_file(source, file, _ => true, ocaml, :carets) == source

  with_more = linted("let abc\n", [(4, 7, "a (* b"), (4, 7, "x")])
  expect marked.update_file(source, with_more, _ => true, ocaml, :carets)
    == "{source}(*  ^^^ x *)\n"
}

test "a label that has the comment sign is drawn if either sign is empty" {
  (notation, label, line) = each(
    (Notation {}, "a // b", "//  ^^^ a // b"),
    (Notation { comment: "", closing: ";" }, "x", "    ^^^ x ;"),
  )

  expect marked.render_file(linted("let abc\n", [(4, 7, label)]), notation, :carets)
    == "let abc\n{line}\n"
}

const two_runs = "{rule}/*  ^^^^  ^^^ x  */\n"

test "an update keeps how an old comment was closed, and closes a new one" {
  both = linted(rule, [(4, 8, "x"), (10, 13, "x")])
  expect marked.compare_file(two_runs, both, _ => true, css, :carets) succeeds
  expect updated(two_runs, [], notation: css) == rule
  expect updated(two_runs, [(4, 8, "x"), (10, 13, "y")], notation: css)
    == "{rule}/*  ^^^^ x  */\n/*        ^^^ y */\n"

  unlabeled = "{rule}/*  ^^^^  ^^^*/\t\n"
  expect marked.update_file(unlabeled, linted(rule, [(4, 8, "")]), _ => true, css, :carets)
    == "{rule}/*  ^^^^*/\t\n"
}

test "an update marks a new label inline if it would end the comment" {
  expect updated(two_runs, [(4, 8, "*/"), (10, 13, "x")], notation: css)
    == "a \{ <|*/>colr<|/>: red }\n/*        ^^^ x  */\n"
}

test "both sides of a mismatch close their comments" {
  (expected, actual) = ("{rule}/*  ^^^^ x */\n", "{rule}/*  ^^^^ y */\n")
  (x, y) = (linted(rule, [(4, 8, "x")]), linted(rule, [(4, 8, "y")]))
  expect marked.check_file(x, y, css, :carets) fails Mismatch { expected, actual }
}
