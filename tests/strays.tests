// A stray is a `~` or a character of the comment sign, between that sign and a line's first caret.
// If such a line were text, a comparison would pass without the span that its author expects.

import marked { File, Notation, ParseError, Problem, Span, Style }
import random
import ./author { Length, typed }
import ./helpers { inserted, parsed }

const above = "let total = 1\n"

test "a line with a stray is refused, by parsing and by a comparison" {
  (line, notation, column) = each(
    ("/// ^^^ x", Notation {}, 3),
    ("//  ~~^~ x", Notation {}, 5),
    ("  //~^ ERROR x", Notation {}, 5),
    ("///<|> ^ x", Notation {}, 4),
    ("///\u{a0}^ x", Notation {}, 4),
    ("##  ^^^ x", Notation { comment: "#" }, 2),
    ("/** ^^^^ x */", Notation { comment: "/*", closing: "*/" }, 3),
    ("/** ^^^^ x", Notation { comment: "/*", closing: "*/" }, 3),
    (" ~^ x", Notation { comment: "" }, 2),
    ("日 日 ^ x", Notation { comment: "日" }, 3),
    ("#\u{200b} ~^ x", Notation { comment: "#\u{200b}" }, 4),
  )

  source = "{above}{line}\n"
  expect marked.parse(source, notation) fails ParseError { line: 2, column, .. }
  expect marked.compare_file(source, File.new(source, []), _ => true, notation) fails ParseError {
    line: 2,
    column,
    ..,
  }
}

test "a mark is reported first, then an unseen character, and then a stray" {
  (line, problem, column) = each(
    ("//~\u{200b}<|>^", Problem.mark_on_caret_line, 5),
    ("<|>/// ^", :mark_on_caret_line, 1),
    ("//~\u{200b}^", :unseen_before_carets, 4),
    ("\u{a0}/// ^", :unseen_before_carets, 1),
    ("/// ^", :stray_before_carets, 3),
    ("//\t~^<|>", :stray_before_carets, 4),
  )

  expect marked.parse(line) fails ParseError { problem, line: 1, column }
  expect problem.message.ends_with("text, write <|^ for ^")
}

test "a comment is text if it has no caret, or anything else before it" {
  text = above + each("/// a ^ b", "//  ~~~~ x", "// --^ x", "~// ^ x", "/ / ^ x")
  expect parsed(text) == (text, "")
  expect marked.render_file(File.new(text, [])) == text
}

// The second character is no stray, though each of its bytes is in the sign.
expect parsed("{above}日旗 ^", Notation { comment: "日" }) == ("{above}日旗 ^", "")

test "rendering escapes text that has a stray, and an update keeps the escape" {
  (text, source) = ("let total\n/// ^^^ x\n", "let total\n/// <|^^^ x\n")
  style = each(Style.all)
  expect marked.render_file(File.new(text, []), style: style) == source
  expect parsed(source) == (text, "")

  file = File.new(text, [Span { start: 18, end: 19, label: "r" }])
  expected = "let total\n/// <|^^^ <|r>x<|/>\n"
  expect marked.render_file(file, style: style) == expected
  expect marked.update_file(source, file, _ => true, style: style) == expected
}

test "a dash is a stray in an HTML comment" {
  html = Notation { comment: "<!--", closing: "-->" }
  text = "<img src=\"a\">\n<!-- --^ x -->\n"
  expect marked.parse(text, html) fails ParseError {
    problem: :stray_before_carets,
    line: 2,
    column: 6,
  }

  expect marked.render_file(File.new(text, []), html, :carets)
    == "<img src=\"a\">\n<!-- --<|^ x -->\n"
}

// This doesn't rest on the plain reader, which could share a wrong idea of a caret line.
test "any caret line that gains strays is refused, unless it's escaped" (
  seed: u64,
  length: Length,
) {
  author = typed(seed, length)
  var rng = random.new(seed)
  notation = author.notation
  strays = "~{notation.comment}".char_list()
  for (start, _) in author.caret_lines {
    after_sign = author.source.skip(start, ascii_set(" \t")) + notation.comment.size
    line = author.source[..start].count("\n") + 1
    var source = author.source, first = author.source.size
    for _ in 0..3 {
      at = after_sign + rng.below(source[after_sign..].find_or_end('^') + 1)
      source = inserted(source, at, "{strays[rng.below(strays.size)]}")
      first = min(first, at)
      column = first - start + 1
      expect marked.parse(source, notation) fails ParseError { line, column, .. }

      lead = source[start..].cut('^').0
      expect marked.render_file(File.new("{lead}^ x", []), notation) == "{lead}<|^ x"
    }
  }
}
