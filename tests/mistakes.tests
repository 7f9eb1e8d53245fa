// Checks that nothing mistyped passes for text, and that each refusal is in the right place.

import marked { Notation, ParseError, Problem }
import random
import ./author { Length, typed }
import ./helpers { found, inserted, sequences }
import ./reader

fn expect_plain_reading(source: Str, notation: Notation = Notation {}) {
  meant = reader.read(source, notation) catch refusal {
    (line, column) = (refusal.line, refusal.column)
    expect marked.parse(source, notation) fails ParseError { line, column, .. }
    return
  }

  expect found(source, notation) == meant
}

test "the plain reader agrees with the plain author" (seed: u64, length: Length) {
  author = typed(seed, length)
  expect reader.read(author.source, author.notation) == author.files
}

// Each is a mistake whatever follows it.
const mistyped: List<(Text, Problem)> = [
  ("<| a>", :malformed_mark),
  ("<|a b>", :malformed_mark),
  ("<|a| ", :malformed_mark),
  ("<|a#>", :malformed_mark),
  ("<|a#2|>", :malformed_mark),
  ("<|a#18446744073709551616>", :malformed_mark),
  ("<|/|>", :malformed_mark),
  ("<|/a|>", :malformed_mark),
  (`<|"a"b>`, :malformed_mark),
  (`<|"\q">`, :unknown_escape),
  ("<|/typo>", :unopened_range),
]

test "a mistyped mark is refused wherever it's added" (seed: u64, length: Length, pick: u8) {
  author = typed(seed, length)
  (mark, problem) = mistyped[Int(pick) % mistyped.size]
  for gap in author.gaps {
    lines = author.source[..gap.at].split_text("\n")
    (line, column) = (lines.size, lines[lines.size - 1].char_count() + 1)
    source = inserted(author.source, gap.at, mark)
    expect marked.parse(source, author.notation) fails ParseError { problem, line, column }
  }
}

const fragments: List<Text> =
  "<|,>,|,/,a,é,#2,\",\\,^,//, ,\t,\u{a0},\u{200b},\r,\n,<|>,<|a>,<|/>,<|file ,<|no newline>".split(
    ','
  ).map(fragment => copy fragment)

test "any jumble of marks is refused at a real line, or can be written back" (picks: List<u8>) {
  source = picks.map(pick => fragments[Int(pick) % fragments.size]).join("")
  expect_plain_reading(source)
  fixture = marked.parse(source) catch error {
    expect source.split('\n').get(error.line - 1) is some(line)
      and error.column <= line.char_count() + 1
    return
  }

  expect marked.parse(marked.render(fixture, style: :carets)) == fixture
}

test "every three fragments are read as the plain reader reads them" {
  set_time_limit(120s)
  lead = each("", "<|", "abcdef\n", "abcdef\n//^", "<|file a>\n<|a>")
  for first in fragments {
    for second in fragments {
      for third in fragments { expect_plain_reading("{lead}{first}{second}{third}") }
    }
  }
}

test "every three fragments after a caret are read alike, when one is the closing sign" {
  set_time_limit(120s)
  notation = Notation { closing: each("//", ">", `"`, `\`, "é", "\u{a0}") }
  for first in fragments {
    for second in fragments {
      for third in fragments {
        expect_plain_reading("abcdef\n//^{first}{second}{third}", notation)
      }
    }
  }
}

test "every four pieces before a caret are read as the plain reader reads them" {
  set_time_limit(120s)
  comment = each("//", "/*", "", "~", "é\u{200b}", "|<")
  pieces: List<Text> = [
    comment,
    "/",
    "*",
    "~",
    "é",
    "a",
    " ",
    "\t",
    "\u{a0}",
    "\u{200b}",
    "<|>",
    "<|",
  ]
  for lead in sequences(pieces, 4) {
    expect_plain_reading("let total = 1\n{lead}^ x", Notation { comment })
  }
}

test "a fixture with a slip in it is read as the plain reader reads it" (
  seed: u64,
  length: Length,
) {
  author = typed(seed, length)
  chars = author.source.char_list().map(c => "{c}")
  var rng = random.new(seed)
  for _ in 0..20 {
    // A slip takes out up to two characters, and may put a fragment in their place.
    from = rng.below(chars.size + 1)
    to = min(from + rng.below(3), chars.size)
    added = if rng.below(3) == 0 { "" } else { fragments[rng.below(fragments.size)] }
    source = chars[..from].join("") + added + chars[to..].join("")
    expect_plain_reading(source, author.notation)
  }
}
