import marked { File, Notation, Span, Style, TabWidth }
import random

test "a fixture in the renderer's own spelling is written back as it was" {
  source = each(
    "",
    "a\r\nb\n",
    "a<|>b\n<|end|>",
    "<|a>1<|/><|><|b>2<|/>",
    "<|a>1<|>2<|/>",
    "<|outer><|inner>1<|/>2<|/outer>",
    "<|a>1<|b>2<|/a>3<|/b>",
    "<|a>1<|a>2<|/>3<|/a>",
    "<|a>1<|a#2>2<|/a>3<|/a#2>",
    "<|a>1\n2\n<|/>",
    "a\r<|>\n",
    `<|"">1<|/><|"two words"|>2<|"/"|>3<|"^"|>4<|"\"\\\n\r\t"|>`,
    "<||> <|||<<|>|\n<||file a>\n",
    "  // <|^^ text\n//<|><|^\n",
    "<|a^>// <|/><|^<|>^\n",
    "<|file /a.rs>\n1\n<|file \"b c\">\n<|file \"\">\n2",
    "<|file a>\n1\n<|no newline>\n<|file b>\n<|>\n<|no newline>\n<|file c>\n",
    "<|file a>\n1\r\r\n<|no newline>\n<|file b>\n",
    "<|file a>\n1\r<|>\r\n<|no newline>\n<|file b>\n",
  )

  expect marked.render(marked.parse(source)) == source
}

test "a program's own spans are written into the clean text" {
  file = marked.parse_file("<|old>one<|/> two")
  found = file.with_spans([Span { start: 7, end: 7 }, Span { start: 0, end: 7, label: "new" }])
  expect marked.render_file(found) == "<|new>one two<|/><|>"
}

fn with_carets(source: Str, notation: Notation = Notation {}) -> Text {
  marked.render(marked.parse(source, notation), notation, :carets)
}

test "the caret style stacks a line for each span, in order" {
  expect with_carets("let <|a>x <|b>=<|/a> 1<|/b>\nend\n")
    == "let x = 1\n//  ^^^ a\n//    ^^^ b\nend\n"
}

test "a fixture in the caret style is written back as it was" {
  source = each(
    "abc\n//^",
    "abc\r\n//^ two words\r\n",
    "abc\r\r\n//^",
    "    run(x)\n    //  ^ indented\n",
    "    run(x)\n//  ^^^ no room\n//      ^\n",
    "\trun(x)\n\t//  ^\n",
    "日本語\n//^^ wide\n",
    "abcdef\n//^ \" a\"\n// ^ \"^\"\n//  ^ \"a\\nb\"\n//   ^ \"\\\"\"\n",
    "abc\n//^ \"a <| b\"\n",
    "abc\n//^ \"a\u{a0}^\"\n//^ a\u{a0}b\n",
    "<|file a>\nabc\n//^\n<|no newline>\n<|file b>\n",
  )

  expect with_carets(source) == source
}

expect with_carets("<|x>ab<|/>\n", Notation { comment: "" }) == "ab\n^^ x\n"
expect with_carets("a<|x>b<|/>\n", Notation { comment: "#" }) == "ab\n#^ x\n"

test "a line keeps inline marks if carets can't show all of its spans, or would look shifted" {
  source = each(
    "<|x>a<|/>bc\n",
    "abc<|>\n",
    "<|>ab<|x>c<|/>\n",
    "ab<|x>c\n<|/>",
    "ab<|x>c\nd<|/>ef<|y>g<|/>\n",
    "ab<|x>e<|/>\u{301}\n",
    "ab<|x>\u{200b}c<|/>\n",
    "<|| <|x>a<|/>\n",
    "// <|^ <|x>a<|/>\n",
    "//\u{3000}<|^ <|x>a<|/>\n",
  )

  expect with_carets(source) == source
}

test "a line inside a longer range can still have carets" {
  expect with_carets("<|x>1\nab<|y>c<|/>\n2<|/x>") == "<|x>1\nabc\n//^ y\n2<|/>"
}

test "a tab width too large to draw is refused, and the largest is drawn" {
  expect TabWidth.of(25_271_922_689) is none
  expect with_carets("<|x>\t<|/>", Notation { comment: "", tab_width: 256 })
    == "\t\n{"^".repeat(256)} x"
}

test "a search's matches in a minified file don't take megabytes to show" {
  matches = List.filled_by(2_000, index => Span { start: 9 * index + 2, end: 9 * index + 3 })
  file = File.new("x=f(a,b);".repeat(matches.size), matches)
  size = marked.render_file(file, style: :carets).size
  expect size < 1_000_000
}

test "a span adds at most 1 KB, however long its line is" (seed: u64, tab_width: TabWidth) {
  var rng = random.new(seed), text = ""
  for _ in 0..=rng.below(3) {
    text.add(["x", " ", "\t"][rng.below(3)].repeat(1 << rng.below(14)))
    if rng.below(4) == 0 { text.add("\n") }
  }

  spans = List.filled_by(rng.below(8), _ => {
    start = rng.below(text.size)
    Span { start, end: min(start + (1 << rng.below(14)), text.size), label: "match" }
  })

  for style in Style.all {
    size = marked.render_file(File.new(text, spans), Notation { tab_width }, style).size
    expect size <= text.size + 1_024 * spans.size
  }
}

test "carets are drawn in the first 1,000 columns, and read in any" {
  (text, gap) = ("x".repeat(999), " ".repeat(997))
  expect with_carets("{text}<|a>y<|/>z") == "{text}yz\n//{gap}^ a"
  expect with_carets("{text}yz\n//{gap}^^ a") == "{text}<|a>yz<|/>"
}
