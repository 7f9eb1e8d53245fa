import ../core/files { Span }
import ./draft { Draft }
import ./lines { Line }

// Adds spans to one line that has no escapes.
fn woven(source: Str, added: [(Int, Int, Str)]) -> Text {
  var found = Draft.new()
  found.add_content(Line { start: 0, body: source, ending: "" })
  var spans = List<InlineSpan>(), text = found.finish("").text
  for index, span in found.spans {
    spans.push(InlineSpan.read_old(source, span, found.origins[index]) else panic("it is inline"))
  }

  for (start, end, label) in added { spans.push(InlineSpan.new(Span { start, end, label })) }

  for mark in reverse weave(spans) { text.insert(mark.offset, mark.spelling) }
  text
}

test "new marks are spelled and ordered as in rendering, and old ones keep their spelling" {
  expect woven(`<|"d"#07>a<|/d#7><|""|>b`, [(1, 2, "r"), (1, 1, "r"), (0, 1, "r"), (0, 1, "c")])
    == `<|c><|"d"#07><|r>a<|/><|/d#7><|/c><|""|><|r|><|r>b<|/>`
  expect woven("a<|>b", [(0, 2, "two words")]) == `<|"two words">a<|>b<|/>`
  expect woven("<|r>a<|/>", [(0, 1, "r")]) == "<|r><|r>a<|/><|/>"
}

test "a new range doesn't cross old marks that are out of order" {
  expect woven("<|d><|>a<|/>b", [(0, 2, "r")]) == "<|r><|d><|>a<|/>b<|/r>"
  expect woven("a<|r>b<|><|/>", [(0, 2, "r")]) == "<|r>a<|r>b<|><|/><|/r>"
  expect woven("<|z><|a>x<|/><|/>", [(0, 1, "m")]) == "<|m><|z><|a>x<|/><|/><|/m>"
  expect woven("a<|d><|/>b", [(0, 1, "r"), (1, 2, "r")]) == "<|r>a<|/><|d><|/><|r>b<|/>"
}

test "an old <|/> gains its tag only if it would close a new range" {
  expect woven("<|d#5>ab<|/>c", [(1, 3, "r")]) == "<|d#5>a<|r>b<|/d#5>c<|/r>"
  expect woven("a<|d>bc<|/>", [(0, 2, "r")]) == "<|r>a<|d>b<|/r>c<|/>"
  expect woven("<|d>abc<|/>", [(1, 2, "r")]) == "<|d>a<|r>b<|/>c<|/>"
}

test "a new range takes the number, whichever begins first" {
  expect woven("<|r>ab<|/r>c", [(1, 3, "r")]) == "<|r>a<|r#2>b<|/r>c<|/r#2>"
  expect woven("a<|r>bc<|/r>", [(0, 2, "r")]) == "<|r#2>a<|r>b<|/r#2>c<|/r>"
  expect woven("<|r#2>ab<|/r#2>c", [(1, 3, "r")]) == "<|r#2>a<|r>b<|/r#2>c<|/r>"
  expect woven("<|r>ab<|/r>c<|r#2>d<|/>", [(1, 3, "r")]) == "<|r>a<|r#3>b<|/r>c<|/r#3><|r#2>d<|/>"
}
