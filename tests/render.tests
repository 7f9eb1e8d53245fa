import marked { File, Fixture, Span }

test "a fixture in the renderer's own spelling is written back as it was" {
  source = each(
    "",
    "a\r\nb\n",
    "a<|>b\n<|end|>",
    "<|a>1<|/><|><|b>2<|/>",
    "<|a>1<|>2<|/>",
    "<|outer><|inner>1<|/>2<|/outer>",
    "<|a>1<|b>2<|/a>3<|/b>",
    "<|a>1<|a>2<|/>3<|/a>",
    "<|a>1<|a#2>2<|/a>3<|/a#2>",
    "<|a>1\n2\n<|/>",
    "a\r<|>\n",
    `<|"">1<|/><|"two words"|>2<|"/"|>3<|"^"|>4<|"\"\\\n\r\t"|>`,
    "<||> <|||<<|>|\n<||file a>\n",
    "  // <|^^ text\n//<|>^\n",
    "<|file /a.rs>\n1\n<|file \"b c\">\n<|file \"\">\n2",
    "<|file a>\n1\n<|no newline>\n<|file b>\n<|>\n<|no newline>\n<|file c>\n",
    "<|file a>\n1\r\r\n<|no newline>\n<|file b>\n",
  )

  expect marked.render(marked.parse(source)) == source
}

test "a program's own spans are written into the clean text" {
  file = marked.parse_file("<|old>one<|/> two")
  found = file.with_spans([Span { start: 7, end: 7 }, Span { start: 0, end: 7, label: "new" }])
  expect marked.render_file(found) == "<|new>one two<|/><|>"
}
