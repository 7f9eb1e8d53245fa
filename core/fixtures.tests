test "a fixture needs files, and they need different names" {
  (a, b) = (File.new("1", [], "a"), File.new("2", [], "b"))
  expect Fixture.new([b, a]).files == [b, a]
  expect Fixture.new([a]) == Fixture.of(a)
  expect Fixture.new([]) fails :no_files
  expect Fixture.new([a, b, a]) fails :duplicate_name("a")
}

expect "{InvalidFiles.no_files}" == "a fixture needs at least one file"
expect "{InvalidFiles.duplicate_name("a")}" == `two files are named "a"`
