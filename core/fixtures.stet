// Several named files that make up one test.

import ./files { File, LookupError, Span }

// The files are in the order that they were written.
pub type Fixture { pub readonly files: List<File> }
  claim not @files.is_empty() and has_distinct_names(@files)

Fixture is Equal

spec fn has_distinct_names(files: [File]) -> Bool {
  every i in 0..files.size {
    every j in 0..i { files[i].name != files[j].name }
  }
}

pub type InvalidFiles = no_files | duplicate_name(Text)

InvalidFiles is Shown {
  fn text(self) -> Text {
    match self {
      :no_files => "a fixture needs at least one file"
      :duplicate_name(name) => "two files are named \"{name}\""
    }
  }
}

pub fn Fixture.new(take files: List<File>) -> Fixture fails InvalidFiles {
  claim succeeds == (not (old files).is_empty() and has_distinct_names(old files))
  claim if succeeds { result.files == old files }

  if files.is_empty() { fail :no_files }
  var names = Set<Text>()
  for index, file in files {
    invariant every name: Text {
      names.has(name) == any i in 0..index { files[i].name == name }
    }

    if names.has(file.name) { fail :duplicate_name(file.name) }
    names.add(file.name)
  }

  Fixture { files }
}

pub fn Fixture.of(take file: File) -> Fixture { Fixture { files: [file] } }

pub fn Fixture.file(self, name: Str) -> read File fails LookupError {
  claim succeeds == @files.any(file => file.name == name)
  claim if succeeds { result.name == name and @files.has(result) }

  @files.first_where(file => file.name == name) else fail :no_file(name)
}

// Returns the file and the offset of the only cursor in any file that has this label.
pub fn Fixture.cursor(self, label: Str = "") -> (File, Int) fails LookupError {
  spec total = @files.sum(file => file.cursor_count(label))

  claim succeeds == (total == 1)
  claim if total == 0 { fails :no_cursor(_) }
  claim if total > 1 { fails :several_cursors(_) }
  claim if succeeds {
    @files.has(result.0) and result.0.spans.has(Span { start: result.1, end: result.1, label })
  }

  proof each_file_adds_a_cursor(@files, label)
  match @files.filter(file => file.spans.any(span => span.is_cursor(label))) {
    [only] => (only, only.cursor(label))
    [] => fail :no_cursor(label)
    else => fail :several_cursors(label)
  }
}

proof fn each_file_adds_a_cursor(files: [File], label: Str) {
  claim files.count(file => file.spans.any(span => span.is_cursor(label)))
    <= files.sum(file => file.cursor_count(label))
}
