// Files, the names that a job has for them, and how a name is resolved to a file.

pub type File = plain(Text) | temporary(Text) | generation(group: Text, number: Int)

pub File is Shown {
  fn text(self) -> Text {
    match self {
      :plain(name) => name
      :temporary(name) => "&{name}"
      :generation(group, number) => "{group}#{number}"
    }
  }
}

// Orders files by name, and a group's generations by number.
pub fn File.sort_key(self) -> (Str, Int) {
  match self {
    :plain(name) => (name, 0)
    :temporary(name) => (name, -1)
    :generation(group, number) => (group, number)
  }
}

// A relative name's offset is 0 for the current generation, -1 for the previous one and +1 for
// the next.
pub type Name = exact(File) | relative(group: Text, offset: Int) | all(group: Text)

pub Name is Shown {
  fn text(self) -> Text {
    match self {
      :exact(file) => "{file}"
      :relative(group, offset) if offset > 0 => "{group}(+{offset})"
      :relative(group, offset) => "{group}({offset})"
      :all(group) => "{group}(all)"
    }
  }
}

// The generations that existed at one moment, which fixes what each relative name means.
pub type Generations { numbers: Map<Text, List<Int>> }

pub fn Generations.among(files: [File]) -> Generations {
  claim every group: Text { result.of(group).is_sorted() }
  claim every group: Text, number: Int {
    result.of(group).has(number) == files.has(:generation(group, number))
  }

  var numbers = Map<Text, List<Int>>()
  for file in files {
    if file is :generation(group, number) { numbers.get_or_insert(group, []).push(number) }
  }

  for _, edit list in numbers { list.sort() }
  Generations { numbers }
}

// Returns a group's generation numbers, oldest first.
pub fn Generations.of(self, group: Str) -> [Int] { @numbers.get(group) else [] }

// Returns how many of a group's generations are newer than this one.
pub fn Generations.newer_than(self, group: Str, number: Int) -> Int {
  numbers = @of(group)
  numbers.size - numbers.partition_point(other => other <= number)
}

// Returns the files that a name means, which needn't exist. The list is empty if the name asks
// for an earlier generation than the group has.
pub fn Generations.resolve(self, name: Name) -> List<File> {
  match name {
    :exact(file) => [file]
    :all(group) => @of(group).map(number => File.generation(group, number))
    :relative(group, offset) => {
      number = number_at(@of(group), offset) else return []
      [:generation(group, number)]
    }
  }
}

// Counts back through the generations that exist, so a gap in their numbers is passed over.
fn number_at(oldest_first: [Int], offset: Int) -> Int? {
  if offset > 0 { return (oldest_first.last() else 0) + offset }
  try oldest_first.get(oldest_first.size - 1 + offset)
}

// The current generation is the newest one that exists, and a next one is newer than any that do.
pub proof fn current_is_newest(files: [File], group: Text, offset: Int) {
  require offset >= 0
  claim every meant in Generations.among(files).resolve(:relative(group, offset)) {
    meant is :generation(_, number) and files.has(meant) == (offset == 0) and every file in files {
      if file is :generation(name, other) and name == group { other <= number }
    }
  }

  numbers = Generations.among(files).of(group)
  prove every file in files {
    if file is :generation(name, other) and name == group {
      numbers.has(other) and other <= numbers[numbers.size - 1]
    }
  }
}
