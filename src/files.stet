// Files, the names that a job has for them, and how a name is resolved to a file.

pub type File = plain(Text) | temporary(Text) | generation(group: Text, number: Int)

pub File is Shown {
  fn text(self) -> Text {
    match self {
      :plain(name) => name
      :temporary(name) => "&{name}"
      :generation(group, number) => "{group}#{number}"
    }
  }
}

// Orders files by name, and a group's generations by number.
pub fn File.sort_key(self) -> (Str, Int) {
  match self {
    :plain(name) => (name, 0)
    :temporary(name) => (name, -1)
    :generation(group, number) => (group, number)
  }
}

// A relative name's offset is 0 for the current generation, -1 for the previous one and +1 for
// the next.
pub type Name = exact(File) | relative(group: Text, offset: Int) | all(group: Text)

pub Name is Shown {
  fn text(self) -> Text {
    match self {
      :exact(file) => "{file}"
      :relative(group, offset) if offset > 0 => "{group}(+{offset})"
      :relative(group, offset) => "{group}({offset})"
      :all(group) => "{group}(all)"
    }
  }
}

// Returns `(all)` of the group for any name of a generation, and any other name as it is.
pub fn Name.file_or_group(self) -> Name {
  match self {
    :relative(group, _) | :exact(:generation(group, _)) => :all(group)
    :exact(_) | :all(_) => self
  }
}

// The generations that existed at one moment, which fixes what each relative name means.
pub type Generations { numbers: Map<Text, List<Int>> }

pub spec fn count_newer(files: [File], group: Str, number: Int) -> Int {
  files.count(file => file is :generation(name, other) and name == group and other > number)
}

pub fn Generations.among(files: [File]) -> Generations {
  claim every group: Text { result.of(group).is_sorted() }
  claim every group: Text, number: Int {
    result.of(group).has(number) == files.has(:generation(group, number))
  }

  claim every group: Text, number: Int {
    result.of(group).count(other => other > number) == count_newer(files, group, number)
  }

  claim every group: Text, number: Int {
    result.of(group).count_of(number) == files.count_of(:generation(group, number))
  }

  var numbers = Map<Text, List<Int>>()
  for at, file in files {
    invariant every group: Text, number: Int {
      (numbers.get(group) else []).count_of(number)
        == files[..at].count_of(:generation(group, number))
    }

    invariant every group: Text, number: Int {
      (numbers.get(group) else []).count(other => other > number)
        == count_newer(files[..at], group, number)
    }

    if file is :generation(group, number) { numbers.get_or_insert(group, []).push(number) }
  }

  for _, edit list in numbers { list.sort() }
  Generations { numbers }
}

// Returns a group's generation numbers, oldest first.
pub fn Generations.of(self, group: Str) -> [Int] { @numbers.get(group) else [] }

// Returns how many of a group's generations are newer than this one.
pub fn Generations.newer_than(self, group: Str, number: Int) -> Int {
  claim if @of(group).is_sorted() { result == @of(group).count(other => other > number) }

  numbers = @of(group)
  numbers.size - numbers.partition_point(other => other <= number)
}

// Returns the files that a name means, which needn't exist. The list is empty if the name asks
// for an earlier generation than the group has.
pub fn Generations.resolve(self, name: Name) -> List<File> {
  claim match name {
    :exact(file) => result == [file]
    :relative(group, _) => result is [] or (result is [:generation(meant, _)] and meant == group)
    :all(group) => result.size == @of(group).size
      and every at, file in result { file == :generation(group, @of(group)[at]) }
  }

  match name {
    :exact(file) => [file]
    :all(group) => @of(group).map(number => File.generation(group, number))
    :relative(group, offset) => {
      number = number_at(@of(group), offset) else return []
      [:generation(group, number)]
    }
  }
}

// Counts back through the generations that exist, so a gap in their numbers is passed over.
fn number_at(oldest_first: [Int], offset: Int) -> Int? {
  if offset > 0 { return (oldest_first.last() else 0) + offset }
  try oldest_first.get(oldest_first.size - 1 + offset)
}

// For each relative name that a run overrides, the name that's used in its place.
pub type Overrides = Map<Name, Name>

// What the job's names mean throughout one run.
pub data Meanings { generations: Generations, overrides: Overrides = Map() }

// The name that's used in another's place keeps its usual meaning, so overrides never chain.
pub fn Meanings.resolve(self, name: Name) -> List<File> {
  claim match @overrides.get(name) {
    some(substitute) => result == @generations.resolve(substitute)
    none => result == @generations.resolve(name)
  }

  @generations.resolve(@overrides.get(name) else name)
}

// The current generation is the newest one that exists, and a next one is newer than any that do.
pub proof fn current_is_newest(files: [File], group: Text, offset: Int) {
  require offset >= 0
  claim every meant in Generations.among(files).resolve(:relative(group, offset)) {
    meant is :generation(_, number) and files.has(meant) == (offset == 0) and every file in files {
      if file is :generation(name, other) and name == group { other <= number }
    }
  }

  numbers = Generations.among(files).of(group)
  prove every file in files {
    if file is :generation(name, other) and name == group {
      numbers.has(other) and other <= numbers[numbers.size - 1]
    }
  }
}

// Offset 0, -1 and so on means the generation that has just that many newer ones, if there is one.
pub proof fn previous_counts_back(files: [File], group: Text, offset: Int, number: Int) {
  require offset <= 0, every file: File { files.count_of(file) <= 1 }
  claim Generations.among(files).resolve(:relative(group, offset)).has(:generation(group, number))
    == (files.has(:generation(group, number)) and count_newer(files, group, number) == -offset)

  numbers = Generations.among(files).of(group)
  prove numbers.count(other => other > number) == count_newer(files, group, number)
  prove every each: Int { numbers.count_of(each) <= 1 }
  if numbers.find(number) is some(found) { later_are_newer(numbers, found) }

  at = numbers.size - 1 + offset
  prove Generations.among(files).resolve(:relative(group, offset)).has(:generation(group, number))
    == (at >= 0 and numbers[at] == number)
  if at >= 0 and numbers[at] == number { later_are_newer(numbers, at) }
}

// Offset +1, +2 and so on means one file, numbered on from the newest, or from 0 in an empty group.
pub proof fn next_counts_on(files: [File], group: Text, offset: Int, newest: Int) {
  require offset > 0
  require if files.has(:generation(group, newest)) {
    count_newer(files, group, newest) == 0
  } else {
    newest == 0 and every number: Int { not files.has(:generation(group, number)) }
  }

  claim Generations.among(files).resolve(:relative(group, offset)) is [:generation(_, number)]
    and number == newest + offset
}

proof fn later_are_newer(numbers: [Int], at: Int) {
  require numbers.is_sorted(), 0 <= at < numbers.size, numbers.count_of(numbers[at]) <= 1
  claim numbers.count(other => other > numbers[at]) == numbers.size - 1 - at

  prove numbers == numbers[..at + 1] + numbers[at + 1..]
  prove numbers[..at + 1].count_of(numbers[at]) >= 1
  prove numbers[..at + 1].count(other => other > numbers[at]) == 0
}
