fn meaning(numbers: [Int], name: Name) -> Text {
  files = numbers.map(number => File.generation("G", number))
  others: List<File> = [:plain("P"), :generation("OTHER", 99)]
  Generations.among(files + others).resolve(name).map(file => "{file}").join(" ")
}

test "relative names count from the newest generation, over gaps and in any order" {
  expect meaning([10, 2, 7], :relative("G", 0)) == "G#10"
  expect meaning([10, 2, 7], :relative("G", -1)) == "G#7"
  expect meaning([10, 2, 7], :relative("G", -2)) == "G#2"
  expect meaning([10, 2, 7], :relative("G", -3)) == ""
  expect meaning([10, 2, 7], :relative("G", 1)) == "G#11"
  expect meaning([10, 2, 7], :relative("G", 2)) == "G#12"
  expect meaning([10, 2, 7], :all("G")) == "G#2 G#7 G#10"
}

test "an empty group has no current generation, and its next is number 1" {
  expect meaning([], :relative("G", 0)) == ""
  expect meaning([], :all("G")) == ""
  expect meaning([], :relative("G", 1)) == "G#1"
}

test "an exact name means its file, whether or not that exists" {
  expect meaning([1], :exact(:generation("G", 5))) == "G#5"
  expect meaning([1], :exact(:temporary("work"))) == "&work"
}

test "names print as they are written" {
  names: List<Name> = [:relative("G", 1), :relative("G", 0), :relative("G", -1), :all("G")]
  expect names.map(name => "{name}").join(" ") == "G(+1) G(0) G(-1) G(all)"
}

test "overrides don't chain, and leave other names alone" {
  (previous, current, next) = (Name.relative("G", -1), Name.relative("G", 0), Name.relative("G", 1))
  generations = Generations.among([:generation("G", 7), :generation("G", 8)])
  meanings = Meanings {
    generations,
    overrides: Map.of_pairs([(next, current), (current, previous)]),
  }

  expect meanings.resolve(next) == [:generation("G", 8)]
  expect meanings.resolve(current) == [:generation("G", 7)]

  other: Name = each(previous, :all("G"), :exact(:generation("G", 8)), :relative("H", 1))
  expect meanings.resolve(other) == generations.resolve(other)
}
