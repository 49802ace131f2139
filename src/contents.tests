fn input(name: Str) -> Input { :initial(:plain(name)) }

test "adding contents counts each input separately" {
  var held = Contents.only(input("A"))
  held.add(Contents.only(input("B")))
  held.add(Contents.only(input("A")))
  expect held.copies_of(input("A")) == Copies.of(2)
  expect held.copies_of(input("B")) == Copies.of(1)
  expect held.copies_of(input("C")) == Copies.of(0)
}

test "a crash makes every copy partial, and adding a whole copy doesn't mend that" {
  var held = Contents.only(input("A")).cut_short()
  held.add(Contents.only(input("A")))
  expect held.copies_of(input("A")) == Copies.of(1, 1)
  expect held.cut_short().copies_of(input("A")) == Copies.of(0, 2)
}

test "counts stay exact past 64 bits" {
  var held = Contents.only(input("A"))
  for _ in 0..70 { held.add(held) }
  expect "{held.copies_of(input("A")).whole}" == "1180591620717411303424"
}

test "inputs are listed by when they arrived, then by name and generation" {
  inputs: List<Input> = [
    :made_by("a"),
    :arrived(:plain("A"), 2),
    :initial(:generation("G", 10)),
    :initial(:generation("G", 9)),
  ]

  expect in_order(inputs).map(each => "{each}")
    == ["G#9", "G#10", "A (arrived before run 2)", "the data from step a"]
}

test "counts in words" {
  counts = [Copies.of(0), Copies.of(1), Copies.of(0, 2), Copies.of(3, 1)]
  expect counts.map(each => "{each}")
    == ["not at all", "once", "twice in part", "3 times in full and once in part"]
}
