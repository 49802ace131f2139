fn mistake_in(text: Str) -> Text {
  _ = parse(text) catch mistake { return "{mistake.line}: {mistake.message}" }
  "no mistake"
}

test "a job with every kind of declaration and clause" {
  parsed = parse("""
    file RATES
    step first
    step second
      when first.rc <= 4 and maxrc != 2 or first.rc = 8
      unless maxrc > 8
      even after crash
      consult RATES
      read G(0) then delete
      create G(+1) on crash keep
      append &log then delete on crash delete
      send BANK
    group G keep 3 has 7 5
    """)

  expect parsed.existing == [:plain("RATES"), :generation("G", 7), :generation("G", 5)]
  expect parsed.group_limits == Map.of_pairs([("G", 3)])
  expect parsed.steps[0] == Step { name: "first" }
  second = parsed.steps[1]
  expect second.conditions.map(each => "{each}")
    == ["when first.rc <= 4 and maxrc != 2 or first.rc = 8", "unless maxrc > 8"]
  expect second.crash_policy == :even_after_crash
  expect second.sends_to == ["BANK"]
  expect second.file_uses.map(
    use => "{use.access.name} {use.name} {use.on_return.name} {use.on_crash.name}"
  )
    == [
      "consult RATES keep keep",
      "read G(0) delete keep",
      "create G(+1) keep keep",
      "append &log delete delete",
    ]
}

test "mistakes in declarations" {
  expect mistake_in("") == "1: the job has no steps"
  expect mistake_in("file A\ngroup A keep 1") == "2: A is declared twice"
  expect mistake_in("group A keep 1 has 1 2") == "1: A has more generations than it keeps"
  expect mistake_in("group A keep 2 has 1 1") == "1: a generation is listed twice"
  expect mistake_in("group A keep 0").starts_with("1: expected a count of generations from 1")
  expect mistake_in(each("group A", "group A keep 1 has", "file")).starts_with("1: expected `")
  expect mistake_in("step a\nfile A\nread A").starts_with("3: expected `group`")
}

test "mistakes in steps" {
  expect mistake_in("step a\nstep a") == "2: there is already a step a"
  expect mistake_in("step a.b").starts_with("1: `a.b` isn't a name")
  expect mistake_in("step a\nread") == "2: expected a file after `read`"
  expect mistake_in("step a\nread A then drop")
    == "2: expected `keep` or `delete`, but found `drop`"
  expect mistake_in("step a\nread A B").starts_with("2: expected `then FATE`")
  expect mistake_in("step a\nprint A").starts_with("2: expected read, consult")
  expect mistake_in("group G keep 1\nstep a\nappend G(all)") == "3: a step can't write to G(all)"
  expect mistake_in("step a\neven after crash\nonly after crash")
    == "3: the step already says what it does after a crash"
}

test "mistakes in conditions" {
  expect mistake_in("step a\nwhen a.rc = 0") == "2: no earlier step is named `a`"
  expect mistake_in("step a\nwhen b.rc = 0\nstep b") == "2: no earlier step is named `b`"
  expect mistake_in("step a\nwhen a = 0") == "2: expected `STEP.rc` or `maxrc`, but found `a`"
  expect mistake_in("step a\nwhen maxrc == 0").starts_with("2: expected =, !=")
  condition = each("", "maxrc>0", "maxrc = 0 or", "and maxrc = 0")
  expect mistake_in("step a\nwhen {condition}").starts_with("2: expected a test such as")
}
