fn mistake_in(text: Str) -> Text {
  _ = parse(text) catch mistake { return "{mistake.line}: {mistake.message}" }
  "no mistake"
}

test "a job with every kind of declaration and clause" {
  parsed = parse("""
    file RATES
    step first
    step second
      when first.rc <= 4 and maxrc != 2 or first.rc = 8
      unless maxrc > 8
      even after crash
      consult RATES
      read G(0) then delete
      create G(+1) on crash keep
      append &log then delete on crash delete
      send BANK
    group G keep 3 has 7 5
    """)

  expect parsed.existing == [:plain("RATES"), :generation("G", 7), :generation("G", 5)]
  expect parsed.group_limits == Map.of_pairs([("G", 3)])
  expect parsed.steps[0] == Step { name: "first" }
  second = parsed.steps[1]
  expect second.conditions.map(each => "{each}")
    == ["when first.rc <= 4 and maxrc != 2 or first.rc = 8", "unless maxrc > 8"]
  expect second.crash_policy == :even_after_crash
  expect second.sends_to == ["BANK"]
  expect second.file_uses.map(
    use => "{use.access.name} {use.name} {use.on_return.name} {use.on_crash.name}"
  )
    == [
      "consult RATES keep keep",
      "read G(0) delete keep",
      "create G(+1) keep keep",
      "append &log delete delete",
    ]
}

test "mistakes in declarations" {
  expect mistake_in("") == "1: the job has no steps"
  expect mistake_in("file A\ngroup A keep 1") == "2: A is declared twice"
  expect mistake_in("group A keep 1 has 1 2") == "1: A has more generations than it keeps"
  expect mistake_in("group A keep 2 has 1 1") == "1: a generation is listed twice"
  expect mistake_in("group A keep 0").starts_with("1: expected a count of generations from 1")
  expect mistake_in(each("group A", "group A keep 1 has", "file")).starts_with("1: expected `")
  expect mistake_in("step a\nfile A\nread A").starts_with("3: expected `group`")
}

test "mistakes in steps" {
  expect mistake_in("step a\nstep a") == "2: there is already a step or a call named a"
  expect mistake_in("step a.b").starts_with("1: `a.b` isn't a name")
  expect mistake_in("step a\nread") == "2: expected a file after `read`"
  expect mistake_in("step a\nread A then drop")
    == "2: expected `keep` or `delete`, but found `drop`"
  expect mistake_in("step a\nread A B").starts_with("2: expected `then FATE`")
  expect mistake_in("step a\nprint A").starts_with("2: expected read, consult")
  expect mistake_in("group G keep 1\nstep a\nappend G(all)") == "3: a step can't write to G(all)"
  expect mistake_in("step a\neven after crash\nonly after crash")
    == "3: the step already says what it does after a crash"
}

test "mistakes in conditions" {
  expect mistake_in("step a\nwhen a.rc = 0") == "2: no earlier step is named `a`"
  expect mistake_in("step a\nwhen b.rc = 0\nstep b") == "2: no earlier step is named `b`"
  expect mistake_in("step a\nwhen a = 0") == "2: expected `STEP.rc` or `maxrc`, but found `a`"
  expect mistake_in("step a\nwhen maxrc == 0").starts_with("2: expected =, !=")
  condition = each("", "maxrc>0", "maxrc = 0 or", "and maxrc = 0")
  expect mistake_in("step a\nwhen {condition}").starts_with("2: expected a test such as")
}

const regional_job = """
  step check
  call post as east region=EAST
    when check.rc = 0
    even after crash
  call post as west region=WEST limit=8
  step last
    when west.load.put.rc = 0
  procedure post region limit=4
    step sort
      read $region.SALES
    call load file=$\{region}_OUT
      when sort.rc <= $limit
  end
  procedure load file
    step put
      only after crash
      append $file
  end
  """

test "each call gets its own steps, with its arguments and the defaults" {
  steps = parse(regional_job).steps
  expect steps.map(step => step.name)
    == ["check", "east.sort", "east.load.put", "west.sort", "west.load.put", "last"]
  expect steps.flat_map(step => step.file_uses.map(use => "{use.name}"))
    == ["EAST.SALES", "EAST_OUT", "WEST.SALES", "WEST_OUT"]
  expect steps[4].conditions.map(each => "{each}") == ["when west.sort.rc <= 8"]
}

test "a call's conditions apply to all its steps, and a step's own crash policy wins" {
  steps = parse(regional_job).steps
  expect steps[2].conditions.map(each => "{each}")
    == ["when check.rc = 0", "when east.sort.rc <= 4"]
  expect steps[1..4].map(step => step.crash_policy)
    == [:even_after_crash, :only_after_crash, :unless_crashed]
}

test "mistakes in procedures" {
  expect mistake_in("procedure p\nstep a") == "1: the procedure has no `end`"
  expect mistake_in("procedure") == "1: expected `procedure NAME PARAMETER...`"
  expect mistake_in("procedure p\nend") == "1: the procedure has no steps"
  expect mistake_in("procedure p\nfile A") == "2: expected `step`, `call` or `end`"
  expect mistake_in("procedure p x x") == "1: x is declared twice"
  expect mistake_in("procedure p x-y").starts_with("1: `x-y` isn't a parameter's name")
  expect mistake_in("procedure p =1").starts_with("1: `` isn't a parameter's name")
  expect mistake_in("procedure p\nstep a\nend\n".repeat(2)) == "4: there is already a procedure p"
  expect mistake_in("step a\nread $x") == "2: $x isn't a parameter here"
  expect mistake_in("step a\nread $\{x").ends_with("is missing a closing brace")
}

test "mistakes in calls" {
  known = "procedure p x\nstep a\nread $x\nend\n"
  expect mistake_in(known + "call").starts_with("5: expected `call PROCEDURE")
  expect mistake_in(known + "call q") == "5: there is no procedure `q`"
  expect mistake_in(known + "call p") == "5: p needs a value for x"
  expect mistake_in(known + "call p y=1") == "5: p has no parameter `y`"
  expect mistake_in(known + "call p x=A x=B") == "5: x is given twice"
  expect mistake_in(known + "call p A") == "5: expected `PARAMETER=VALUE`, but found `A`"
  expect mistake_in(known + "call p x=A\nread B").starts_with("5: a call can have conditions")
  expect mistake_in(known + "call p x=A\nsend B").starts_with("5: a call can have conditions")
  expect mistake_in(known + "call p x=A\ncall p x=B")
    == "6: there is already a step or a call named p"
  expect mistake_in(known + "call p x=G(0)")
    == "3: the job declares no group named `G`, called from line 5"
  expect mistake_in("step a\ncall p\nprocedure p\nstep b\nwhen a.rc = 0\nend")
    == "5: no earlier step is named `p.a`, called from line 2"
}

test "a procedure can't reach itself, and calls nest 100 deep" {
  expect mistake_in("call p\nprocedure p\ncall q\nend\nprocedure q\ncall p\nend")
    .starts_with("6: p can't call itself")

  var chain = "procedure p1\nstep a\nend\n"
  for depth in 2..=101 { chain.add("procedure p{depth}\ncall p{depth - 1}\nend\n") }
  expect mistake_in(chain + "call p100") == "no mistake"
  expect mistake_in(chain + "call p101").contains("calls are nested more than 100 deep")
}
