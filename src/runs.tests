import ./conditions { Test }
import ./files { Name }
import ./job { Access, CrashPolicy, Use }

fn step(name: Str, access: Access, file: Name) -> Step {
  Step { name, file_uses: [Use(access, file)] }
}

fn ledger(offset: Int) -> Name { :relative("L", offset) }

fn with_ledger(steps: List<Step>, limit: Int = 9) -> Job {
  Job { group_limits: Map.of_pairs([("L", limit)]), existing: [:generation("L", 7)], steps }
}

fn crash_in(name: Str) -> Setup { Setup { outcomes: Map.of_pairs([(name, Outcome.crashes)]) } }

fn Run.summary(self) -> Text {
  @endings
    .map(ending => match ending {
      :ran(_, bindings) => bindings.map(binding => "{binding.file}").join("+")
      :blocked(_) => "blocked"
      :skipped(_) => "skipped"
    })
    .join(" ")
}

test "relative names hold still for a run, and move on a restart" {
  job = with_ledger([
    step("make", :create, ledger(1)),
    step("new", :read, ledger(1)),
    step("old", :read, ledger(0)),
  ])

  var world = World.before(job)
  expect perform(job, crash_in("old"), 1, edit world).summary() == "L#8 L#8 L#7"
  expect perform(job, Setup { start: 2 }, 2, edit world).summary() == "skipped skipped L#8"
  expect perform(job, Setup { start: 1 }, 3, edit world).summary() == "skipped blocked skipped"
}

test "an override holds for the whole of its run, and for no other" {
  job = with_ledger([
    step("make", :create, ledger(1)),
    step("new", :read, ledger(1)),
    step("again", :read, ledger(1)),
  ])

  var world = World.before(job)
  overrides = Map.of_pairs([(ledger(1), ledger(0))])
  expect perform(job, crash_in("new"), 1, edit world).summary() == "L#8 L#8 skipped"
  expect perform(job, Setup { start: 1, overrides }, 2, edit world).summary() == "skipped L#8 L#8"
  expect perform(job, Setup {}, 3, edit world).summary() == "L#9 L#9 L#9"
}

test "deleting the current generation doesn't make another one current in that run" {
  job = with_ledger([
    step("drop", :delete, ledger(0)),
    step("make", :create, ledger(1)),
    step("old", :read, ledger(0)),
  ])

  var world = World.before(job)
  expect perform(job, Setup {}, 1, edit world).endings[2]
    == :blocked(:missing(ledger(0), :generation("L", 7)))
}

test "a step that its condition rules out creates nothing and has no return code" {
  alternatives: List<List<Test>> = [[Test { subject: :step("a"), comparison: :equal, value: 0 }]]
  guarded = Step {
    ..step("b", :create, ledger(1)),
    conditions: [Condition { sense: :when, alternatives }],
  }

  job = with_ledger([Step { name: "a" }, guarded])
  var world = World.before(job)
  run = perform(job, Setup { outcomes: Map.of_pairs([("a", Outcome.returns(4))]) }, 1, edit world)
  expect run.codes == Map.of_pairs([("a", 4)])
  expect world == World.before(job)

  // A restart doesn't remember the code, whatever it was.
  expect perform(job, Setup { start: 1 }, 2, edit world).endings[1]
    == :skipped(:ruled_out(guarded.conditions[0], [(:step("a"), none)]))
}

test "a step obeys every one of its conditions, wherever the unmet one stands" {
  alternatives: List<List<Test>> = [[Test { subject: :step("a"), comparison: :equal, value: 0 }]]
  var conditions = List.filled(3, Condition { sense: :when, alternatives })
  unmet = each(0..3)
  conditions[unmet].sense = :unless

  job = with_ledger([Step { name: "a" }, Step { ..step("b", :create, ledger(1)), conditions }])
  var world = World.before(job)
  expect perform(job, Setup {}, 1, edit world).endings[1]
    == :skipped(:ruled_out(conditions[unmet], [(:step("a"), 0)]))
  expect world == World.before(job)
}

test "after a crash only the steps that ask for it run, and after a blocked step none do" {
  later = CrashPolicy.all.map(policy => Step {
    ..step(policy.name, :consult, ledger(0)),
    crash_policy: policy,
  })

  job = with_ledger([step("first", :create, :exact(:plain("F")))] + later)
  var world = World.before(job)
  expect perform(job, crash_in("first"), 1, edit world).summary() == "F skipped L#7 L#7"
  expect perform(job, Setup {}, 2, edit world).summary() == "F L#7 L#7 skipped"
  expect perform(job, Setup {}, 3, edit world).summary() == "blocked skipped skipped skipped"
}

test "temporary files and surplus generations last until the run ends, however it ends" {
  job = with_ledger(
    [
      step("work", :create, :exact(:temporary("t"))),
      step("make", :create, ledger(1)),
      step("old", :read, ledger(0)),
    ],
    limit: 1,
  )

  var world = World.before(job)
  run = perform(job, each(Setup {}, crash_in("old")), 1, edit world)
  expect run.summary() == "&t L#8 L#7"
  expect run.discarded == [:generation("L", 7), :temporary("t")]
  expect world.files.keys() == [:generation("L", 8)]
}
