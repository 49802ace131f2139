import ./model
import ./nights
import ./trials

const posting = """
  group IN keep 2 has 1 2
  step check
  step post
    when check.rc <= 4
    read IN(0)
    create OUT on crash keep
  """

fn rehearsal_of(script_text: Str, job_text: Str = posting) -> Rehearsal {
  trials.of(job_text, script_text).played
}

fn holdings(world: World) -> Text {
  world.files.map((file, entry) => "{file}={entry.contents.inputs()[0]}").sorted().join(", ")
}

test "a file that arrives before a restart is what the restart reads, but not a clean night" {
  played = rehearsal_of("step check crashes\nrestart from check\narrive IN#3")
  arrival = "IN#3 (arrived before run 2)"
  expect holdings(played.first.world) == "IN#1=IN#1, IN#2=IN#2"
  expect holdings(played.last().world) == "IN#2=IN#2, IN#3={arrival}, OUT={arrival}"
  expect holdings(played.clean.world) == "IN#2=IN#2, IN#3={arrival}, OUT=IN#2"
}

test "a kept file blocks the restart until it is removed" {
  crash = "step post crashes\nrestart from check\n"
  expect rehearsal_of(crash).last().run.health == :stopped
  expect rehearsal_of(crash + "remove OUT").last().run.health == :sound
  expect rehearsal_of(crash + "remove IN#9") fails Mistake { line: 3, .. }
}

test "normal codes apply to the clean night, and to each run that doesn't override them" {
  played = rehearsal_of("normally check returns 4\nstep check returns 8\nrestart from check")
  expect played.clean.run.codes["check"] == 4
  expect played.first.run.codes["check"] == 8
  expect played.last().run.codes["check"] == 4
}

test "normal codes still apply after many restarts" {
  played = rehearsal_of("normally check returns 4\n" + "restart from check\n".repeat(20))
  expect played.restarts.map(restart => restart.run.codes["check"]) == List.filled(20, 4)
}

test "files arrive and are removed in the order of their lines" {
  crash = "step check crashes\nrestart from post\n"
  expect holdings(rehearsal_of(crash + "remove IN#2\narrive IN#2").last().world)
    == "IN#1=IN#1, IN#2=IN#2 (arrived before run 2)"
  expect holdings(rehearsal_of(crash + "arrive IN#2\nremove IN#2").last().world) == "IN#1=IN#1"
  expect rehearsal_of(crash + "remove IN#3\narrive IN#3") fails Mistake { line: 3, .. }
}

test "a job that can't get through a clean night is refused" {
  expect rehearsal_of("", "step a\nstep b\nread NONE") fails BrokenJob { step: "b", .. }
}

test "random jobs and scripts agree with the model" {
  var verdicts = Map<Text, Int>()
  for seed in 0..4000 {
    night = nights.random_night(u64(seed))
    expected = model.account(night)
    actual = account(night.job_text(), night.script_text())
    expect (seed, actual) == (seed, expected.facts + [expected.verdict])
    verdicts.increment(expected.verdict)
  }

  // The comparison shows little unless every kind of night comes up often.
  for verdict in [
    "safe", "differs", "unsafe", "unfinished", "broken", "nothing to remove", "stray arrival",
  ] {
    expect (verdicts.get(verdict) else 0) >= 100
  }
}

// The seeds above never change, so this is the test that `stet test --for` can take further.
test "any other night agrees with the model" (seed: u64) {
  night = each(
    nights.random_night(seed),
    nights.overridden_night(seed),
    nights.alerting_night(seed),
    nights.crowded_night(seed),
  )

  expected = model.account(night)
  expect account(night.job_text(), night.script_text()) == expected.facts + [expected.verdict]
}

test "random nights with overrides agree with the model" {
  var changed = 0
  for seed in 0..4000 {
    night = nights.overridden_night(u64(seed))
    expected = model.account(night)
    actual = account(night.job_text(), night.script_text())
    expect (seed, actual) == (seed, expected.facts + [expected.verdict])
    if expected.facts != model.account(nights.random_night(u64(seed))).facts { changed += 1 }
  }

  // The comparison shows little unless the overrides often matter.
  expect changed >= 100
}

test "random nights with alerts agree with the model" {
  var verdicts = Map<Text, Int>()
  for seed in 0..4000 {
    night = nights.alerting_night(u64(seed))
    expected = model.account(night)
    actual = account(night.job_text(), night.script_text())
    expect (seed, actual) == (seed, expected.facts + [expected.verdict])
    if expected.facts.any(fact => fact.contains("from step alert")) {
      verdicts.increment(expected.verdict)
    }
  }

  // The comparison shows little unless an alert often goes out, on every kind of night.
  for verdict in ["safe", "differs", "unsafe", "unfinished"] {
    expect (verdict, (verdicts.get(verdict) else 0) >= 20) == (verdict, true)
  }
}

// Returns whether a fault is about the data from a step that reads, which has to be an update.
fn blames_update(fault: Str, night: nights.Night) -> Bool {
  night.steps.any(step => {
    step.clauses.any(clause => clause.verb == "read") and fault.contains("from step {step.name} ")
  })
}

test "crowded nights agree with the model" {
  var causes = Map<Text, Int>()
  for seed in 0..8000 {
    night = nights.crowded_night(u64(seed))
    expected = model.account(night)
    actual = account(night.job_text(), night.script_text())
    expect (seed, actual) == (seed, expected.facts + [expected.verdict])
    if expected.verdict != "unsafe" { continue }

    faults = expected.facts.filter(fact => fact.cut(' ').0 is "missed" | "twice" | "unexpected")
    if faults.all(fault => blames_update(fault, night)) { causes.increment("update") }
    if faults.all(fault => fault.ends_with(" consulted")) { causes.increment("consult") }
    if faults.all(fault => fault.starts_with("unexpected the data from step ")) {
      causes.increment("withheld data")
    }

    if faults.all(fault => fault.contains(" in what step ") and fault.contains(" sent to ")) {
      causes.increment("sender")
    }
  }

  // The comparison shows little unless each of these is often all that's wrong with a night.
  for cause in ["update", "sender", "withheld data", "consult"] {
    expect (cause, (causes.get(cause) else 0) >= 20) == (cause, true)
  }
}

test "a night with two pushed-out results of one name agrees with the model" {
  night = nights.random_night(13309431329567944074)
  expected = model.account(night)
  expect account(night.job_text(), night.script_text()) == expected.facts + [expected.verdict]
}

// Puts the real program's results in the form of the model's facts and verdict.
fn account(job_text: Str, script_text: Str) -> List<Text> {
  trial = trials.of(job_text, script_text) catch e {
    return match e {
      BrokenJob(_) => ["broken"]
      Mistake(mistake) if mistake.message.contains(" to remove ") => ["nothing to remove"]
      Mistake(mistake) if mistake.message.contains(" has no file ") => ["stray arrival"]
      Mistake(mistake) => [mistake.message]
    }
  }

  var lines = List<Text>()
  for played in [trial.played.first] + trial.played.restarts {
    lines.append(played.run.endings.map(ending => match ending {
      :ran(:returns(code), _) => "returned {code}"
      :ran(:crashes, _) => "crashed"
      :blocked(_) => "blocked"
      :skipped(_) => "skipped"
    }))

    stored = played.world.files.map((file, entry) => counts("{file}", entry.contents))
    sent = played.world.sent.map((destination, held) => counts("{destination}", held))
    lines.append((stored + sent).flat_map(each => each).sorted())
  }

  audit = trial.audit()
  lines + audit.faults.map(trials.fault_line).sorted() + ["{audit.verdict().name}"]
}

fn counts(place: Str, held: Contents) -> List<Text> {
  held.copies.map((input, copies) => "{place}: {input} {copies.whole}+{copies.partial}")
}
