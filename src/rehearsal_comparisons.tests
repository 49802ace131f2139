// Compares each run's endings and files, the faults and the verdict with the model on random
// nights.
import ./contents { Contents }
import ./model { Refusal }
import ./nights { Night }
import ./rehearsal { BrokenJob, Played }
import ./source { Mistake }
import ./trials

type Answer = judged(verdict: Text, facts: List<Text>) | refused(Refusal)

fn Answer.facts(self) -> List<Text> {
  if self is :judged(_, facts) { facts } else { [] }
}

fn Answer.has_verdict(self, wanted: Str) -> Bool {
  self is :judged(verdict, _) and verdict == wanted
}

const verdicts: List<Text> = ["safe", "differs", "unsafe", "unfinished"]

// Compares the nights of the first `count` seeds, and returns their answers in that order.
fn compare(count: Size, night_for: fn(u64) -> Night) -> List<Answer> {
  List.filled_by(count, seed => {
    night = night_for(u64(seed))
    expected = model_answer(night)
    expect (seed, program_answer(night)) == (seed, expected)
    expected
  })
}

test "random jobs and scripts agree with the model" {
  answers = compare(4000, nights.random_night)

  // The comparison shows little unless every kind of night comes up often.
  for verdict in verdicts {
    expect answers.count(answer => answer.has_verdict(verdict)) >= 100
  }

  for refusal in Refusal.all {
    expect answers.count(answer => answer == :refused(refusal)) >= 100
  }
}

test "random nights with overrides agree with the model" {
  var changed = 0
  for seed, answer in compare(4000, nights.overridden_night) {
    if answer.facts() != model_answer(nights.random_night(u64(seed))).facts() { changed += 1 }
  }

  // The comparison shows little unless the overrides often matter.
  expect changed >= 100
}

test "random nights with alerts agree with the model" {
  answers = compare(4000, nights.alerting_night)
  alerted = answers.filter(answer => answer.facts().any(fact => fact.contains("from step alert")))

  // The comparison shows little unless an alert often goes out, on every kind of night.
  for verdict in verdicts {
    expect (verdict, alerted.count(answer => answer.has_verdict(verdict)) >= 20) == (verdict, true)
  }
}

// Returns whether a fault is about the data from a step that reads, which has to be an update.
fn blames_update(fault: Str, night: Night) -> Bool {
  night.steps.any(step => {
    step.clauses.any(clause => clause.verb == "read") and fault.contains("from step {step.name} ")
  })
}

test "crowded nights agree with the model" {
  var causes = Map<Text, Int>()
  for seed, answer in compare(8000, nights.crowded_night) {
    if not answer.has_verdict("unsafe") { continue }

    night = nights.crowded_night(u64(seed))
    faults = answer.facts().filter(fact => fact.cut(' ').0 is "missed" | "twice" | "unexpected")
    if faults.all(fault => blames_update(fault, night)) { causes.increment("update") }
    if faults.all(fault => fault.ends_with(" consulted")) { causes.increment("consult") }
    if faults.all(fault => fault.starts_with("unexpected the data from step ")) {
      causes.increment("withheld data")
    }

    if faults.all(fault => fault.contains(" in what step ") and fault.contains(" sent to ")) {
      causes.increment("sender")
    }
  }

  // The comparison shows little unless each of these is often all that's wrong with a night.
  for cause in ["update", "sender", "withheld data", "consult"] {
    expect (cause, (causes.get(cause) else 0) >= 20) == (cause, true)
  }
}

// The seeds above never change, so this is the test that `stet test --for` can take further.
test "any other night agrees with the model" (seed: u64) {
  night = each(
    nights.random_night(seed),
    nights.overridden_night(seed),
    nights.alerting_night(seed),
    nights.crowded_night(seed),
  )

  expect program_answer(night) == model_answer(night)
}

test "a night with two pushed-out results of one name agrees with the model" {
  night = nights.random_night(13309431329567944074)
  expect program_answer(night) == model_answer(night)
}

fn model_answer(night: Night) -> Answer {
  account = model.account(night) catch refusal { return :refused(refusal) }
  :judged(account.verdict, account.facts)
}

// Puts the real program's answer in the model's words.
fn program_answer(night: Night) -> Answer {
  trial = trials.of(night.job_text(), night.script_text()) catch e {
    return :refused(match e {
      BrokenJob(_) => :broken_job
      Mistake(mistake) if mistake.message.contains(" to remove ") => :nothing_to_remove
      Mistake(mistake) if mistake.message.contains(" has no file ") => :stray_arrival
      Mistake(mistake) => panic("a night is well formed, but: {mistake.message}")
    })
  }

  runs = ([trial.played.first] + trial.played.restarts).flat_map(facts_of)
  audit = trial.audit()
  :judged(audit.verdict().name, runs + audit.faults.map(trials.fault_line).sorted())
}

// Returns how each step of a run ended, and then what each file and destination holds.
fn facts_of(played: Played) -> List<Text> {
  endings: List<Text> = played.run.endings.map(ending => match ending {
    :ran(:returns(code), _) => "returned {code}"
    :ran(:crashes, _) => "crashed"
    :blocked(_) => "blocked"
    :skipped(_) => "skipped"
  })

  stored = played.world.files.map((file, entry) => counts("{file}", entry.contents))
  sent = played.world.sent.map((destination, received) => counts("{destination}", received.total))
  endings + (stored + sent).flat_map(each => each).sorted()
}

fn counts(place: Str, held: Contents) -> List<Text> {
  held.copies.map((input, copies) => "{place}: {input} {copies.whole}+{copies.partial}")
}
