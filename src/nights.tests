// Random jobs and scripts for model.tests. A job has one group, G, and up to five steps.
import random

pub data Clause { verb: Text, name: Text, on_return: Text, on_crash: Text }

// `tested` is the position of the step that the condition tests, or -1 for maxrc.
pub data Guard { is_unless: Bool, tested: Int }

pub data ModelStep { guard: Guard?, policy: Text, clauses: List<Clause>, sends: Bool }

// An outcome is a return code, or -1 for a crash.
pub data ModelRun { start: Int, arrival: Text?, outcomes: List<Int> }

pub data Night { limit: Int, steps: List<ModelStep>, runs: List<ModelRun> }

pub fn random_night(seed: u64) -> Night {
  var rng = random.new(seed), steps = List<ModelStep>(), runs = List<ModelRun>()
  for at in 0..1 + rng.below(5) { steps.push(random_step(edit rng, at)) }
  for at in 0..2 + rng.below(2) {
    endings: [Int] = if at == 0 { [0, 0, 8, -1] } else { [0, 0, 0, 0, 0, 0, 0, 0, 8, -1] }
    runs.push(ModelRun {
      start: if at == 0 { 0 } else { rng.below(steps.size) },
      arrival: if at > 0 and rng.below(4) == 0 { pick(edit rng, "A G#3 G#5 G#6") } else { none },
      outcomes: steps.map(_ => endings[rng.below(endings.size)]),
    })
  }

  Night { limit: 2 + rng.below(3), steps, runs }
}

fn pick(edit rng: random.Rng, choices: Str) -> Text {
  words = choices.words().list()
  words[rng.below(words.size)]
}

fn random_step(edit rng: random.Rng, at: Int) -> ModelStep {
  var clauses = List<Clause>()
  for _ in 0..rng.below(4) {
    verb = pick(edit rng, "read read read consult create create append append replace delete")
    name = pick(edit rng, match verb {
      "read" | "consult" | "delete" => "A A A B &t G(0) G(0) G(0) G(-1) G(+1) G(all) G#2"
      "create" => "B &t G(+1) G(+1) G(+2)"
      else => "A B &t G(0) G(-1) G(+1)"
    })

    fates = "keep keep keep keep delete"
    clauses.push(Clause {
      verb,
      name,
      on_return: pick(edit rng, fates),
      on_crash: pick(edit rng, fates),
    })
  }

  guard = Guard { is_unless: rng.below(2) == 0, tested: rng.below(at + 1) - 1 }
  ModelStep {
    guard: if rng.below(4) == 0 { guard } else { none },
    policy: pick(edit rng, "- - - - - even only"),
    clauses,
    sends: rng.below(5) == 0,
  }
}

pub fn Night.job_text(self) -> Text {
  var text = "file A\ngroup G keep {@limit} has 4 2\n"
  for at, step in @steps {
    text.add("step s{at}\n")
    if step.guard is some(guard) {
      subject = if guard.tested < 0 { "maxrc" } else { "s{guard.tested}.rc" }
      text.add(if guard.is_unless { "unless {subject} > 4\n" } else { "when {subject} <= 4\n" })
    }

    if step.policy != "-" { text.add("{step.policy} after crash\n") }
    if step.sends { text.add("send BANK\n") }
    for each in step.clauses {
      text.add("{each.verb} {each.name} then {each.on_return} on crash {each.on_crash}\n")
    }
  }

  text
}

pub fn Night.script_text(self) -> Text {
  var text = ""
  for index, run in @runs {
    if index > 0 { text.add("restart from s{run.start}\n") }
    if run.arrival is some(file) { text.add("arrive {file}\n") }
    for at, code in run.outcomes {
      text.add(if code < 0 { "step s{at} crashes\n" } else { "step s{at} returns {code}\n" })
    }
  }

  text
}
