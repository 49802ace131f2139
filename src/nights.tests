// Random jobs and scripts for model.tests. Names and numbers are few, so that they often collide.
import random
import ./model

// A fate is none if the line leaves it to the default.
pub data Clause { verb: Text, name: Text, on_return: Text?, on_crash: Text? }

// `subject` is a step's name, or "maxrc".
pub data Check { subject: Text, sign: Text, value: Text }

pub data Guard { word: Text, alternatives: List<List<Check>> }

// Each procedure has the parameters `file` and `code`, and `code` has a default.
pub data ModelProcedure { name: Text, default_code: Text, steps: List<ModelStep> }

pub data ModelCall { procedure: Int, file: Text, code: Text? }

// A step, or else a call, which has no clauses or destinations. `policy` is "even", "only" or "-".
pub data ModelStep {
  name: Text,
  guards: List<Guard>,
  policy: Text,
  clauses: List<Clause> = [],
  destinations: List<Text> = [],
  call: ModelCall? = none,
}

// `verb` is "arrive" or "remove".
pub data ModelChange { verb: Text, file: Text }

// The line `use FIRST for SECOND`.
pub data ModelOverride { first: Text, second: Text }

// An outcome is a return code, or -1 for a crash. A step that the script doesn't mention has none.
pub data ModelRun {
  start: Int = 0,
  changes: List<ModelChange> = [],
  overrides: List<ModelOverride> = [],
  outcomes: Map<Text, Int> = Map(),
}

// The night begins with A, G#2, G#4 and H#9. `limits` says how many generations each group keeps.
pub data Night {
  limits: Map<Text, Int>,
  procedures: List<ModelProcedure>,
  steps: List<ModelStep>,
  normal: Map<Text, Int>,
  runs: List<ModelRun>,
}

pub fn random_night(seed: u64) -> Night {
  var rng = random.new(seed), procedures = List<ModelProcedure>()
  for at in 0..rng.below(3) {
    procedures.push(ModelProcedure {
      name: "p{at}",
      default_code: pick(edit rng, "0 4 8"),
      steps: random_steps(edit rng, 2, procedures, has_parameters: true),
    })
  }

  steps = random_steps(edit rng, 5, procedures, has_parameters: false)
  names = names_in(steps, procedures)
  limits: Map<Text, Int> = Map.of_pairs([("G", 2 + rng.below(3)), ("H", 1 + rng.below(2))])
  normal = random_outcomes(edit rng, names, "- - - - 0 4 8")
  first = ModelRun { outcomes: random_outcomes(edit rng, names, "- - - 0 4 8 -1 -1") }
  restarts = List.filled_by(pick_number(edit rng, "0 1 1 1 2 2 3 4"), _ => ModelRun {
    start: rng.below(names.size),
    changes: random_changes(edit rng),
    outcomes: random_outcomes(edit rng, names, "- - - - - - - - 0 4 8 -1"),
  })

  Night { limits, procedures, steps, normal, runs: [first] + restarts }
}

// Returns the same night as `random_night`, but with half of its names overridden in each restart.
pub fn overridden_night(seed: u64) -> Night {
  var night = random_night(seed), rng = random.new(~seed)
  names = model.relative_names(night, 0)
  for edit run in night.runs[1..] {
    for name in names {
      if rng.below(2) == 0 { continue }

      edition =
        pick(edit rng, "(0) (current) (-1) (previous) (-2) (+1) (next) (+2) #2 #4 #5 #9 #10")
      second = name.replace("(0)", pick(edit rng, "(0) (current)"))
      run.overrides.push(ModelOverride { first: name.cut('(').0 + edition, second })
    }
  }

  night
}

// Returns a random night with a first step that makes a note, and two last steps that may send it.
// The very last runs only after a crash. In half of the nights, a crash has the note rewritten
// first, so that it's no real data, and that may leave a dump.
pub fn alerting_night(seed: u64) -> Night {
  var night = random_night(seed), rng = random.new(~seed)
  note = Clause { verb: "replace", name: "NOTE", on_return: none, on_crash: none }
  night.steps.insert(0, ModelStep { name: "note", guards: [], policy: "-", clauses: [note] })
  if rng.below(2) == 0 {
    clauses: List<Clause> = [note, Clause { ..note, name: pick(edit rng, "NOTE DUMP") }]
    night.steps.push(ModelStep { name: "rewrite", guards: [], policy: "only", clauses })
  }

  for (name, policy) in [("tell", pick(edit rng, "- even only")), ("alert", "only")] {
    clauses = List.filled_by(rng.below(3), _ => Clause {
      ..note,
      verb: "read",
      name: pick(edit rng, "NOTE NOTE NOTE A"),
    })

    destinations = List.filled_by(rng.below(3), _ => pick(edit rng, "BANK TAX POST"))
    night.steps.push(ModelStep { name, guards: [], policy, clauses, destinations })
  }

  // Few random scripts end well, so half of them are replaced by one early crash.
  if rng.below(2) == 0 {
    night.runs = [ModelRun { outcomes: Map.of_pairs([("note", -1)]) }]
  }

  for edit run in night.runs {
    if rng.below(4) == 0 { run.outcomes["alert"] = -1 }
  }

  night.runs.push(ModelRun { start: pick_number(edit rng, "0 0 1 2") })
  night
}

// Returns a night that mostly finishes, and whose steps share a few files and destinations, so that
// one miscount often decides the verdict. Some steps depend on the code of the first, `check`.
pub fn crowded_night(seed: u64) -> Night {
  var rng = random.new(seed)
  var steps: List<ModelStep> = [ModelStep { name: "check", guards: [], policy: "-" }]
  for at in 0..2 + rng.below(3) { steps.push(crowded_step(edit rng, "s{at}")) }

  // Steps that do the same work can stand in for each other in a total.
  if rng.below(2) == 0 {
    first = copy steps[1]
    for edit step in steps[2..] {
      step.clauses = first.clauses
      step.destinations = first.destinations
    }
  }

  steps.insert(1 + rng.below(steps.size), ModelStep { name: "wait", guards: [], policy: "-" })

  names = steps.map(step => step.name)
  crashed = pick(edit rng, "wait wait wait wait {names.join(" ")}")
  crash = ModelRun { outcomes: Map.of_pairs([(crashed, -1)]) }
  restarts = List.filled_by(pick_number(edit rng, "1 1 1 2"), _ => ModelRun {
    start: rng.below(names.size),
    changes: List.filled_by(pick_number(edit rng, "0 0 1"), _ => ModelChange {
      verb: "arrive",
      file: pick(edit rng, "A G#5 H#10"),
    }),
  })

  Night {
    limits: Map.of_pairs([("G", 4), ("H", 2)]),
    procedures: [],
    steps,
    normal: random_outcomes(edit rng, ["check"], "- - - 8"),
    runs: [crash] + restarts,
  }
}

fn crowded_step(edit rng: random.Rng, name: Str) -> ModelStep {
  var step = ModelStep { name, guards: [], policy: pick(edit rng, "- - - - - even only") }
  if rng.below(2) == 0 {
    (word, sign) = if rng.below(2) == 0 { ("when", "=") } else { ("unless", ">") }
    step.guards.push(Guard { word, alternatives: [[Check { subject: "check", sign, value: "0" }]] })
  }

  for (verb, files) in [
    ("consult", "- - - - - A G(0) H(0) H(all)"),
    ("consult", "- - - - - - - A H(0)"),
    ("read", "- - A A A A A G(0) G(all)"),
    ("read", "- - - - - - - - - A G#4 G(-1)"),
    (pick(edit rng, "replace replace append"), "- - - - A A B G(0) G(+1)"),
  ] {
    file = pick(edit rng, files)
    if file != "-" {
      step.clauses.push(Clause { verb, name: file, on_return: none, on_crash: none })
    }
  }

  step.destinations = List.filled_by(pick_number(edit rng, "0 0 0 1 1 1 1 2"), _ => {
    pick(edit rng, "BANK BANK BANK TAX")
  })

  step
}

pub fn Night.step_names(self) -> List<Text> { names_in(@steps, @procedures) }

// Returns the night that `--from` asks for.
pub fn Night.restarted_from(take self, start: Int) -> Night {
  last = if @runs.size > 1 { @runs.remove(@runs.size - 1) } else { ModelRun {} }
  @runs.push(ModelRun { ..last, start })
  self
}

// Returns the names that a condition or a script can use for these steps.
fn names_in(steps: [ModelStep], procedures: [ModelProcedure]) -> List<Text> {
  steps.flat_map(step => if step.call is some(call) {
    names_in(procedures[call.procedure].steps, procedures).map(name => "{step.name}.{name}")
  } else {
    [step.name]
  })
}

// A step that draws "-" gets no outcome.
fn random_outcomes(edit rng: random.Rng, names: [Text], choices: Str) -> Map<Text, Int> {
  var outcomes = Map<Text, Int>()
  for name in names {
    if pick(edit rng, choices).to_int() is some(outcome) { outcomes[name] = outcome }
  }

  outcomes
}

// Most removals are of a file that's likely to be there, since any other ends the rehearsal.
fn random_changes(edit rng: random.Rng) -> List<ModelChange> {
  List.filled_by(few(edit rng), _ => if rng.below(3) == 0 {
    ModelChange { verb: "remove", file: pick(edit rng, "A A G#2 G#4 G#4 G#5 H#9") }
  } else {
    ModelChange { verb: "arrive", file: pick(edit rng, "A A B G#3 G#4 G#5 G#6 H#10") }
  })
}

fn pick_number(edit rng: random.Rng, choices: Str) -> Int {
  pick(edit rng, choices).to_int() else panic("the choices are numbers")
}

fn pick(edit rng: random.Rng, choices: Str) -> Text {
  words = choices.words().list()
  words[rng.below(words.size)]
}

// Returns a number of lines from 0 to 3, which is most often 0.
fn few(edit rng: random.Rng) -> Int { max(rng.below(9) - 5, 0) }

fn random_steps(
  edit rng: random.Rng,
  most: Int,
  procedures: [ModelProcedure],
  has_parameters: Bool,
) -> List<ModelStep> {
  files = if has_parameters { `$file ${file} G(0)` } else { "A A B G(0) G(-1) H(0)" }
  codes = if has_parameters { `$code ${code} 4` } else { "0 4 8" }
  var steps = List<ModelStep>()
  for at in 0..1 + rng.below(most) {
    subjects = "maxrc {names_in(steps, procedures).join(" ")}"
    var step = ModelStep {
      name: "s{at}",
      guards: List.filled_by(few(edit rng), _ => random_guard(edit rng, subjects, codes)),
      policy: pick(edit rng, "- - - - - even only"),
    }

    if not procedures.is_empty() and rng.below(2) == 0 {
      procedure = rng.below(procedures.size)
      code = if rng.below(2) == 0 { pick(edit rng, codes) } else { none }
      step.call = ModelCall { procedure, file: pick(edit rng, files), code }
      if at == 0 { step.name = procedures[procedure].name }  // This call is written without `as`.
    } else {
      step.clauses = List.filled_by(rng.below(4), _ => random_clause(edit rng))
      step.destinations = List.filled_by(few(edit rng), _ => pick(edit rng, "BANK TAX POST"))
      if has_parameters and edit step.clauses.first() is some(clause) {
        clause.name = pick(edit rng, files)
      }
    }

    steps.push(step)
  }

  steps
}

fn random_clause(edit rng: random.Rng) -> Clause {
  verb = pick(edit rng, "read read read consult create create append append replace delete")
  name = pick(edit rng, match verb {
    "read" | "consult" | "delete" =>
      "A A A A B &t G(0) G(0) G(current) G(-1) G(previous) G(-2) G(+1) G(all) G#2 H(0) H(0) H(all)"
    "create" => "B &t &u G(+1) G(next) G(+2) H(+1)"
    else => "A B &t G(0) G(-1) G(+1) H(0) H(+1)"
  })

  Clause { verb, name, on_return: random_fate(edit rng), on_crash: random_fate(edit rng) }
}

fn random_fate(edit rng: random.Rng) -> Text? {
  if rng.below(2) == 0 { none } else { pick(edit rng, "keep keep delete") }
}

fn random_guard(edit rng: random.Rng, subjects: Str, codes: Str) -> Guard {
  alternatives = List.filled_by(1 + rng.below(2), _ => {
    List.filled_by(1 + rng.below(2), _ => Check {
      subject: pick(edit rng, subjects),
      sign: pick(edit rng, "= != < <= > >="),
      value: pick(edit rng, codes),
    })
  })

  Guard { word: pick(edit rng, "when unless unless"), alternatives }
}

pub fn Night.job_text(self) -> Text {
  var text = "file A\ngroup G keep {@limits["G"]} has 4 2\ngroup H keep {@limits["H"]} has 9\n"
  for procedure in @procedures {
    text.add("procedure {procedure.name} file code={procedure.default_code}\n")
    text.add("{@steps_text(procedure.steps)}end\n")
  }

  text + @steps_text(@steps)
}

fn Night.steps_text(self, steps: [ModelStep]) -> Text {
  steps.map(step => "{@header_text(step)}\n{step.body_text()}").join("")
}

fn Night.header_text(self, step: ModelStep) -> Text {
  call = step.call else return "step {step.name}"
  called = @procedures[call.procedure].name
  var text = "call {called}"
  if step.name != called { text.add(" as {step.name}") }
  if call.code is some(code) { text.add(" code={code}") }
  text + " file={call.file}"
}

fn ModelStep.body_text(self) -> Text {
  var text = ""
  for guard in @guards {
    alternatives = guard.alternatives.map(checks => checks.map(check_text).join(" and "))
    text.add("{guard.word} {alternatives.join(" or ")}\n")
  }

  if @policy != "-" { text.add("{@policy} after crash\n") }
  for destination in @destinations { text.add("send {destination}\n") }
  for clause in @clauses {
    text.add("{clause.verb} {clause.name}")
    if clause.on_return is some(fate) { text.add(" then {fate}") }
    if clause.on_crash is some(fate) { text.add(" on crash {fate}") }
    text.add("\n")
  }

  text
}

fn check_text(check: Check) -> Text {
  subject = if check.subject == "maxrc" { "maxrc" } else { "{check.subject}.rc" }
  "{subject} {check.sign} {check.value}"
}

pub fn Night.script_text(self) -> Text {
  var text = @normal.map((step, code) => "normally {step} returns {code}\n").join("")
  names = @step_names()
  for index, run in @runs {
    if index > 0 { text.add("restart from {names[run.start]}\n") }
    for line in run.overrides { text.add("use {line.first} for {line.second}\n") }
    for change in run.changes { text.add("{change.verb} {change.file}\n") }
    for step, code in run.outcomes {
      text.add(if code < 0 { "step {step} crashes\n" } else { "step {step} returns {code}\n" })
    }
  }

  text
}
