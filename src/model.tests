// A plain model of README.md's rules. It works on text and small numbers, and calls nothing of the
// program's.
import ./nights { Check, Clause, Guard, ModelChange, ModelOverride, ModelRun, ModelStep, Night }

// Replaces each call with its procedure's steps, from the innermost call outward.
fn flatten(steps: [ModelStep], night: Night) -> List<ModelStep> {
  steps.flat_map(step => {
    call = step.call else return [step]
    procedure = night.procedures[call.procedure]
    code = call.code else procedure.default_code
    flatten(procedure.steps, night).map(inner => called_by(step, inner, call.file, code))
  })
}

fn called_by(caller: ModelStep, take step: ModelStep, file: Str, code: Str) -> ModelStep {
  step.name = "{caller.name}.{step.name}"
  for edit clause in step.clauses {
    if clause.name.starts_with("$") { clause.name = file }
  }

  for edit guard in step.guards {
    for edit checks in guard.alternatives {
      for edit check in checks {
        if check.subject != "maxrc" { check.subject = "{caller.name}.{check.subject}" }
        if check.value.starts_with("$") { check.value = code }
      }
    }
  }

  step.guards.extend(caller.guards)
  if step.policy == "-" { step.policy = caller.policy }
  step
}

fn in_numbers(name: Str) -> Text {
  name.replace("(current)", "(0)").replace("(previous)", "(-1)").replace("(next)", "(+1)")
}

// Returns the relative names, but not `(all)`, of the steps from `start` down.
pub fn relative_names(night: Night, start: Int) -> List<Text> {
  steps = flatten(night.steps, night)[start..]
  names = steps.flat_map(step => step.clauses.map(clause => in_numbers(clause.name)))
  Set.of(names.filter(name => name.has('(') and not name.ends_with("(all)"))).keys()
}

// Returns the job's steps as if they'd been edited for this run.
fn steps_for(night: Night, run: ModelRun) -> List<ModelStep> {
  var steps = flatten(night.steps, night)
  for edit step in steps {
    for edit clause in step.clauses {
      line = run.overrides.first_where(each => in_numbers(each.second) == in_numbers(clause.name))
        else continue
      clause.name = line.first
    }
  }

  steps
}

// Each item is an input's name and whether this copy of it is whole.
type Bag = List<(Text, Bool)>

data Send { step: Text, destination: Text, bag: Bag }

data State {
  places: Map<Text, Bag>,            // the destinations as well as the files
  writers: Map<Text, Text> = Map(),  // the step that was the last to write each place
  alerts: List<(Text, Bag)> = [],    // each `send` of a step that runs only after a crash
  sends: List<Send> = [],
  consults: List<(Text, Bag)> = [],  // each time that a step with work to do returned
  finished: Set<Text> = Set(),
  diary: List<Text> = [],
}

pub data Account {
  verdict: Text,
  facts: List<Text>,  // each run's endings and what it left, and then the faults
  diary: List<Text>,  // what the report should say of each run's steps and files
}

// Why a night gets no account, or no run book.
pub type Refusal = stray_arrival | broken_job | nothing_to_remove

fn State.at_dusk() -> State {
  var places = Map<Text, Bag>()
  for name in ["A", "G#2", "G#4", "H#9"] { places[name] = [(name, true)] }
  State { places }
}

fn newest_first(files: [Text], group: Str) -> List<Int> {
  files.filter_map(name => name.strip_prefix("{group}#")?.to_int()).sorted().reversed()
}

// Returns the files that a name means, if these are the files that exist.
fn meaning(name: Str, files: [Text]) -> List<Text> {
  (group, some(rest)) = name.cut('(') else return [name]
  numbers = newest_first(files, group)
  offset = match rest.trim_suffix(")") {
    "all" => return numbers.reversed().map(number => "{group}#{number}")
    "current" => 0
    "previous" => -1
    "next" => 1
    else => rest.trim_suffix(")").to_int() else panic("a night's names are well formed")
  }

  if offset > 0 { return ["{group}#{(numbers.first() else 0) + offset}"] }
  if -offset < numbers.size { ["{group}#{numbers[-offset]}"] } else { [] }
}

fn State.can_start(self, step: ModelStep, at_start: [Text]) -> Bool {
  step.clauses.all(clause => {
    files = meaning(clause.name, at_start)
    match clause.verb {
      "delete" => true
      "read" | "consult" => files.size > 0 and files.all(file => @places.has(file))
      "create" => files.size > 0 and not @places.has(files[0])
      else => files.size > 0
    }
  })
}

fn deletes(clause: Clause, crashes: Bool) -> Bool {
  if (if crashes { clause.on_crash } else { clause.on_return }) is some(fate) {
    return fate == "delete"
  }

  clause.verb == if crashes { "create" } else { "delete" }
}

fn State.work(edit self, step: ModelStep, at_start: [Text], crashes: Bool) {
  before = @places.keys()
  inputs =
    step.clauses.filter(each => each.verb == "read").flat_map(each => meaning(each.name, at_start))
  var bag: Bag = inputs.flat_map(file => @places[file])
  outputs = step.clauses.filter(each => each.verb is "create" | "append" | "replace")
  sources = Set.of(inputs.map(file => file.cut('#').0))
  is_update = step.policy != "only"
    and sources.size == 1
    and outputs.any(clause => sources.has(meaning(clause.name, at_start)[0].cut('#').0))
  if inputs.is_empty() or is_update { bag.push(("the data from step {step.name}", true)) }
  for edit item in bag { item.1 = item.1 and not crashes }

  if not crashes and inputs.size + outputs.size + step.destinations.size > 0 {
    tables = step.clauses.filter(each => each.verb == "consult")
    files = tables.flat_map(each => meaning(each.name, at_start))
    @consults.push((step.name, files.flat_map(file => @places[file])))
  }

  for clause in outputs {
    @write(step, meaning(clause.name, at_start)[0], bag, clause.verb == "append")
  }

  for destination in step.destinations {
    place = "what was sent to {destination}"
    @write(step, place, bag, true)
    @sends.push(Send { step: step.name, destination, bag })
    if step.policy == "only" { @alerts.push((place, bag)) }
  }

  if step.destinations.is_empty() and outputs.is_empty() and inputs.size > 0 {
    @write(step, "what step {step.name} processed", bag, true)
  }

  for clause in step.clauses {
    if deletes(clause, crashes) {
      for file in meaning(clause.name, at_start) { @places.swap_remove(file) }
    }
  }

  for clause in step.clauses {
    for file in meaning(clause.name, at_start) {
      fate = if clause.verb == "delete" and not before.has(file) {
        "not there"
      } else if @places.has(file) {
        "kept"
      } else {
        "deleted"
      }

      @diary.push("{clause.verb} {file} {fate}")
    }
  }

  for destination in step.destinations { @diary.push("send {destination}") }

  if not crashes { @finished.add(step.name) }
}

fn State.write(edit self, step: ModelStep, place: Str, bag: Bag, keeps_old: Bool) {
  if not keeps_old { @places.swap_remove(place) }
  @places.get_or_insert(place, []).extend(bag)
  @writers[place] = step.name
}

// Returns how each step ended.
fn State.run(edit self, night: Night, run: ModelRun) -> List<Text> {
  at_start = @places.keys()
  var endings = List<Text>(), codes = Map<Text, Int>()
  for at, step in steps_for(night, run) {
    is_wanted = at >= run.start
      and not endings.has("blocked")
      and (step.policy == "even" or (step.policy == "only") == endings.has("crashed"))
      and step.guards.all(guard => is_true(guard, codes) == (guard.word == "when"))
    code = run.outcomes.get(step.name) else night.normal.get(step.name) else 0
    ending = if not is_wanted {
      "skipped"
    } else if not @can_start(step, at_start) {
      "blocked"
    } else if code < 0 {
      "crashed"
    } else {
      "returned {code}"
    }

    endings.push(ending)
    @diary.push("{step.name} {ending}")
    if ending is "skipped" | "blocked" { continue }

    @work(step, at_start, code < 0)
    if code >= 0 {
      codes[step.name] = code
      codes["maxrc"] = max(codes.get("maxrc") else 0, code)
    }
  }

  before = @files()
  @tidy(night)
  @diary.push("expired {before.filter(file => not @places.has(file)).join(" ")}")
  @diary.push("retained {@files().join(" ")}")
  endings
}

fn State.files(self) -> List<Text> {
  @places.keys().filter(name => not name.contains(" ")).sorted()
}

fn is_true(guard: Guard, codes: Map<Text, Int>) -> Bool {
  guard.alternatives.any(checks => checks.all(check => passes(check, codes)))
}

fn passes(check: Check, codes: Map<Text, Int>) -> Bool {
  code = codes.get(check.subject) else return false
  value = check.value.to_int() else panic("a night's codes are numbers")
  signs = if code < value { "< <= !=" } else if code > value { "> >= !=" } else { "= <= >=" }
  signs.words().has(check.sign)
}

fn State.tidy(edit self, night: Night) {
  @places.retain((name, _) => not name.starts_with("&"))
  for group, limit in night.limits {
    for age, number in newest_first(@places.keys(), group) {
      if age >= limit { @places.swap_remove("{group}#{number}") }
    }
  }
}

fn State.receive(edit self, file: Str, number: Int) {
  @places[file] = [("{file} (arrived before run {number})", true)]
  @writers.swap_remove(file)
}

fn tally(bag: Bag, input: Str, is_whole: Bool) -> Int {
  bag.count(item => item.0 == input and item.1 == is_whole)
}

fn inputs_of(bag: Bag) -> List<Text> { Set.of(bag.map(item => item.0)).keys() }

fn State.listing(self) -> List<Text> {
  @places
    .map((place, bag) => {
      inputs_of(bag)
        .map(input => "{place}: {input} {tally(bag, input, true)}+{tally(bag, input, false)}")
    })
    .flat_map(lines => lines)
    .sorted()
}

// A result's name and contents. Those that arrivals pushed out of a group can share a name.
type Results = List<(Text, Bag)>

// `produced` is what the clean run left, and `clean` is that with the script's arrivals.
fn results_of(produced: State, clean: State) -> Results {
  var results: Results = []
  for place, wanted in produced.places {
    if not produced.writers.has(place) { continue }

    (group, digits) = place.cut('#')
    name = if digits?.to_int() is some(number) {
      "{group}({-newest_first(clean.places.keys(), group).count(other => other > number)})"
    } else {
      place
    }

    results.push((name, wanted))
  }

  results
}

fn State.holding(self, name: Str) -> Bag {
  meaning(name, @places.keys()).flat_map(place => @places.get(place) else [])
}

fn extras(name: Str, wanted: Bag, found: Bag) -> List<Text> {
  inputs_of(found).filter_map(input => {
    due = tally(wanted, input, true)
    if found.count(item => item.0 == input) <= due { return none }
    "{if due == 0 { "unexpected" } else { "twice" }} {input} in {name}"
  })
}

fn miscounts(name: Str, wanted: Bag, found: Bag) -> List<Text> {
  missed = inputs_of(wanted).filter(input => tally(found, input, true) < tally(wanted, input, true))
  missed.map(input => "missed {input} in {name}") + extras(name, wanted, found)
}

fn State.sent_by(self, step: Str, destination: Str) -> Bag {
  @sends
    .filter(send => send.step == step and send.destination == destination)
    .flat_map(send => send.bag)
}

fn State.result_faults(self, results: Results, clean: State) -> List<Text> {
  var faults = results.flat_map(((name, wanted)) => miscounts(name, wanted, @holding(name)))
  senders = Set.of(clean.sends.map(send => (send.step, send.destination)))
  for (step, destination) in senders {
    is_shared = senders.any(other => other.1 == destination and other.0 != step)
    if is_shared and not faults.any(fault => fault.ends_with(" was sent to {destination}")) {
      name = "what step {step} sent to {destination}"
      faults.append(miscounts(name, clean.sent_by(step, destination), @sent_by(step, destination)))
    }
  }

  for (step, wanted) in clean.consults {
    latest = @consults.last_where(each => each.0 == step) else continue
    faults.append(miscounts("what step {step} consulted", wanted, latest.1))
  }

  faults
}

fn is_real(input: Str, clean: State) -> Bool {
  step = input.strip_prefix("the data from step ") else return true
  clean.finished.has(step)
}

fn State.other_faults(self, results: Results, clean: State) -> List<Text> {
  destinations = @places.keys().filter(name => name.starts_with("what "))
  retained = clean.files().map(file => if file.has('#') { "{file.cut('#').0}(0)" } else { file })
  var faults = List<Text>()
  for name in Set.of(destinations + retained) {
    is_written = meaning(name, @places.keys()).any(place => @writers.has(place))
    if results.any(result => result.0 == name) or not is_written { continue }

    found = @holding(name).filter(item => is_real(item.0, clean))
    faults.append(extras(name, clean.holding(name), found))
  }

  faults
}

fn State.lost_arrivals(self, clean: State) -> List<Text> {
  arrivals = clean.files().flat_map(file => inputs_of(clean.places[file]))
  arrivals
    .filter(
      input => input.contains("arrived") and @places.all((_, bag) => tally(bag, input, true) == 0)
    )
    .map(input => "missed {input} anywhere")
}

// Unsends each alert, apart from any real data in it.
fn State.forget_alerts(edit self, clean: State) {
  for (place, bag) in @alerts {
    edit held = @places[place]
    for item in bag {
      if not is_real(item.0, clean) {
        _ = held.remove(held.find(item) else panic("an alert was delivered"))
      }
    }
  }
}

// Returns whether a plain file arrives that the job neither declares nor has in a step.
fn has_stray_arrival(night: Night) -> Bool {
  named = flatten(night.steps, night).flat_map(step => step.clauses.map(clause => clause.name))
  night.runs.flat_map(run => run.changes).any(change => {
    change.verb == "arrive"
      and not change.file.has('#')
      and not State.at_dusk().places.has(change.file)
      and not named.has(change.file)
  })
}

pub fn account(night: Night) -> Account {
  if has_stray_arrival(night) { fail Refusal.stray_arrival }

  var clean = State.at_dusk(), state = State.at_dusk(), lines = List<Text>(), failed = false
  if clean.run(night, ModelRun {}).has("blocked") { fail Refusal.broken_job }

  produced = copy clean
  for index, run in night.runs {
    for change in run.changes {
      if change.verb == "arrive" {
        clean.receive(change.file, index + 1)
        state.receive(change.file, index + 1)
      } else if state.places.swap_remove(change.file) is none {
        fail Refusal.nothing_to_remove
      }
    }

    endings = state.run(night, run)
    failed = endings.has("crashed") or endings.has("blocked")
    lines.append(endings + state.listing())
  }

  clean.tidy(night)
  state.forget_alerts(clean)
  results = results_of(produced, clean)
  result_faults = state.result_faults(results, clean)
  faults =
    (result_faults + state.other_faults(results, clean) + state.lost_arrivals(clean)).sorted()

  // Only the results and the differences decide whether a night is safe.
  is_same = state.listing() == clean.listing() and state.finished.has_all(clean.finished)
  verdict = if failed {
    "unfinished"
  } else if is_same and result_faults.is_empty() {
    "safe"
  } else if faults.size > 0 {
    "unsafe"
  } else {
    "differs"
  }

  Account { verdict, facts: lines + faults, diary: state.diary }
}

// Returns the run book's lines, without the reasons.
pub fn run_book(night: Night) -> List<Text> {
  if has_stray_arrival(night) { fail Refusal.stray_arrival }

  var clean = State.at_dusk()
  endings = clean.run(night, ModelRun {})
  if endings.has("blocked") { fail Refusal.broken_job }

  names = flatten(night.steps, night).map(step => step.name)
  var lines = List<Text>()
  for crashed, name in names {
    if endings[crashed] == "skipped" { continue }

    crash = ModelRun { outcomes: Map.of_pairs([(name, -1)]) }
    tries = tries_after(night, crash, crashed)
    verdicts = tries.map(restart => account(Night { ..night, runs: [crash, restart] }).verdict)
    verdict = ["safe", "differs", "unsafe", "unfinished"].first_where(each => verdicts.has(each))
      else panic("every try has a verdict")
    lines.push("If {name} crashes: {verdict.upper_ascii()}")
    if verdict is "unsafe" | "unfinished" {
      lines.push("  No safe restart was found.")
      continue
    }

    best = tries[verdicts.find(verdict) else panic("a try has this verdict")]
    lines.push("  restart from {names[best.start]}")
    for change in best.changes { lines.push("  {change.verb} {change.file}") }
    for line in best.overrides { lines.push("  use {line.first} for {line.second}") }
  }

  lines
}

fn tries_after(night: Night, crash: ModelRun, crashed: Int) -> List<ModelRun> {
  arrivals = night.runs.flat_map(run => run.changes).filter(change => change.verb == "arrive")
  declared = State.at_dusk().files()
  var state = State.at_dusk(), tries = List<ModelRun>()
  _ = state.run(night, crash)
  for change in arrivals { state.receive(change.file, 2) }

  for start in reverse 0..crashed + 1 {
    below = flatten(night.steps, night)[start..].map(step => step.name)
    outputs = state.files().filter(file => {
      state.writers.get(file) is some(writer) and below.has(writer) and not declared.has(file)
    })

    // The second key puts G#9 before G#10.
    for removed in [[], outputs.sorted_by(file => (file.cut('#').0, file.size))] {
      left = state.files().filter(file => not removed.has(file))
      overrides = relative_names(night, start).filter_map(name => {
        was = try meaning(name, declared).first()
        if meaning(name, left).has(was) { none } else { ModelOverride { first: was, second: name } }
      })

      removals = removed.map(file => ModelChange { verb: "remove", file })
      tries.push(ModelRun { start, changes: arrivals + removals, overrides })
    }
  }

  tries
}
