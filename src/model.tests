// A plain model of README.md's rules. It works on text and small numbers, and calls nothing of the
// program's.
import ./nights { Guard, ModelRun, ModelStep, Night }

// Each item is an input's name and whether this copy of it is whole.
type Bag = List<(Text, Bool)>

// `places` has the destinations as well as the files.
data State { places: Map<Text, Bag>, written: Set<Text> = Set(), finished: Set<Int> = Set() }

fn State.at_dusk() -> State {
  var places = Map<Text, Bag>()
  for name in ["A", "G#2", "G#4"] { places[name] = [(name, true)] }
  State { places }
}

fn State.newest_first(self) -> List<Int> {
  @places.keys().filter_map(name => name.strip_prefix("G#")?.to_int()).sorted().reversed()
}

fn meaning(name: Str, newest_first: [Int]) -> List<Text> {
  if name == "G(all)" { return newest_first.map(number => "G#{number}") }
  offset = name.trim_prefix("G(").trim_suffix(")").to_int() else return [name]
  if offset > 0 { return ["G#{(newest_first.first() else 0) + offset}"] }
  if -offset < newest_first.size { ["G#{newest_first[-offset]}"] } else { [] }
}

fn State.can_start(self, step: ModelStep, numbers: [Int]) -> Bool {
  step.clauses.all(clause => {
    files = meaning(clause.name, numbers)
    match clause.verb {
      "delete" => true
      "read" | "consult" => files.size > 0 and files.all(file => @places.has(file))
      "create" => files.size > 0 and not @places.has(files[0])
      else => files.size > 0
    }
  })
}

fn State.work(edit self, step: ModelStep, at: Int, numbers: [Int], crashes: Bool) {
  inputs =
    step.clauses.filter(each => each.verb == "read").flat_map(each => meaning(each.name, numbers))
  var bag: Bag = inputs.flat_map(file => @places[file])
  if inputs.is_empty() { bag.push(("the data from step s{at}", true)) }
  for edit item in bag { item.1 = item.1 and not crashes }

  outputs = step.clauses.filter(each => each.verb is "create" | "append" | "replace")
  for clause in outputs {
    @write(meaning(clause.name, numbers)[0], bag, clause.verb == "append")
  }

  if step.sends {
    @write("what was sent to BANK", bag, true)
  } else if outputs.is_empty() and inputs.size > 0 {
    @write("what step s{at} processed", bag, true)
  }

  for clause in step.clauses {
    if (if crashes { clause.on_crash } else { clause.on_return }) == "delete" {
      for file in meaning(clause.name, numbers) { @places.swap_remove(file) }
    }
  }

  if not crashes { @finished.add(at) }
}

fn State.write(edit self, place: Str, bag: Bag, keeps_old: Bool) {
  if not keeps_old { @places.swap_remove(place) }
  @places.get_or_insert(place, []).extend(bag)
  @written.add(place)
}

// Returns how each step ended.
fn State.run(edit self, night: Night, run: ModelRun) -> List<Text> {
  numbers = @newest_first()
  var endings = List<Text>(), codes = Map<Int, Int>()
  for at, step in night.steps {
    is_wanted = at >= run.start
      and not endings.has("blocked")
      and (step.policy == "even" or (step.policy == "only") == endings.has("crashed"))
      and (if step.guard is some(guard) { allows(guard, codes) } else { true })
    if not is_wanted {
      endings.push("skipped")
    } else if not @can_start(step, numbers) {
      endings.push("blocked")
    } else {
      code = run.outcomes[at]
      @work(step, at, numbers, code < 0)
      if code >= 0 { codes[at] = code }
      endings.push(if code < 0 { "crashed" } else { "returned {code}" })
    }
  }

  @tidy(night.limit)
  endings
}

fn allows(guard: Guard, codes: Map<Int, Int>) -> Bool {
  seen = codes.filter((at, _) => guard.tested < 0 or at == guard.tested).values()
  if guard.is_unless { not seen.has(8) } else { seen.has(0) and not seen.has(8) }
}

fn State.tidy(edit self, limit: Int) {
  @places.swap_remove("&t")
  for age, number in @newest_first() {
    if age >= limit { @places.swap_remove("G#{number}") }
  }
}

fn State.receive(edit self, run: ModelRun, number: Int) {
  file = run.arrival else return
  @places[file] = [("{file} (arrived before run {number})", true)]
  @written.swap_remove(file)
}

fn tally(bag: Bag, input: Str, is_whole: Bool) -> Int {
  bag.count(item => item.0 == input and item.1 == is_whole)
}

fn inputs_of(bag: Bag) -> List<Text> { Set.of(bag.map(item => item.0)).keys() }

fn State.listing(self) -> List<Text> {
  @places
    .map((place, bag) => {
      inputs_of(bag)
        .map(input => "{place}: {input} {tally(bag, input, true)}+{tally(bag, input, false)}")
    })
    .flat_map(lines => lines)
    .sorted()
}

fn State.faults(self, clean: State) -> List<Text> {
  var faults = List<Text>()
  for place, wanted in clean.places {
    if not clean.written.has(place) { continue }

    age = clean.newest_first().find_where(number => "G#{number}" == place)
    name = if age is some(back) { "G({-back})" } else { place }
    found: Bag = meaning(name, @newest_first()).flat_map(file => @places.get(file) else [])
    for input in inputs_of(wanted + found) {
      due = tally(wanted, input, true)
      if tally(found, input, true) < due { faults.push("missed {input} in {name}") }
      if found.count(item => item.0 == input) > due {
        faults.push("{if due == 0 { "unexpected" } else { "twice" }} {input} in {name}")
      }
    }
  }

  faults.sorted()
}

// Returns each run's endings and what it left, then the faults, and last the verdict.
pub fn account(night: Night) -> List<Text> {
  var clean = State.at_dusk(), state = State.at_dusk(), lines = List<Text>(), failed = false
  smooth = ModelRun { start: 0, arrival: none, outcomes: night.steps.map(_ => 0) }
  if clean.run(night, smooth).has("blocked") { return ["broken"] }

  for index, run in night.runs {
    clean.receive(run, index + 1)
    state.receive(run, index + 1)
    endings = state.run(night, run)
    failed = endings.has("crashed") or endings.has("blocked")
    lines.append(endings + state.listing())
  }

  clean.tidy(night.limit)
  faults = state.faults(clean)
  is_same = state.listing() == clean.listing() and state.finished.has_all(clean.finished)
  verdict = if failed {
    "unfinished"
  } else if faults.size > 0 {
    "unsafe"
  } else if is_same {
    "safe"
  } else {
    "differs"
  }

  lines + faults + ["{verdict}"]
}
