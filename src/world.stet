// The files and the outside destinations, and what one step does to them.
part counting

import ./conditions { ReturnCode }
import ./contents { Contents, Extent, Input }
import ./files { File, Generations, Meanings, Name }
import ./job { Access, Fate, Job, Step, Use }

// Where a file's latest contents came from.
pub type Origin = initial | arrived(before_run: Int) | written(Writer)

pub data Writer { step: Text, run: Int, crashed: Bool }

pub data Entry { contents: Contents, origin: Origin }

// Somewhere that data can't be taken back from. A step that reads but has nowhere to write is its
// own destination, so that what it processes is still counted.
pub type Destination = named(Text) | step(Text)

pub Destination is Shown {
  fn text(self) -> Text {
    match self {
      :named(name) => "what was sent to {name}"
      :step(name) => "what step {name} processed"
    }
  }
}

// Returns the name of the destination, or of the step that is one.
pub fn Destination.name(self) -> Str {
  match self {
    :named(name) | :step(name) => name
  }
}

// A world is copied for each run and each try of a run book. Its records of deliveries and consults
// are frozen, so that the copies share those that don't change.
pub data World {
  files: Map<File, Entry> = Map(),
  sent: Map<Destination, Frozen<Deliveries>> = Map(),
  consulted: Map<Text, Frozen<Contents>> = Map(),  // what each step consulted when it last returned
}

// What one destination has received.
pub data Deliveries {
  total: Contents = Contents {},
  alerts: Contents = Contents {},                // the part that was sent as alerts
  by_step: Map<Text, Frozen<Contents>> = Map(),  // the part from each step's `send` lines
}

// Whether two worlds differ only in their files.
pub spec fn has_same_history(before: World, after: World) -> Bool {
  identical(after, World { ..before, files: after.files })
}

pub fn World.before(job: Job) -> World {
  // The night begins with just the declared files, each of which is one whole input.
  claim result.sent.is_empty() and result.consulted.is_empty()
  claim every file: File { result.files.has(file) == job.existing.has(file) }
  claim every file in job.existing {
    every input: Input, extent: Extent {
      result.count_in(file, input, extent) == Int(input == :initial(file) and extent is :whole)
    }
  }

  var world = World {}
  for file in job.existing {
    world.files[file] = Entry { contents: Contents.only(:initial(file)), origin: :initial }
  }

  world
}

pub fn World.file_list(self) -> List<File> {
  claim every file, _ in @files { result.has(file) }

  @files.keys().sorted_by(file => file.sort_key())
}

pub fn World.sent_by(self, step: Str, destination: Destination) -> Contents {
  claim every input: Input, extent: Extent {
    result.count(input, extent) == @deliveries_to(destination).count_from(step, input, extent)
  }

  held = @sent.get(destination)?.by_step.get(step) else return Contents {}
  held.value
}

pub fn World.has_alerts(self) -> Bool {
  claim result == any destination, _ in @sent { @was_alerted(destination) }

  @sent.any((_, received) => not received.alerts.is_empty())
}

pub fn World.generations(self) -> Generations {
  claim identical(result, Generations.among(@files.keys()))

  Generations.among(@files.keys())
}

// One file of a step. `found` is none if the file didn't exist when the step began.
pub data Binding { use: Use, file: File, found: Origin? }

pub spec fn are_resolved_by(bindings: [Binding], meanings: Meanings) -> Bool {
  every binding in bindings { meanings.resolve(binding.use.name).has(binding.file) }
}

// The bindings have every file that the step's lines name, with that line's fates, and no others.
pub spec fn are_files_of(bindings: [Binding], step: Step, meanings: Meanings) -> Bool {
  are_resolved_by(bindings, meanings)
    and (every binding in bindings { step.file_uses.has(binding.use) })
    and every use in step.file_uses {
      every file in meanings.resolve(use.name) {
        any binding in bindings { binding.use == use and binding.file == file }
      }
    }
}

// Each line's files are listed once and in order, so that none is read or written an extra time.
pub spec fn are_in_order(bindings: [Binding], step: Step, meanings: Meanings) -> Bool {
  bindings.map(binding => (binding.use, binding.file))
    == step.file_uses.flat_map(use => meanings.resolve(use.name).map(file => (use, file)))
}

pub spec fn can_start(step: Step, world: World, meanings: Meanings) -> Bool {
  every use in step.file_uses { is_usable(use.access, meanings.resolve(use.name), world) }
}

spec fn is_usable(access: Access, meant: [File], world: World) -> Bool {
  match access {
    :read | :consult => meant.size > 0 and every file in meant { world.files.has(file) }
    :create => meant.size > 0 and every file in meant { not world.files.has(file) }
    :append | :replace => meant.size > 0
    :delete => true
  }
}

// Why a step can't start.
pub type Obstacle = no_generation(Name) | missing(Name, File) | already_exists(Name, File)

// Finds the files that a step would use, and fails if it can't start.
pub fn World.bind(self, step: Step, meanings: Meanings) -> List<Binding> {
  claim succeeds == can_start(step, self, meanings)
  claim if succeeds { are_files_of(result, step, meanings) }
  claim if succeeds { are_in_order(result, step, meanings) }

  var bindings = List<Binding>()
  for at, use in step.file_uses {
    // The prover can do without this, but only by a much longer search.
    invariant bindings.map(binding => (binding.use, binding.file)) == step.file_uses[..at].flat_map(
      each => meanings.resolve(each.name).map(file => (each, file))
    )

    meant = meanings.resolve(use.name)
    if meant.is_empty() and use.access is not :delete { fail Obstacle.no_generation(use.name) }

    for file in meant {
      found = @files.get(file)?.origin
      if use.access.needs_file and found is none { fail Obstacle.missing(use.name, file) }
      if use.access is :create and found is not none {
        fail Obstacle.already_exists(use.name, file)
      }

      bindings.push(Binding { use, file, found })
    }
  }

  bindings
}

pub type Outcome = returns(ReturnCode) | crashes

// How steps end, by their names.
pub type Outcomes = Map<Text, Outcome>

pub fn fate(use: Use, outcome: Outcome) -> Fate {
  match outcome {
    :returns(_) => use.on_return
    :crashes => use.on_crash
  }
}

spec fn is_deleted(file: File, bindings: [Binding], outcome: Outcome) -> Bool {
  any binding in bindings {
    binding.file == file
      and (if outcome is :crashes { binding.use.on_crash } else { binding.use.on_return })
        is :delete
  }
}

spec fn is_written(file: File, bindings: [Binding]) -> Bool {
  any binding in bindings {
    binding.file == file and binding.use.access is :create | :append | :replace
  }
}

// A file is gone if any use deletes it after this ending. Otherwise it's there, and marked as
// written, if the step wrote it, and exactly as it was if the step didn't.
pub spec fn has_met_fates(
  before: World,
  after: World,
  bindings: [Binding],
  outcome: Outcome,
) -> Bool {
  every file: File {
    if is_deleted(file, bindings, outcome) {
      not after.files.has(file)
    } else if is_written(file, bindings) {
      after.files.get(file)?.origin is some(:written(_))
    } else {
      identical(after.files.get(file), before.files.get(file))
    }
  }
}

// Runs a step that has started. Everything that it reads flows into everything that it writes.
pub fn World.execute(edit self, step: Step, bindings: [Binding], outcome: Outcome, run: Int) {
  claim has_met_fates(old self, self, bindings, outcome)
  claim has_passed_on(old self, self, step, bindings, outcome)
  claim has_noted_alerts(old self, self, step)
  claim has_noted_sender(old self, self, step, bindings, outcome)
  claim has_noted_consults(old self, self, step, bindings, outcome)

  // A step's data can only enter the night whole when that step returns.
  claim every name: Text {
    if (old self).lacks_data_from(name) and (name != step.name or outcome is :crashes) {
      @lacks_data_from(name)
    }
  }

  crashed = outcome is :crashes
  taken_in = @intake(step, bindings)
  output = if crashed { taken_in.cut_short() } else { taken_in }

  if not crashed and step.depends_on_consults() {
    @consulted[step.name] = Frozen.of(@contents_for(:consult, bindings))
  }

  @deliver(step, output)
  @write_files(bindings, output, :written(Writer { step: step.name, run, crashed }))
  @delete_files(bindings, outcome)
}

fn World.intake(self, step: Step, bindings: [Binding]) -> Contents {
  claim every input: Input, extent: Extent {
    result.count(input, extent) == @count_read(step, bindings, input, extent)
  }

  if not step.reads() { return Contents.only(:made_by(step.name)) }

  var taken_in = @contents_for(:read, bindings)
  if step.is_update() { taken_in.add(Contents.only(:made_by(step.name))) }
  taken_in
}

// Adds up the files that a step reads, or those that it consults.
fn World.contents_for(self, access: Access, bindings: [Binding]) -> Contents {
  claim every input: Input, extent: Extent {
    result.count(input, extent) == @count_for(access, bindings, input, extent)
  }

  var total = Contents {}
  for at, binding in bindings {
    invariant every input: Input, extent: Extent {
      total.count(input, extent) == @count_for(access, bindings[..at], input, extent)
    }

    if binding.use.access == access {
      entry = @files.get(binding.file) else panic("a step only starts if its inputs exist")
      total.add(entry.contents)
    }
  }

  total
}

fn World.deliver(edit self, step: Step, output: Contents) {
  claim every destination: Destination {
    before = (old self).deliveries_to(destination)
    has_gained(
      before,
      @deliveries_to(destination),
      step,
      output,
      count_deliveries(step, destination),
    )
  }

  recipients = destinations(step)
  for at, recipient in recipients {
    invariant every destination: Destination {
      before = (old self).deliveries_to(destination)
      times = recipients[..at].count_of(destination)
      has_gained(before, @deliveries_to(destination), step, output, times)
    }

    edit received = @sent.get_or_insert_by(recipient, () => Frozen.of(Deliveries {}))
    received.edit_value(each => each.add(step, output))
  }
}

fn Deliveries.add(edit self, step: Step, output: Contents) {
  claim has_gained(old self, self, step, output, 1)

  @total.add(output)
  if step.sends_alerts() { @alerts.add(output) }
  if step.sends() {
    edit share = @by_step.get_or_insert(step.name, Frozen.of(Contents {}))
    share.edit_value(held => held.add(output))
  }
}

fn World.write_files(edit self, bindings: [Binding], output: Contents, origin: Origin) {
  claim every file: File, input: Input, extent: Extent {
    @count_in(file, input, extent) == count_written(
      file,
      bindings,
      (old self).count_in(file, input, extent),
      output.count(input, extent),
    )
  }

  claim every file: File {
    if is_written(file, bindings) {
      @files.get(file)?.origin == origin
    } else {
      identical(@files.get(file), (old @files).get(file))
    }
  }

  for at, binding in bindings {
    invariant every file: File {
      if is_written(file, bindings[..at]) {
        @files.get(file)?.origin == origin
      } else {
        identical(@files.get(file), (old @files).get(file))
      }
    }

    if binding.use.access is :append and edit @files.get(binding.file) is some(entry) {
      entry.contents.add(output)
      entry.origin = origin
    } else if binding.use.access.writes {
      @files[binding.file] = Entry { contents: output, origin }
    }
  }
}

fn World.delete_files(edit self, bindings: [Binding], outcome: Outcome) {
  claim every file: File {
    if is_deleted(file, bindings, outcome) {
      not @files.has(file)
    } else {
      identical(@files.get(file), (old @files).get(file))
    }
  }

  for binding in bindings {
    if fate(binding.use, outcome) is :delete { @files.swap_remove(binding.file) }
  }
}

fn destinations(step: Step) -> List<Destination> {
  claim every destination: Destination {
    result.count_of(destination) == count_deliveries(step, destination)
  }

  if step.only_reads() { return [:step(step.name)] }
  step.sends_to.map(name => Destination.named(name))
}
