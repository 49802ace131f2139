// Plays a script against a job, and plays a clean night to compare it with.
part real_data

import ./contents { Contents, Extent, Input }
import ./files { File }
import ./job { Job }
import ./runs { Run, Setup, has_no_alert_steps, is_run_of, is_tidied }
import ./script { Attempt, Change, ChangeKind, Script }
import ./source { Mistake }
import ./world { Destination, Entry, Obstacle, Outcomes, World, has_same_alerts, has_same_history }

// A run, and the world as that run left it.
pub data Played { attempt: Attempt, run: Run, world: World }

pub data Rehearsal { clean: CleanNight, first: Played, restarts: List<Played> }

pub fn Rehearsal.last(self) -> read Played {
  claim identical(result, if @restarts.size == 0 { @first } else { @restarts[@restarts.size - 1] })

  @restarts.last() else @first
}

// Returns whether a step returned a code in any of the runs.
pub fn Rehearsal.has_finished(self, step: Str) -> Bool {
  @first.run.codes.has(step) or @restarts.any(played => played.run.codes.has(step))
}

// What should have happened.
pub type CleanNight {
  pub readonly run: Run,
  pub readonly produced: World,  // as the run left it
  pub readonly world: World,     // once the script's files have arrived
}
  // All that it delivers is real data, so none of its payments can be excused as an alert.
  claim every destination: Destination, input: Input {
    if @world.count_sent(destination, input, :whole) > 0 { is_real_data(input, self) }
  }

// The job can't get through a clean night, so there is nothing to compare a restart with.
pub data BrokenJob { step: Text, obstacle: Obstacle }

// The last line that names a file decides whether it's there, and other files are left alone.
spec fn has_changed(before: World, after: World, changes: [Change], number: Int) -> Bool {
  has_same_history(before, after) and every file: File {
    match last_change(changes, file) {
      some(:arrive) => after.files.get(file) is some(entry)
        and entry.origin == :arrived(number)
        and every input: Input, extent: Extent {
          entry.contents.count(input, extent)
            == Int(input == :arrived(file, number) and extent is :whole)
        }
      some(:remove) => not after.files.has(file)
      none => identical(after.files.get(file), before.files.get(file))
    }
  }
}

spec fn last_change(changes: [Change], file: File) -> ChangeKind? {
  last = try changes.last()
  if last.file == file { last.kind } else { last_change(changes[..changes.size - 1], file) }
}

// Whether this is the attempt's run, made after its changes to the world that it was given.
spec fn is_play_of(
  played: Played,
  job: Job,
  normal: Outcomes,
  attempt: Attempt,
  number: Int,
  given: World,
) -> Bool {
  played.run.stages.first() is some(opening)
    and has_changed(given, opening.world, attempt.changes, number)
    and is_run_of(played.run, job, setup_for(normal, attempt), opening.world, played.world)
}

// Whether this is a run from the top with the normal codes, in which no step was unable to start.
spec fn is_clean_run(clean: CleanNight, job: Job, normal: Outcomes) -> Bool {
  is_run_of(clean.run, job, Setup { outcomes: normal }, World.before(job), clean.produced)
    and every ending in clean.run.endings { ending is not :blocked(_) }
}

// The number of the last run before which a file arrives.
spec fn last_arrival(batches: [List<Change>], file: File) -> Int? {
  last = try batches.last()
  if is_arriving(last, file) { return batches.size + 1 }
  last_arrival(batches[..batches.size - 1], file)
}

pub spec fn is_arriving(changes: [Change], file: File) -> Bool {
  any change in changes { change.kind is :arrive and change.file == file }
}

// A file that arrives holds a whole copy of its last arrival, and other files are left alone.
spec fn has_received(before: World, after: World, batches: [List<Change>]) -> Bool {
  every file: File {
    match last_arrival(batches, file) {
      some(number) => holds_arrival(after, file, number)
      none => identical(after.files.get(file), before.files.get(file))
    }
  }
}

spec fn holds_arrival(world: World, file: File, number: Int) -> Bool {
  world.files.get(file) is some(entry) and every input: Input, extent: Extent {
    entry.contents.count(input, extent) == Int(
      input is :arrived(arrived, run) and arrived == file and run == number and extent is :whole
    )
  }
}

// Whether a clean night retains what its run left and all that arrives, within its groups' limits.
spec fn has_arrivals(clean: CleanNight, job: Job, batches: [List<Change>]) -> Bool {
  any received: World {
    has_received(clean.produced, received, batches) and is_tidied(job, received, clean.world)
  }
}

pub fn rehearse(job: Job, script: Script) -> Rehearsal {
  // Nothing in the script but its `normally` lines can change what the results should be.
  claim if succeeds {
    is_clean_run(result.clean, job, script.normal)
      and has_same_history(result.clean.produced, result.clean.world)
  }

  // No arrival is left out of the clean night, so none can be lost unnoticed.
  claim if succeeds {
    has_arrivals(result.clean, job, script.restarts.map(each => each.changes))
  }

  // Each of the script's runs is played in turn, on what the one before it left.
  claim if succeeds {
    is_play_of(result.first, job, script.normal, script.first, 1, World.before(job))
      and result.restarts.size == script.restarts.size
      and every at, played in result.restarts {
        previous = if at == 0 { result.first } else { result.restarts[at - 1] }
        is_play_of(played, job, script.normal, script.restarts[at], at + 2, previous.world)
      }
  }

  // An override reaches neither the clean night nor any run but its own.
  claim if succeeds {
    result.clean.run.meanings.overrides.is_empty()
      and identical(result.first.run.meanings.overrides, script.first.overrides)
      and every at, played in result.restarts {
        identical(played.run.meanings.overrides, script.restarts[at].overrides)
      }
  }

  // Only a step that runs only after a crash can get anything excused.
  claim if succeeds and has_no_alert_steps(job) { not result.last().world.has_alerts() }

  clean = clean_night(job, script.normal, script.restarts.map(each => each.changes))
  var world = World.before(job)
  first = play(job, script.normal, script.first, 1, edit world)
  var restarts = List<Played>()
  for index, attempt in script.restarts {
    invariant if has_no_alert_steps(job) { has_same_alerts(World.before(job), world) }
    invariant restarts.size == index and identical(world, (restarts.last() else first).world)
    invariant every at, played in restarts {
      previous = if at == 0 { first } else { restarts[at - 1] }
      is_play_of(played, job, script.normal, script.restarts[at], at + 2, previous.world)
    }

    restarts.push(play(job, script.normal, attempt, index + 2, edit world))
  }

  Rehearsal { clean, first, restarts }
}

pub fn play(
  job: Job,
  normal: Outcomes,
  attempt: Attempt,
  number: Int,
  edit world: World,
) -> Played {
  claim if succeeds {
    is_play_of(result, job, normal, attempt, number, old world) and identical(result.world, world)
  }

  claim if succeeds and has_no_alert_steps(job) { has_same_alerts(old world, world) }

  make_changes(attempt.changes, number, edit world)
  run = runs.perform(job, setup_for(normal, attempt), number, edit world)
  Played { attempt, run, world }
}

// Makes the changes that come before the run with this number.
pub fn make_changes(changes: [Change], number: Int, edit world: World) {
  claim if succeeds { has_changed(old world, world, changes, number) }

  // No step counts as the writer of a file that has just arrived.
  claim if succeeds {
    every change in changes {
      world.files.get(change.file)?.origin is not some(:written(_))
    }
  }

  for change in changes {
    match change.kind {
      :arrive => receive(edit world, change.file, number)
      :remove => if world.files.swap_remove(change.file) is none {
        fail Mistake {
          line: change.line else panic("a run book only removes files that are there"),
          message: "there is no {change.file} to remove before run {number}",
        }
      }
    }
  }
}

fn setup_for(normal: Outcomes, attempt: Attempt) -> Setup {
  claim result.start == attempt.start and identical(result.overrides, attempt.overrides)
  claim every step: Text {
    result.outcomes.get(step) == (attempt.outcomes.get(step) else normal.get(step))
  }

  var outcomes = normal
  for step, outcome in attempt.outcomes { outcomes[step] = outcome }
  Setup { start: attempt.start, outcomes, overrides: attempt.overrides }
}

// `batches` has the changes that come before each restart, of which only the arrivals are made.
pub fn clean_night(job: Job, normal: Outcomes, batches: [List<Change>]) -> CleanNight {
  claim if succeeds {
    is_clean_run(result, job, normal) and has_same_history(result.produced, result.world)
  }

  claim if succeeds { has_arrivals(result, job, batches) }

  var world = World.before(job)
  run = runs.perform(job, Setup { outcomes: normal }, 1, edit world)
  for at, ending in run.endings {
    if ending is :blocked(obstacle) { fail BrokenJob { step: job.steps[at].name, obstacle } }
  }

  produced = copy world

  // Removals are repairs, which a clean night has no need of.
  for index, changes in batches {
    invariant has_received(produced, world, batches[..index])

    spec earlier = world
    for at, change in changes {
      invariant every file: File {
        if is_arriving(changes[..at], file) {
          holds_arrival(world, file, index + 2)
        } else {
          identical(world.files.get(file), earlier.files.get(file))
        }
      }

      if change.kind is :arrive { receive(edit world, change.file, index + 2) }
    }
  }

  _ = runs.discard_expired(job, edit world)
  CleanNight { run, produced, world }
}

fn receive(edit world: World, file: File, before_run: Int) {
  contents = Contents.only(:arrived(file, before_run))
  world.files[file] = Entry { contents, origin: :arrived(before_run) }
}
