// Plays a script against a job, and plays a clean night to compare it with.

import ./contents { Contents }
import ./files { File }
import ./job { Job }
import ./runs { Plan, Run }
import ./script { Attempt, Script }
import ./source { Mistake }
import ./world { Entry, Obstacle, World }

// A run, and the world as that run left it.
pub data Played { attempt: Attempt, run: Run, world: World }

pub data Rehearsal { clean: CleanNight, first: Played, restarts: List<Played> }

pub fn Rehearsal.last(self) -> read Played { @restarts.last() else @first }

// Returns whether a step returned a code in any of the runs.
pub fn Rehearsal.has_finished(self, step: Str) -> Bool {
  @first.run.codes.has(step) or @restarts.any(played => played.run.codes.has(step))
}

// What should have happened. The script's files arrive after this run has ended.
pub data CleanNight { run: Run, world: World }

// The job can't get through a clean night, so there is nothing to compare a restart with.
pub data BrokenJob { step: Text, obstacle: Obstacle }

pub fn rehearse(job: Job, script: Script) -> Rehearsal {
  clean = clean_night(job, script)
  var world = World.before(job)
  first = play(job, script, script.first, 1, edit world)
  var restarts = List<Played>()
  for index, attempt in script.restarts {
    restarts.push(play(job, script, attempt, index + 2, edit world))
  }

  Rehearsal { clean, first, restarts }
}

fn play(job: Job, script: Script, attempt: Attempt, number: Int, edit world: World) -> Played {
  for change in attempt.changes {
    match change.kind {
      :arrive => receive(edit world, change.file, number)
      :remove => if world.files.swap_remove(change.file) is none {
        fail Mistake {
          line: change.line,
          message: "there is no {change.file} to remove before run {number}",
        }
      }
    }
  }

  var outcomes = script.normal
  for step, outcome in attempt.outcomes { outcomes[step] = outcome }
  run = runs.perform(job, Plan { start: attempt.start, outcomes }, number, edit world)
  Played { attempt, run, world }
}

fn clean_night(job: Job, script: Script) -> CleanNight {
  var world = World.before(job)
  run = runs.perform(job, Plan { outcomes: script.normal }, 1, edit world)
  for at, ending in run.endings {
    if ending is :blocked(obstacle) { fail BrokenJob { step: job.steps[at].name, obstacle } }
  }

  // Removals are repairs, which a clean night has no need of.
  for index, attempt in script.restarts {
    for change in attempt.changes {
      if change.kind is :arrive { receive(edit world, change.file, index + 2) }
    }
  }

  _ = runs.discard_expired(job, edit world)
  CleanNight { run, world }
}

fn receive(edit world: World, file: File, before_run: Int) {
  contents = Contents.only(:arrived(file, before_run))
  world.files[file] = Entry { contents, origin: :arrived(before_run) }
}
