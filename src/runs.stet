// One run of a job: which steps run, and what is left at the end.

import ./conditions { Codes, Condition, ReturnCode, Subject }
import ./files { File, Generations, count_newer }
import ./job { Job, Step }
import ./world { Binding, Obstacle, Outcome, World, are_resolved_by }

// `start` is the position of the first step to run. A step with no outcome here returns 0.
pub data Plan { start: Size = 0, outcomes: Map<Text, Outcome> = Map() }

pub type Ending = ran(Outcome, List<Binding>) | blocked(Obstacle) | skipped(Skip)

pub type Skip =
  | before_restart
  | run_stopped
  | after_crash
  | no_crash
  | ruled_out(Condition, codes_seen: List<(Subject, ReturnCode?)>)

// A crash lets the steps that ask for it run. A step that can't start stops the run altogether.
pub type Health = sound | crashed | stopped

pub data Run {
  number: Int,
  start: Size,
  generations: Generations,    // as they were when the run began
  endings: List<Ending> = [],  // one for each step of the job
  codes: Codes = Map(),
  health: Health = :sound,
  discarded: List<File> = [],  // the temporary files and old generations deleted at the end
}

spec fn has_returned(ending: Ending, code: Int) -> Bool {
  ending is :ran(:returns(returned), _) and returned == code
}

pub fn perform(job: Job, plan: Plan, number: Int, edit world: World) -> Run {
  claim result.endings.size == job.steps.size

  // Every step's names mean what they meant when this run began.
  claim every ending in result.endings {
    if ending is :ran(_, bindings) { are_resolved_by(bindings, (old world).generations()) }
  }

  // The steps before the restart point are skipped.
  claim every at, ending in result.endings {
    if at < plan.start { ending is :skipped(_) }
  }

  // Only a step that returned in this run has a return code.
  claim every name, code in result.codes {
    any at in 0..job.steps.size {
      job.steps[at].name == name and has_returned(result.endings[at], code)
    }
  }

  // No temporary file outlives the run.
  claim every name: Text { not world.files.has(:temporary(name)) }

  var run = Run { number, start: plan.start, generations: world.generations() }
  for step in job.steps {
    outcome = plan.outcomes.get(step.name) else :returns(0)
    ending = run.take_step(step, outcome, edit world)
    run.endings.push(ending)
  }

  run.discarded = discard_expired(job, edit world)
  run
}

fn Run.take_step(edit self, step: Step, outcome: Outcome, edit world: World) -> Ending {
  // A step that is skipped, or can't start, changes no file, sends nothing and gets no code.
  claim if result is not :ran(_, _) {
    identical(world, old world) and identical(@codes, old @codes)
  }

  if @reason_to_skip(step) is some(reason) { return :skipped(reason) }

  bindings = world.bind(step, @generations) catch obstacle {
    @health = :stopped
    return :blocked(obstacle)
  }

  world.execute(step, bindings, outcome, @number)
  match outcome {
    :returns(code) => @codes[step.name] = code
    :crashes => @health = :crashed
  }

  :ran(outcome, bindings)
}

fn Run.reason_to_skip(self, step: Step) -> Skip? {
  if @endings.size < @start { return :before_restart }

  match (@health, step.crash_policy) {
    (:stopped, _) => return :run_stopped
    (:crashed, :unless_crashed) => return :after_crash
    (:sound, :only_after_crash) => return :no_crash
    else => {}
  }

  unmet = try step.conditions.first_where(condition => not condition.allows(@codes))
  :ruled_out(unmet, unmet.subjects().map(subject => (subject, subject.code(@codes))))
}

// A generation is surplus if as many newer ones exist as its group keeps.
spec fn is_surplus(file: File, job: Job, files: [File]) -> Bool {
  file is :generation(group, number)
    and job.group_limits.get(group) is some(limit)
    and count_newer(files, group, number) >= limit
}

// The temporary files and surplus generations are gone, and all else is as it was.
spec fn is_tidied(job: Job, before: World, after: World) -> Bool {
  identical(after.sent, before.sent) and every file: File {
    if file is :temporary(_) or is_surplus(file, job, before.files.keys()) {
      not after.files.has(file)
    } else {
      identical(after.files.get(file), before.files.get(file))
    }
  }
}

// Old generations go only now, so that no relative name loses its file in the middle of a run.
pub fn discard_expired(job: Job, edit world: World) -> List<File> {
  claim is_tidied(job, old world, world)
  claim every name: Text { not world.files.has(:temporary(name)) }

  // The end of a run never costs a plain file.
  claim every name: Text {
    identical(world.files.get(:plain(name)), (old world).files.get(:plain(name)))
  }

  // Nor does it cost a group its newest generation.
  claim every group, limit in job.group_limits {
    every number: Int {
      if limit >= 1
          and (every other: Int {
            if (old world).files.has(:generation(group, other)) { other <= number }
          }) {
        world.files.has(:generation(group, number))
          == (old world).files.has(:generation(group, number))
      }
    }
  }

  // The report lists just the files that went.
  claim every file: File {
    result.has(file) == ((old world).files.has(file) and not world.files.has(file))
  }

  prove every group: Text, number: Int {
    if (every other: Int {
      if world.files.has(:generation(group, other)) { other <= number }
    }) {
      count_newer(world.files.keys(), group, number) == 0
    }
  }

  generations = world.generations()
  expired = world.files.keys().filter(file => has_expired(file, job, generations))
  world.files.retain((file, _) => not has_expired(file, job, generations))
  expired.sorted_by(file => file.sort_key())
}

fn has_expired(file: File, job: Job, generations: Generations) -> Bool {
  match file {
    :plain(_) => false
    :temporary(_) => true
    :generation(group, number) =>
      job.group_limits.get(group) is some(limit) and generations.newer_than(group, number) >= limit
  }
}
