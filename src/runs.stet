// One run of a job: which steps run, and what is left at the end.

import ./conditions { Codes, Condition, ReturnCode, Subject, is_met }
import ./files { File, Generations, Meanings, Name, Overrides, count_newer }
import ./job { Job, Step }
import ./world {
  Binding, Obstacle, Outcome, Outcomes, World, are_files_of, are_in_order, are_resolved_by,
  can_start, has_met_fates, has_noted_alerts, has_noted_consults, has_noted_sender, has_passed_on,
  has_same_alerts, has_same_history,
}

// `start` is the position of the first step to run. A step with no outcome here returns 0.
pub data Setup { start: Size = 0, outcomes: Outcomes = Map(), overrides: Overrides = Map() }

pub type Ending = ran(Outcome, List<Binding>) | blocked(Obstacle) | skipped(Skip)

pub type Skip =
  | before_restart
  | run_stopped
  | after_crash
  | no_crash
  | ruled_out(Condition, codes_seen: List<(Subject, ReturnCode?)>)

// A crash lets the steps that ask for it run. A step that can't start stops the run altogether.
pub type Health = sound | crashed | stopped

pub data Run {
  number: Int,
  start: Size,
  meanings: Meanings,          // fixed when the run began
  endings: List<Ending> = [],  // one for each step of the job
  codes: Codes = Map(),
  health: Health = :sound,
  discarded: List<File> = [],  // the temporary files and old generations deleted at the end
  stages: ProofOnly<List<Stage>> = proof_only([]),  // before each step, and after the last
}

// How a run stands between two steps.
pub spec data Stage { world: World, codes: Codes, health: Health }

spec fn Run.stage(self, world: World) -> Stage { Stage { world, codes: @codes, health: @health } }

// Whether a step's crash policy and all of its conditions let it run.
spec fn is_allowed(step: Step, stage: Stage) -> Bool {
  fits_health = match step.crash_policy {
    :unless_crashed => stage.health is :sound
    :even_after_crash => stage.health is :sound | :crashed
    :only_after_crash => stage.health is :crashed
  }

  fits_health and every condition in step.conditions { is_met(condition, stage.codes) }
}

// Whether a step was skipped, couldn't start or ran, each exactly when it should.
spec fn is_right_ending(
  ending: Ending,
  step: Step,
  is_reached: Bool,
  scripted: Outcome,
  before: Stage,
  meanings: Meanings,
) -> Bool {
  is_due = is_reached and is_allowed(step, before)
  match ending {
    :skipped(_) => not is_due
    :blocked(_) => is_due and not can_start(step, before.world, meanings)
    :ran(outcome, bindings) => is_due
      and can_start(step, before.world, meanings)
      and outcome == scripted
      and are_files_of(bindings, step, meanings)
      and are_in_order(bindings, step, meanings)
  }
}

// Whether a step had just the effects of the ending that's reported for it.
spec fn has_effects_of(ending: Ending, step: Step, before: Stage, after: Stage) -> Bool {
  match ending {
    :skipped(_) => identical(after, before)
    :blocked(_) => identical(after, Stage { ..before, health: :stopped })
    :ran(outcome, bindings) => has_met_fates(before.world, after.world, bindings, outcome)
      and has_passed_on(before.world, after.world, step, bindings, outcome)
      and has_noted_alerts(before.world, after.world, step)
      and has_noted_sender(before.world, after.world, step, bindings, outcome)
      and has_noted_consults(before.world, after.world, step, bindings, outcome)
      and match outcome {
        :crashes => after.health is :crashed and identical(after.codes, before.codes)
        :returns(code) => after.health == before.health and every name: Text {
          after.codes.get(name) == if name == step.name { code } else { before.codes.get(name) }
        }
      }
  }
}

spec fn has_taken(run: Run, job: Job, setup: Setup, at: Int) -> Bool {
  step = job.steps[at]
  scripted = setup.outcomes.get(step.name) else :returns(0)
  ending = run.endings[at]
  is_right_ending(ending, step, at >= setup.start, scripted, run.stages[at], run.meanings)
    and has_effects_of(ending, step, run.stages[at], run.stages[at + 1])
}

spec fn is_opening(stage: Stage, world: World) -> Bool {
  identical(stage.world, world) and stage.codes.is_empty() and stage.health is :sound
}

// Whether a run leads from one world to the other, by taking each step in turn and then tidying up.
pub spec fn is_run_of(run: Run, job: Job, setup: Setup, before: World, after: World) -> Bool {
  end = job.steps.size
  run.endings.size == end
    and run.stages.size == end + 1
    and identical(run.meanings.generations, before.generations())
    and identical(run.meanings.overrides, setup.overrides)
    and is_opening(run.stages[0], before)
    and (every at in 0..end { has_taken(run, job, setup, at) })
    and identical(run.codes, run.stages[end].codes)
    and run.health == run.stages[end].health
    and is_tidied(job, run.stages[end].world, after)
}

spec fn is_failure(ending: Ending) -> Bool { ending is :blocked(_) | :ran(:crashes, _) }

spec fn has_returned(ending: Ending, code: Int) -> Bool {
  ending is :ran(:returns(returned), _) and returned == code
}

spec fn has_used(run: Run, name: Name, file: File) -> Bool {
  any ending in run.endings {
    ending is :ran(_, bindings)
      and any binding in bindings { binding.use.name == name and binding.file == file }
  }
}

pub spec fn has_no_alert_steps(job: Job) -> Bool {
  every step in job.steps { step.crash_policy is not :only_after_crash }
}

pub fn perform(job: Job, setup: Setup, number: Int, edit world: World) -> Run {
  claim result.endings.size == job.steps.size

  // Every step's names mean what they meant when this run began, with just this run's overrides.
  spec at_start = Meanings { generations: (old world).generations(), overrides: setup.overrides }
  claim every ending in result.endings {
    if ending is :ran(_, bindings) { are_resolved_by(bindings, at_start) }
  }

  // No two steps get different files for one overridden name.
  claim every name, substitute in setup.overrides {
    substitute is :all(_) or every one: File, other: File {
      if has_used(result, name, one) and has_used(result, name, other) { one == other }
    }
  }

  // The steps before the restart point are skipped.
  claim every at, ending in result.endings {
    if at < setup.start { ending is :skipped(_) }
  }

  // Only a step that returned in this run has a return code.
  claim every name, code in result.codes {
    any at in 0..job.steps.size {
      job.steps[at].name == name and has_returned(result.endings[at], code)
    }
  }

  // No temporary file outlives the run.
  claim every name: Text { not world.files.has(:temporary(name)) }

  // No failure is forgotten, and no ordinary step of this run goes on after one.
  claim (result.health is :sound) == every ending in result.endings { not is_failure(ending) }
  claim every at, step in job.steps {
    if step.crash_policy is :unless_crashed and result.endings[at] is :ran(_, _) {
      every earlier in 0..at { not is_failure(result.endings[earlier]) }
    }
  }

  // There is no whole copy of a step's data until that step has returned.
  claim every name: Text {
    if (old world).lacks_data_from(name) and not result.codes.has(name) {
      world.lacks_data_from(name)
    }
  }

  claim if has_no_alert_steps(job) { has_same_alerts(old world, world) }
  claim is_run_of(result, job, setup, old world, world)

  meanings = Meanings { generations: world.generations(), overrides: setup.overrides }
  var run = Run { number, start: setup.start, meanings }
  run.stages = proof_only([run.stage(world)])
  for at, step in job.steps {
    invariant run.endings.size == at and run.stages.size == at + 1
    invariant identical(run.stages[at], run.stage(world))
    invariant (run.health is :sound) == every ending in run.endings { not is_failure(ending) }
    invariant is_opening(run.stages[0], old world)
    invariant if has_no_alert_steps(job) { has_same_alerts(old world, world) }
    invariant every name: Text {
      if (old world).lacks_data_from(name) and not run.codes.has(name) {
        world.lacks_data_from(name)
      }
    }

    invariant every done in 0..at { has_taken(run, job, setup, done) }
    invariant every name, code in run.codes {
      any done in 0..at {
        job.steps[done].name == name and has_returned(run.endings[done], code)
      }
    }

    outcome = setup.outcomes.get(step.name) else :returns(0)
    ending = run.take_step(step, outcome, edit world)
    run.endings.push(ending)
    run.stages = proof_only(run.stages + [run.stage(world)])
  }

  run.discarded = discard_expired(job, edit world)
  run
}

fn Run.take_step(edit self, step: Step, outcome: Outcome, edit world: World) -> Ending {
  claim is_right_ending(
    result,
    step,
    @endings.size >= @start,
    outcome,
    (old self).stage(old world),
    @meanings,
  )
  claim has_effects_of(result, step, (old self).stage(old world), @stage(world))

  // A step that is skipped, or can't start, changes no file, sends nothing and gets no code.
  claim if result is not :ran(_, _) {
    identical(world, old world) and identical(@codes, old @codes)
  }

  if @reason_to_skip(step) is some(reason) { return :skipped(reason) }

  bindings = world.bind(step, @meanings) catch obstacle {
    @health = :stopped
    return :blocked(obstacle)
  }

  world.execute(step, bindings, outcome, @number)
  match outcome {
    :returns(code) => @codes[step.name] = code
    :crashes => @health = :crashed
  }

  :ran(outcome, bindings)
}

fn Run.reason_to_skip(self, step: Step) -> Skip? {
  if @endings.size < @start { return :before_restart }

  match (@health, step.crash_policy) {
    (:stopped, _) => return :run_stopped
    (:crashed, :unless_crashed) => return :after_crash
    (:sound, :only_after_crash) => return :no_crash
    else => {}
  }

  unmet = try step.conditions.first_where(condition => not condition.allows(@codes))
  :ruled_out(unmet, unmet.subjects().map(subject => (subject, subject.code(@codes))))
}

// A generation is surplus if as many newer ones exist as its group keeps.
spec fn is_surplus(file: File, job: Job, files: [File]) -> Bool {
  file is :generation(group, number)
    and job.group_limits.get(group) is some(limit)
    and count_newer(files, group, number) >= limit
}

// The temporary files and surplus generations are gone, and all else is as it was.
pub spec fn is_tidied(job: Job, before: World, after: World) -> Bool {
  has_same_history(before, after) and every file: File {
    if file is :temporary(_) or is_surplus(file, job, before.files.keys()) {
      not after.files.has(file)
    } else {
      identical(after.files.get(file), before.files.get(file))
    }
  }
}

// Old generations go only now, so that no relative name loses its file in the middle of a run.
pub fn discard_expired(job: Job, edit world: World) -> List<File> {
  claim is_tidied(job, old world, world)
  claim every name: Text { not world.files.has(:temporary(name)) }

  // The end of a run never costs a plain file.
  claim every name: Text {
    identical(world.files.get(:plain(name)), (old world).files.get(:plain(name)))
  }

  // Nor does it cost a group its newest generation.
  claim every group, limit in job.group_limits {
    every number: Int {
      if limit >= 1
          and (every other: Int {
            if (old world).files.has(:generation(group, other)) { other <= number }
          }) {
        world.files.has(:generation(group, number))
          == (old world).files.has(:generation(group, number))
      }
    }
  }

  // The report lists just the files that went.
  claim every file: File {
    result.has(file) == ((old world).files.has(file) and not world.files.has(file))
  }

  prove every group: Text, number: Int {
    if (every other: Int {
      if world.files.has(:generation(group, other)) { other <= number }
    }) {
      count_newer(world.files.keys(), group, number) == 0
    }
  }

  generations = world.generations()
  expired = world.files.keys().filter(file => has_expired(file, job, generations))
  world.files.retain((file, _) => not has_expired(file, job, generations))
  expired.sorted_by(file => file.sort_key())
}

fn has_expired(file: File, job: Job, generations: Generations) -> Bool {
  match file {
    :plain(_) => false
    :temporary(_) => true
    :generation(group, number) =>
      job.group_limits.get(group) is some(limit) and generations.newer_than(group, number) >= limit
  }
}
