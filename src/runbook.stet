// Crashes each step in turn, and searches for the best restart.

import parallel
import ./audit { Verdict }
import ./audit_report
import ./files { File, Generations, Name, Overrides }
import ./job { Job }
import ./rehearsal { Rehearsal, is_arriving }
import ./script { Attempt, Change, Script }
import ./world { Outcome, Outcomes, World }

// The best restart that was found for a crash in this step. A plan is a restart as a script has it.
pub data Advice { step: Text, plan: Attempt, verdict: Verdict, reason: Text }

spec fn are_arrivals(changes: [Change]) -> Bool {
  every change in changes { change.kind is :arrive }
}

// Whether a plan spares the files that were there when the night began, and those that arrive.
spec fn spares_inputs(plan: Attempt, job: Job) -> Bool {
  every change in plan.changes {
    if change.kind is :remove {
      not job.existing.has(change.file) and not is_arriving(plan.changes, change.file)
    }
  }
}

pub fn of(job: Job, scripted: Script) -> List<Advice> {
  claim if succeeds {
    every advice in result { spares_inputs(advice.plan, job) }
  }

  arrivals =
    scripted.restarts.flat_map(each => each.changes.filter(change => change.kind is :arrive))
  clean = rehearsal.clean_night(job, scripted.normal, [])
  var running = List<Size>()
  for at, ending in clean.run.endings {
    if ending is :ran(_, _) { running.push(at) }
  }

  parallel.map(running, at => advise(job, scripted.normal, arrivals, at))
}

// The verdict comes from a whole rehearsal of the plan, so it owes nothing to the search's
// shortcuts.
fn advise(job: Job, normal: Outcomes, arrivals: [Change], crashed: Size) -> Advice {
  // Following the plan gets just the verdict that it's listed under.
  claim if succeeds {
    first = Attempt { outcomes: Map.of_pairs([(result.step, Outcome.crashes)]) }
    followed = Script { normal, first, restarts: [result.plan] }
    audit.of(job, rehearsal.rehearse(job, followed)).verdict() == result.verdict
  }

  claim if succeeds and are_arrivals(arrivals) { spares_inputs(result.plan, job) }

  step = job.steps[crashed].name
  crash = Attempt { outcomes: Map.of_pairs([(step, Outcome.crashes)]) }
  plan = best_plan(job, normal, arrivals, crash, crashed)
  played = rehearsal.rehearse(job, Script { normal, first: crash, restarts: [plan] })
  findings = audit.of(job, played)
  Advice {
    step,
    plan,
    verdict: findings.verdict(),
    reason: audit_report.reason(job, played, findings),
  }
}

// All the tries have the same crash and the same arrivals, so they share a clean night and run 1.
fn best_plan(
  job: Job,
  normal: Outcomes,
  arrivals: [Change],
  crash: Attempt,
  crashed: Size,
) -> Attempt {
  claim if succeeds and are_arrivals(arrivals) { spares_inputs(result, job) }

  clean = rehearsal.clean_night(job, normal, [arrivals])
  var waiting = World.before(job)
  first = rehearsal.play(job, normal, crash, 1, edit waiting)
  rehearsal.make_changes(arrivals, 2, edit waiting)
  var played = Rehearsal { clean, first, restarts: [] }, best: (Attempt, Verdict)? = none
  for start in reverse 0..crashed + 1 {
    for plan in plans_from(job, start, arrivals, played.first.run.meanings.generations, waiting) {
      var world = copy played.first.world
      played.restarts = [rehearsal.play(job, normal, plan, 2, edit world)]
      verdict = audit.of(job, played).verdict()
      if verdict is :safe { return plan }
      if best is some((_, earlier)) and rank(earlier) <= rank(verdict) { continue }

      best = (plan, verdict)
    }
  }

  (best else panic("the crashed step is always tried")).0
}

table rank(verdict: Verdict) -> Int {
  :safe       => 1
  :differs    => 2
  :unsafe     => 3
  :unfinished => 4
}

// Returns the try without removals, and then the one with them, if there are any. `world` is what
// run 1 left, once the files have arrived.
fn plans_from(
  job: Job,
  start: Size,
  arrivals: [Change],
  first: Generations,
  world: World,
) -> List<Attempt> {
  claim if every change in arrivals {
    change.kind is :arrive and world.files.get(change.file)?.origin is not some(:written(_))
  } {
    every plan in result { spares_inputs(plan, job) }
  }

  overrides = overrides_for(job, start, first, world.generations())
  keeping = Attempt { start, changes: arrivals, overrides }
  outputs = Set.of(outputs_from(job, start, world))
  if outputs.is_empty() { return [keeping] }

  removals = outputs.keys().map(file => Change { kind: :remove, file, line: none })
  left = Generations.among(world.files.keys().filter(file => not outputs.has(file)))
  removing = Attempt {
    start,
    changes: arrivals + removals,
    overrides: overrides_for(job, start, first, left),
  }

  [keeping, removing]
}

// Returns the undeclared files that a step from `start` down was the last to write.
fn outputs_from(job: Job, start: Size, world: World) -> List<File> {
  claim every file in result {
    not job.existing.has(file) and world.files.get(file)?.origin is some(:written(_))
  }

  repeated = Set.of(job.steps[start..].map(step => step.name))
  declared = Set.of(job.existing)
  world.file_list().filter(file => {
    world.files[file].origin is :written(writer)
      and repeated.has(writer.step)
      and not declared.has(file)
  })
}

// Points each name that has moved back at the generation that it meant in run 1.
fn overrides_for(job: Job, start: Size, first: Generations, now: Generations) -> Overrides {
  var overrides = Map<Name, Name>()
  for name in job.relative_names(start) {
    if first.resolve(name) is [was] and now.resolve(name) != [was] { overrides[name] = :exact(was) }
  }

  overrides
}

pub fn describe(job: Job, book: [Advice]) -> Text {
  var text = ""
  for advice in book {
    text.add("If {advice.step} crashes: {audit_report.headline(advice.verdict)}")
    text.add(if advice.verdict is :safe { "\n" } else { ". {advice.reason}\n" })
    match advice.verdict {
      :safe | :differs => for line in script_lines(job, advice.plan) { text.add("  {line}\n") }
      :unsafe | :unfinished => text.add("  No safe restart was found.\n")
    }
  }

  text
}

fn script_lines(job: Job, plan: Attempt) -> List<Text> {
  var lines: List<Text> = ["restart from {job.steps[plan.start].name}"]
  for change in plan.changes { lines.push("{change.kind.name} {change.file}") }
  for name, substitute in plan.overrides { lines.push("use {substitute} for {name}") }
  lines
}
