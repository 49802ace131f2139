// Crashes each step in turn, and searches for the best restart.

import ./audit { Verdict }
import ./audit_report
import ./files { File, Generations, Name, Overrides }
import ./job { Job }
import ./rehearsal { Played }
import ./script { Attempt, Change, Script }
import ./survey
import ./world { Outcome, World }

// The best restart that was found for a crash in this step.
pub data Advice { step: Text, plan: Attempt, verdict: Verdict, reason: Text }

pub fn of(job: Job, scripted: Script) -> List<Advice> {
  arrivals =
    scripted.restarts.flat_map(each => each.changes.filter(change => change.kind is :arrive))
  clean = rehearsal.rehearse(job, Script { normal: scripted.normal }).clean
  var book = List<Advice>()
  for at, ending in clean.run.endings {
    if ending is :ran(_, _) { book.push(advise(job, scripted.normal, arrivals, at)) }
  }

  book
}

fn advise(job: Job, normal: Map<Text, Outcome>, arrivals: [Change], crashed: Size) -> Advice {
  step = job.steps[crashed].name
  crash = Attempt { outcomes: Map.of_pairs([(step, Outcome.crashes)]) }
  var trial = Script { normal, first: crash }
  first = rehearsal.rehearse(job, trial).first
  var best: Advice? = none
  for start in reverse 0..crashed + 1 {
    for plan in plans_from(job, first, arrivals, start) {
      trial.restarts = [plan]
      played = rehearsal.rehearse(job, trial)
      findings = audit.of(job, played)
      verdict = findings.verdict()
      if best is some(earlier) and rank(earlier.verdict) <= rank(verdict) { continue }

      advice = Advice { step, plan, verdict, reason: survey.reason(job, played, findings) }
      if verdict is :safe { return advice }
      best = advice
    }
  }

  best else panic("the crashed step is always tried")
}

table rank(verdict: Verdict) -> Int {
  :safe       => 1
  :differs    => 2
  :unsafe     => 3
  :unfinished => 4
}

// Returns the try without removals, and then the one with them, if there are any.
fn plans_from(job: Job, first: Played, arrivals: [Change], start: Size) -> List<Attempt> {
  var world = first.world
  rehearsal.make_changes(arrivals, 2, edit world)
  meant = first.run.meanings.generations
  keeping = Attempt { start, changes: arrivals, overrides: overrides_for(job, start, meant, world) }

  removals = outputs_from(job, start, world).map(file => Change { kind: :remove, file, line: 0 })
  if removals.is_empty() { return [keeping] }

  rehearsal.make_changes(removals, 2, edit world)
  overrides = overrides_for(job, start, meant, world)
  [keeping, Attempt { start, changes: arrivals + removals, overrides }]
}

// Returns the undeclared files that a step from `start` down was the last to write.
fn outputs_from(job: Job, start: Size, world: World) -> List<File> {
  repeated = Set.of(job.steps[start..].map(step => step.name))
  declared = Set.of(job.existing)
  world.file_list().filter(file => {
    world.files[file].origin is :written(writer)
      and repeated.has(writer.step)
      and not declared.has(file)
  })
}

// Points each name that has moved back at the generation that it meant in run 1.
fn overrides_for(job: Job, start: Size, first: Generations, world: World) -> Overrides {
  now = world.generations()
  var overrides = Map<Name, Name>()
  for name in job.relative_names(start) {
    if first.resolve(name) is [was] and now.resolve(name) != [was] { overrides[name] = :exact(was) }
  }

  overrides
}

pub fn describe(job: Job, book: [Advice]) -> Text {
  var text = ""
  for advice in book {
    text.add("If {advice.step} crashes: {audit_report.headline(advice.verdict)}")
    text.add(if advice.verdict is :safe { "\n" } else { ". {advice.reason}\n" })
    match advice.verdict {
      :safe | :differs => for line in script_lines(job, advice.plan) { text.add("  {line}\n") }
      :unsafe | :unfinished => text.add("  No safe restart was found.\n")
    }
  }

  text
}

fn script_lines(job: Job, plan: Attempt) -> List<Text> {
  var lines: List<Text> = ["restart from {job.steps[plan.start].name}"]
  for change in plan.changes { lines.push("{change.kind.name} {change.file}") }
  for name, substitute in plan.overrides { lines.push("use {substitute} for {name}") }
  lines
}
