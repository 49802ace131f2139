// Describes one run: how each step ended, which files it really used, and what was retained.

import ./conditions { ReturnCode, Subject }
import ./contents { Contents, Copies }
import ./files { File, Generations, Name }
import ./job { Job }
import ./rehearsal { Played }
import ./runs { Ending, Run, Skip }
import ./world { Binding, Entry, Obstacle, Outcome }

// `first` is what the relative names meant in the first run.
pub fn describe(job: Job, played: Played, first: Generations) -> Text {
  run = played.run
  var lines: List<Text> = [heading(job, run)]
  for change in played.attempt.changes {
    verb = match change.kind {
      :arrive => "arrived"
      :remove => "was removed"
    }

    lines.push("  Beforehand, {change.file} {verb}.")
  }

  for name, substitute in run.meanings.overrides {
    lines.push("  {substitute} is used for {name}.")
  }

  width = job.steps.map(step => step.name.size).max() else 0
  file_width = run.endings.map(ending => widest_file(ending)).max() else 0
  for at, step in job.steps {
    ending = run.endings[at]
    is_unused = played.attempt.outcomes.has(step.name) and ending is not :ran(_, _)
    remark = if is_unused { " (so its scripted outcome wasn't used)" } else { "" }
    lines.push("  {step.name.pad_end(width)}  {ending_text(ending)}{remark}")
    if ending is :ran(outcome, bindings) {
      lines.append(file_lines(run, bindings, outcome, first, file_width))
      for destination in step.sends_to { lines.push("      send     {destination}") }
    }
  }

  lines.append(closing_lines(played))
  lines.join("\n") + "\n"
}

fn heading(job: Job, run: Run) -> Text {
  if run.number == 1 { return "Run 1" }
  "Run {run.number}, restarted from {job.steps[run.start].name}"
}

fn ending_text(ending: Ending) -> Text {
  match ending {
    :ran(:returns(code), _) => "returned {code}"
    :ran(:crashes, _) => "CRASHED"
    :blocked(obstacle) => "CAN'T START: {obstacle_text(obstacle)}"
    :skipped(reason) => "skipped: {skip_text(reason)}"
  }
}

pub fn obstacle_text(obstacle: Obstacle) -> Text {
  match obstacle {
    :no_generation(name) => "there is no generation for {name}"
    :missing(name, file) => "{naming(name, file)} doesn't exist"
    :already_exists(name, file) => "{naming(name, file)} already exists"
  }
}

fn skip_text(reason: Skip) -> Text {
  match reason {
    :before_restart => "before the restart point"
    :run_stopped => "an earlier step couldn't start"
    :after_crash => "an earlier step crashed"
    :no_crash => "it runs only after a crash"
    :ruled_out(condition, seen) => {
      codes = seen.map(((subject, code)) => code_text(subject, code))
      "it runs {condition}, but {codes.join(" and ")}"
    }
  }
}

fn code_text(subject: Subject, code: ReturnCode?) -> Text {
  match (subject, code) {
    (:step(name), some(value)) => "{name} returned {value}"
    (:step(name), none) => "{name} has no return code"
    (:highest, some(value)) => "maxrc is {value}"
    (:highest, none) => "no step has a return code"
  }
}

pub fn naming(name: Name, file: File) -> Text {
  if name is :exact(_) { "{file}" } else { "{name} = {file}" }
}

fn widest_file(ending: Ending) -> Size {
  :ran(_, bindings) = ending else return 0
  bindings.map(binding => naming(binding.use.name, binding.file).size).max() else 0
}

fn file_lines(
  run: Run,
  bindings: [Binding],
  outcome: Outcome,
  first: Generations,
  width: Size,
) -> List<Text> {
  doomed = bindings.filter(binding => world.fate(binding.use, outcome) is :delete)
  deleted = Set.of(doomed.map(binding => binding.file))
  bindings.map(binding => {
    use = binding.use
    fate = if binding.found is none and not use.access.writes {
      "not there"
    } else if deleted.has(binding.file) {
      "deleted"
    } else {
      "kept"
    }

    file = naming(use.name, binding.file).pad_end(width)
    said = remarks(run, binding, first).join("; ")
    "      {use.access.name.pad_end(7)}  {file}  {fate.pad_end(7)}  {said}".trim_end()
  })
}

// Points out a name that's overridden or has moved, and data that an earlier run or a crashed step
// left.
fn remarks(run: Run, binding: Binding, first: Generations) -> List<Text> {
  var said = List<Text>()
  name = binding.use.name
  if run.meanings.overrides.has(name) { said.push("overridden") }
  if name is :relative(_, _) and first.resolve(name) != [binding.file] {
    said.push(
      if first.resolve(name) is [was] { "was {was} in run 1" } else { "meant nothing in run 1" }
    )
  }

  match binding.found {
    some(:arrived(before_run)) => said.push("arrived before run {before_run}")
    some(:written(writer)) if writer.crashed =>
      said.push("left by the crash of {writer.step} in run {writer.run}")
    some(:written(writer)) if writer.run < run.number =>
      said.push("written by {writer.step} in run {writer.run}")
    else => {}
  }

  said
}

fn closing_lines(played: Played) -> List<Text> {
  var lines = List<Text>()
  if not played.run.discarded.is_empty() {
    lines.push(
      "  Deleted when the run ended: {played.run.discarded.map(file => "{file}").join(", ")}"
    )
  }

  retained = played.world.file_list()
  lines.push(if retained.is_empty() { "  No files are retained." } else { "  Retained files" })
  width = retained.map(file => "{file}".size).max() else 0
  for file in retained {
    lines.push("      {"{file}".pad_end(width)}  {entry_text(played.world.files[file])}")
  }

  if not played.world.sent.is_empty() { lines.push("  Delivered so far") }
  for destination, received in played.world.sent {
    lines.push("      {destination}: {contents_text(received.total)}")
  }

  lines
}

fn entry_text(entry: Entry) -> Text {
  match entry.origin {
    :initial => "unchanged"
    :arrived(before_run) => "arrived before run {before_run}"
    :written(_) => "holds {contents_text(entry.contents)}"
  }
}

fn contents_text(held: Contents) -> Text {
  held.inputs()
    .map(input => {
      copies = held.copies_of(input)
      if copies == Copies.of(1) { "{input}" } else { "{input} {copies}" }
    })
    .join(", ")
}
