// A script says how each run's steps end, and what happens between the runs.

import ./files { File, Generations, Name, Overrides }
import ./job { Job }
import ./source { Line }
import ./world { Outcome, Outcomes }

// `normal` holds the return codes of a clean night, which are also every run's defaults.
pub data Script {
  normal: Outcomes = Map(),
  first: Attempt = Attempt {},
  restarts: List<Attempt> = [],
}

// One run, and the changes to the files that come just before it.
pub data Attempt {
  start: Size = 0,
  changes: List<Change> = [],
  overrides: Overrides = Map(),
  outcomes: Outcomes = Map(),
}

// `line` is none for a run book's removal, which comes from no script.
pub data Change { kind: ChangeKind, file: File, line: Int? }

pub type ChangeKind = arrive | remove

// Moves the last restart to another step, or adds a restart if there is none.
pub fn Script.restart_from(edit self, start: Size) {
  spec had = old @restarts
  claim identical(@normal, old @normal) and identical(@first, old @first)
  claim match had.last() {
    some(last) => identical(@restarts, had[..had.size - 1] + [Attempt { ..last, start }])
    none => @restarts == [Attempt { start }]
  }

  if edit @restarts.last() is some(last) {
    last.start = start
  } else {
    @restarts.push(Attempt { start })
  }
}

pub fn parse(text: Str, job: Job) -> Script {
  var script = Script {}
  relative_names = job.relative_names()
  named_files = job.named_files()
  for line in source.lines_of(text) {
    match line.words {
      ["normally", step, "returns", code] =>
        set_outcome(edit script.normal, line, job, step, :returns(line.return_code(code)))
      ["step", step, "returns", code] => set_outcome(
        edit script.latest().outcomes,
        line,
        job,
        step,
        :returns(line.return_code(code)),
      )
      ["step", step, "crashes"] =>
        set_outcome(edit script.latest().outcomes, line, job, step, :crashes)
      ["restart", "from", step] =>
        script.restarts.push(Attempt { start: position(line, job, step) })
      ["arrive", file] => script.add_change(line, job, named_files, :arrive, file)
      ["remove", file] => script.add_change(line, job, named_files, :remove, file)
      ["use", first, "for", second] => script.add_override(line, job, relative_names, first, second)
      else => fail line.mistake(
        "expected `step STEP crashes`, `step STEP returns CODE`, `normally STEP returns CODE`, "
          + "`restart from STEP`, `arrive FILE`, `remove FILE` or `use NAME for NAME`"
      )
    }
  }

  script
}

fn Script.latest(self) -> edit Attempt {
  if @restarts.is_empty() { @first } else { @restarts[@restarts.size - 1] }
}

fn position(line: Line, job: Job, step: Str) -> Size {
  job.position_of(step) else fail line.mistake("the job has no step `{step}`")
}

fn set_outcome(edit outcomes: Outcomes, line: Line, job: Job, step: Str, outcome: Outcome) {
  _ = position(line, job, step)
  if outcomes.has(step) { fail line.mistake("{step} already has an outcome here") }
  outcomes[step] = outcome
}

fn Script.check_has_restart(self, line: Line) {
  if @restarts.is_empty() {
    fail line.mistake(
      "`{line.words[0]}` belongs below the `restart from` line that it prepares for"
    )
  }
}

fn Script.add_change(
  edit self,
  line: Line,
  job: Job,
  named_files: Set<File>,
  kind: ChangeKind,
  word: Str,
) {
  @check_has_restart(line)
  name = match kind {
    :arrive => line.file_name(word, job.group_limits)
    :remove => name_in_repair(line, job, word)
  }

  :exact(file) =
    name else fail line.mistake("relative names belong to a run, so give a number, as in SALES#42")
  if file is :temporary(_) {
    fail line.mistake("there are no temporary files between runs")
  }

  if kind is :arrive and file is :plain(_) and not named_files.has(file) {
    fail line.mistake("the job has no file `{file}`")
  }

  @latest().changes.push(Change { kind, file, line: line.number })
}

fn Script.add_override(
  edit self,
  line: Line,
  job: Job,
  relative_names: Set<Name>,
  first: Str,
  second: Str,
) {
  @check_has_restart(line)
  name = line.file_name(second, job.group_limits)
  :relative(group, _) = name
    else fail line.mistake("only a name such as SALES(0) can be overridden, and not `{second}`")
  if not relative_names.has(name) { fail line.mistake("no step of the job has {name}") }

  substitute = name_in_repair(line, job, first)
  if not is_one_generation_of(group, substitute) {
    fail line.mistake("expected one generation of {group}, but found `{first}`")
  }

  edit overrides = @latest().overrides
  if overrides.has(name) { fail line.mistake("{name} already has an override here") }
  overrides[name] = substitute
}

// Run 1 can count on past the highest number that may be written, and a run book's plan has to be
// able to name that generation.
fn name_in_repair(line: Line, job: Job, word: Str) -> Name {
  line.file_name(word, job.group_limits) catch mistake {
    first = Generations.among(job.existing)
    meant = job.relative_names().keys().flat_map(name => first.resolve(name))
    Name.exact(meant.first_where(file => "{file}" == word) else fail mistake)
  }
}

fn is_one_generation_of(group: Str, name: Name) -> Bool {
  match name {
    :relative(other, _) | :exact(:generation(other, _)) => other == group
    :exact(_) | :all(_) => false
  }
}
