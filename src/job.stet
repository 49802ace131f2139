// A job, as a flat list of steps with every procedure expanded.

import ./conditions { Condition }
import ./files { File, Name }

pub data Job {
  group_limits: Map<Text, Int> = Map(),  // how many generations each group keeps
  existing: List<File> = [],
  steps: List<Step> = [],
}

pub fn Job.position_of(self, name: Str) -> Size? { @steps.find_where(step => step.name == name) }

// Returns the relative names that the steps from `start` down have, in order of first appearance.
pub fn Job.relative_names(self, start: Size = 0) -> Set<Name> {
  var names = Set<Name>()
  for step in @steps[start..] {
    for use in step.file_uses {
      if use.name is :relative(_, _) { names.add(use.name) }
    }
  }

  names
}

// Returns the files that the job declares, and those that a step has by their exact names.
pub fn Job.named_files(self) -> Set<File> {
  var named = Set.of(@existing)
  for step in @steps {
    for use in step.file_uses {
      if use.name is :exact(file) { named.add(file) }
    }
  }

  named
}

pub data Step {
  name: Text,
  conditions: List<Condition> = [],
  crash_policy: CrashPolicy = :unless_crashed,
  file_uses: List<Use> = [],
  sends_to: List<Text> = [],
}

pub fn Step.reads(self) -> Bool { @file_uses.any(use => use.access is :read) }

pub fn Step.writes(self) -> Bool { @file_uses.any(use => use.access.writes) }

pub fn Step.sends(self) -> Bool { not @sends_to.is_empty() }

pub fn Step.only_reads(self) -> Bool { @reads() and not @writes() and not @sends() }

pub fn Step.sends_alerts(self) -> Bool { @crash_policy is :only_after_crash and @sends() }

// A step that neither reads, writes nor sends is a mere check, so what it consults doesn't matter.
pub fn Step.depends_on_consults(self) -> Bool {
  @file_uses.any(use => use.access is :consult) and (@reads() or @writes() or @sends())
}

// An update reads just one file or group, and writes to it too.
pub fn Step.is_update(self) -> Bool {
  if @crash_policy is :only_after_crash { return false }

  first = @file_uses.first_where(use => use.access is :read) else return false
  source = first.name.file_or_group()
  @file_uses.all(use => use.access is not :read or use.name.file_or_group() == source)
    and @file_uses.any(use => use.access.writes and use.name.file_or_group() == source)
}

// Whether a step runs once an earlier step of the same run has crashed.
pub type CrashPolicy = unless_crashed | even_after_crash | only_after_crash

pub data Use { access: Access, name: Name, on_return: Fate, on_crash: Fate }

pub type Fate = keep | delete

// `consult` needs its file, as for a table of rates, but the file's data doesn't flow on.
pub table Access | needs_file: Bool | writes: Bool | on_return: Fate | on_crash: Fate {
  read           | true             | false        | :keep           | :keep
  consult        | true             | false        | :keep           | :keep
  create         | false            | true         | :keep           | :delete
  append         | false            | true         | :keep           | :keep
  replace        | false            | true         | :keep           | :keep
  delete         | false            | false        | :delete         | :keep
}

// Returns a use whose file has the usual fates for that kind of access.
pub fn Use.new(access: Access, name: Name) -> Use {
  claim result.access == access and result.name == name
  claim (result.on_return is :delete) == (access is :delete)

  // By default, a crash costs only the files that the step itself created.
  claim (result.on_crash is :delete) == (access is :create)

  Use { access, name, on_return: access.on_return, on_crash: access.on_crash }
}
