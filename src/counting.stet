// The rule for counting inputs as they flow through a step, which world.stet is proved to follow.
part of world

spec fn World.count_in(self, file: File, input: Input, extent: Extent) -> Int {
  if @files.get(file) is some(entry) { entry.contents.count(input, extent) } else { 0 }
}

pub spec fn World.deliveries_to(self, destination: Destination) -> Deliveries {
  if @sent.get(destination) is some(received) { received.value } else { Deliveries {} }
}

pub spec fn World.count_sent(self, destination: Destination, input: Input, extent: Extent) -> Int {
  @deliveries_to(destination).total.count(input, extent)
}

pub spec fn World.count_alerts(
  self,
  destination: Destination,
  input: Input,
  extent: Extent,
) -> Int {
  @deliveries_to(destination).alerts.count(input, extent)
}

pub spec fn World.was_alerted(self, destination: Destination) -> Bool {
  any input: Input {
    @count_alerts(destination, input, :whole) + @count_alerts(destination, input, :partial) > 0
  }
}

spec fn Deliveries.count_from(self, sender: Text, input: Input, extent: Extent) -> Int {
  if @by_step.get(sender) is some(held) { held.count(input, extent) } else { 0 }
}

// Whether a destination got a step's output just this many times.
spec fn has_gained(
  before: Deliveries,
  after: Deliveries,
  step: Step,
  output: Contents,
  times: Int,
) -> Bool {
  is_sent = not step.sends_to.is_empty()
  is_alert = is_sent and step.crash_policy is :only_after_crash
  every input: Input, extent: Extent {
    gain = times * output.count(input, extent)
    after.total.count(input, extent) == before.total.count(input, extent) + gain
      and after.alerts.count(input, extent)
        == before.alerts.count(input, extent) + if is_alert { gain } else { 0 }
      and every sender: Text {
        after.count_from(sender, input, extent)
          == before.count_from(sender, input, extent)
            + if is_sent and sender == step.name { gain } else { 0 }
      }
  }
}

spec fn is_same_file_or_group(one: Name, other: Name) -> Bool {
  match one {
    :relative(group, _) | :all(group) | :exact(:generation(group, _)) => match other {
      :relative(name, _) | :all(name) | :exact(:generation(name, _)) => name == group
      :exact(_) => false
    }
    :exact(_) => other == one
  }
}

// Whether a step writes to the one file or group that all of its `read` lines name.
spec fn rewrites_all_it_reads(step: Step) -> Bool {
  any written in step.file_uses {
    written.access is :create | :append | :replace and every use in step.file_uses {
      if use.access is :read { is_same_file_or_group(use.name, written.name) }
    }
  }
}

// The copies of an input in the files that a step has this kind of access to.
spec fn World.count_for(
  self,
  access: Access,
  bindings: [Binding],
  input: Input,
  extent: Extent,
) -> Int {
  bindings.sum(each => if each.use.access == access {
    @count_in(each.file, input, extent)
  } else {
    0
  })
}

// The copies of an input that a step takes in. A step that reads nothing is an input itself, and so
// is an update, whose work would otherwise leave no trace.
spec fn World.count_read(
  self,
  step: Step,
  bindings: [Binding],
  input: Input,
  extent: Extent,
) -> Int {
  own = Int(input == :made_by(step.name) and extent is :whole)
  if every use in step.file_uses { use.access is not :read } { return own }

  is_update = step.crash_policy is not :only_after_crash and rewrites_all_it_reads(step)
  @count_for(:read, bindings, input, extent) + if is_update { own } else { 0 }
}

// A step puts out what it read, but after a crash every copy is partial.
spec fn World.count_output(
  self,
  step: Step,
  bindings: [Binding],
  outcome: Outcome,
  input: Input,
  extent: Extent,
) -> Int {
  match (outcome, extent) {
    (:returns(_), _) => @count_read(step, bindings, input, extent)
    (:crashes, :whole) => 0
    (:crashes, :partial) =>
      @count_read(step, bindings, input, :whole) + @count_read(step, bindings, input, :partial)
  }
}

spec fn count_deliveries(step: Step, destination: Destination) -> Int {
  match destination {
    :named(name) => step.sends_to.count_of(name)
    :step(name) => Int(
      name == step.name
        and step.sends_to.is_empty()
        and (any use in step.file_uses { use.access is :read })
        and every use in step.file_uses { use.access is :read | :consult | :delete }
    )
  }
}

// The copies in a file that held `held` of them, once each binding has written `output` in turn.
spec fn count_written(file: File, bindings: [Binding], held: Int, output: Int) -> Int {
  claim if held == 0 and output == 0 { result == 0 }

  last = bindings.last() else return held
  before = count_written(file, bindings[..bindings.size - 1], held, output)
  if last.file != file { return before }

  match last.use.access {
    :append => before + output
    :create | :replace => output
    :read | :consult | :delete => before
  }
}

// Whether no file and no destination has a whole copy of the data from this step.
pub spec fn World.lacks_data_from(self, step: Text) -> Bool {
  (every file: File { @count_in(file, :made_by(step), :whole) == 0 })
    and every destination: Destination { @count_sent(destination, :made_by(step), :whole) == 0 }
}

// A step's output reaches each destination once for each `send`, and each file that it retains.
pub spec fn has_passed_on(
  before: World,
  after: World,
  step: Step,
  bindings: [Binding],
  outcome: Outcome,
) -> Bool {
  (every destination: Destination, input: Input, extent: Extent {
    after.count_sent(destination, input, extent)
      == before.count_sent(destination, input, extent)
        + count_deliveries(step, destination) * before.count_output(
          step, bindings, outcome, input, extent,
        )
  })
    and every file: File, input: Input, extent: Extent {
      is_deleted(file, bindings, outcome)
        or after.count_in(file, input, extent) == count_written(
          file,
          bindings,
          before.count_in(file, input, extent),
          before.count_output(step, bindings, outcome, input, extent),
        )
    }
}

pub spec fn has_same_alerts(before: World, after: World) -> Bool {
  every destination: Destination, input: Input, extent: Extent {
    after.count_alerts(destination, input, extent)
      == before.count_alerts(destination, input, extent)
  }
}

// The alerts gain just what a step delivers by its `send` lines, if it runs only after a crash.
pub spec fn has_noted_alerts(before: World, after: World, step: Step) -> Bool {
  if step.crash_policy is not :only_after_crash or step.sends_to.is_empty() {
    return has_same_alerts(before, after)
  }

  every destination: Destination, input: Input, extent: Extent {
    after.count_alerts(destination, input, extent) - before.count_alerts(destination, input, extent)
      == after.count_sent(destination, input, extent)
        - before.count_sent(destination, input, extent)
  }
}

// A step's output is put down to that step, once for each `send`, and to no other.
pub spec fn has_noted_sender(
  before: World,
  after: World,
  step: Step,
  bindings: [Binding],
  outcome: Outcome,
) -> Bool {
  every destination: Destination, sender: Text, input: Input, extent: Extent {
    output = before.count_output(step, bindings, outcome, input, extent)
    sends = if destination is :named(name) { step.sends_to.count_of(name) } else { 0 }
    after.deliveries_to(destination).count_from(sender, input, extent)
      == before.deliveries_to(destination).count_from(sender, input, extent)
        + if sender == step.name { sends * output } else { 0 }
  }
}

// What a step's `consult` lines held when it started replaces its earlier record, if it returns and
// is more than a check.
pub spec fn has_noted_consults(
  before: World,
  after: World,
  step: Step,
  bindings: [Binding],
  outcome: Outcome,
) -> Bool {
  is_check = step.sends_to.is_empty()
    and every use in step.file_uses { use.access is :consult | :delete }

  if outcome is :crashes
      or is_check
      or (every use in step.file_uses { use.access is not :consult }) {
    return identical(after.consulted, before.consulted)
  }

  after.consulted.get(step.name) is some(held)
    and (every input: Input, extent: Extent {
      held.count(input, extent) == before.count_for(:consult, bindings, input, extent)
    })
    and every other: Text {
      other == step.name or identical(after.consulted.get(other), before.consulted.get(other))
    }
}
