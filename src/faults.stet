// Finds the inputs that were missed, or processed twice or by mistake.

import ./alerts
import ./checked_files { CheckedFile, are_other_files, are_result_files }
import ./contents { Contents, Copies, Input }
import ./files { File, Name }
import ./rehearsal { CleanNight, is_real_data }
import ./verdict_rules {
  blames_alert, has_kept_arrivals, has_no_extra_data, has_no_extra_in_other_file,
  has_no_extra_in_other_files, has_right_consults, has_right_deliveries, has_right_result_file,
  has_right_result_files, has_right_results, has_right_senders, has_right_senders_to,
  has_same_files, has_whole_copy, holds_right_inputs, is_right,
}
import ./world { Deliveries, Destination, World }

pub data Fault { kind: FaultKind, input: Input, evidence: Evidence }

// An input reached a place the wrong number of times, or has no whole copy left anywhere.
pub type Evidence = miscount(Place, expected: Copies, held: Copies) | no_whole_copy

pub table FaultKind | title: Str {
  missed            | "Missed"
  twice             | "Processed twice"
  unexpected        | "Processed by mistake"
}

// Somewhere that inputs are counted. A generation goes by the relative name that the next job
// would use for it, and `found` is the file that this name means after the rehearsal.
pub type Place =
  | file(Name, found: File?)
  | sent(Destination)
  | sent_by(step: Text, Destination)
  | consulted_by(step: Text)

// Returns the faults in the order that the report lists those of one kind.
pub fn find_faults(clean: CleanNight, actual: World) -> List<Fault> {
  checked = checked_files.of(clean, actual)
  result_faults(checked.results, clean, actual)
    + other_file_faults(checked.others, clean, actual)
    + other_delivery_faults(clean, actual)
    + lost_arrivals(clean, actual)
}

// A partial copy can't make up for a missing one, but does count as an extra one. So two partial
// copies in place of a whole one are both faults: the start went in twice, and the end never did.
fn fault_kinds(expected: Copies, held: Copies) -> List<FaultKind> {
  claim result.is_empty() == is_right(expected, held)

  var kinds = List<FaultKind>()
  if held.whole.compare(expected.whole) < 0 { kinds.push(:missed) }
  if excess_kind(expected, held) is some(kind) { kinds.push(kind) }
  kinds
}

fn excess_kind(expected: Copies, held: Copies) -> FaultKind? {
  if held.total().compare(expected.total()) <= 0 { return none }
  if expected.total().is_zero() { :unexpected } else { :twice }
}

fn faults_in(place: Place, should_hold: Contents, holds: Contents) -> List<Fault> {
  claim if result.is_empty() { holds_right_inputs(should_hold, holds) }
  claim every fault in result {
    fault.evidence is :miscount(found_in, _, _)
      and found_in == place
      and not is_right(should_hold.copies_of(fault.input), holds.copies_of(fault.input))
  }

  // A run book judges thousands of restarts, and most of each one's results are right.
  if holds == should_hold { return [] }

  var faults = List<Fault>()
  inputs = contents.inputs_of_either(should_hold, holds)
  for at, input in inputs {
    invariant if faults.is_empty() {
      every done in inputs[..at] { is_right(should_hold.copies_of(done), holds.copies_of(done)) }
    }

    expected = should_hold.copies_of(input)
    held = holds.copies_of(input)
    faults.append(fault_kinds(expected, held)
      .map(kind => Fault { kind, input, evidence: :miscount(place, expected, held) }))
  }

  faults
}

pub fn result_faults(results: [CheckedFile], clean: CleanNight, actual: World) -> List<Fault> {
  proved require are_result_files(results, clean, actual)
  claim if result.is_empty() { has_right_results(clean, actual) }
  claim every fault in result { not blames_alert(fault, clean, actual) }

  file_faults(results, clean, actual)
    + delivery_faults(clean, actual)
    + consult_faults(clean, actual)
}

fn file_faults(results: [CheckedFile], clean: CleanNight, actual: World) -> List<Fault> {
  proved require are_result_files(results, clean, actual)
  claim if result.is_empty() { has_right_result_files(clean, actual) }
  claim every fault in result { fault.evidence is :miscount(:file(_, _), _, _) }

  var faults = List<Fault>()
  for at, checked in results {
    invariant if faults.is_empty() {
      every done in results[..at] {
        if clean.produced.files.get(done.file) is some(entry) {
          has_right_result_file(done.file, entry.contents, clean, actual)
        }
      }
    }

    should_hold = clean.produced.files[checked.file].contents
    holds = if checked.found is some(file) { actual.files[file].contents } else { Contents {} }
    faults.append(faults_in(:file(checked.name, checked.found), should_hold, holds))
  }

  faults
}

fn delivery_faults(clean: CleanNight, actual: World) -> List<Fault> {
  claim if result.is_empty() {
    has_right_deliveries(clean, actual) and has_right_senders(clean, actual)
  }

  claim every fault in result { not blames_alert(fault, clean, actual) }

  var faults = List<Fault>()
  for destination, planned in clean.world.sent {
    holds = alerts.counted(clean, actual, destination)
    in_total = faults_in(:sent(destination), planned.total, holds)
    faults.append(
      if in_total.is_empty() { sender_faults(destination, planned, actual) } else { in_total }
    )
  }

  faults
}

// A right total can hide one step that sent too much and another that sent too little.
fn sender_faults(destination: Destination, planned: Deliveries, actual: World) -> List<Fault> {
  claim if result.is_empty() { has_right_senders_to(destination, planned, actual) }
  claim every fault in result { fault.evidence is :miscount(:sent_by(_, _), _, _) }

  if planned.by_step.size < 2 { return [] }

  var faults = List<Fault>()
  for step, should_hold in planned.by_step {
    holds = actual.sent_by(step, destination)
    faults.append(faults_in(:sent_by(step, destination), should_hold, holds))
  }

  faults
}

fn consult_faults(clean: CleanNight, actual: World) -> List<Fault> {
  claim if result.is_empty() { has_right_consults(clean, actual) }
  claim every fault in result { fault.evidence is :miscount(:consulted_by(_), _, _) }

  var faults = List<Fault>()
  for step, should_hold in clean.world.consulted {
    holds = actual.consulted.get(step) else continue
    faults.append(faults_in(:consulted_by(step), should_hold, holds))
  }

  faults
}

// Where there is no result, nothing can be missed, and an alert or a dump is no fault.
fn extras_in(
  clean: CleanNight,
  place: Place,
  should_hold: Contents,
  holds: Contents,
) -> List<Fault> {
  claim result.is_empty() == has_no_extra_data(clean, should_hold, holds)
  claim every fault in result { is_real_data(fault.input, clean) }

  var faults = List<Fault>()
  inputs = holds.inputs()
  for at, input in inputs {
    invariant faults.is_empty() == every done in inputs[..at] {
      not is_real_data(done, clean)
        or holds.count(done, :whole) + holds.count(done, :partial)
          <= should_hold.count(done, :whole) + should_hold.count(done, :partial)
    }

    if not clean.is_real_data(input) { continue }

    expected = should_hold.copies_of(input)
    held = holds.copies_of(input)
    kind = excess_kind(expected, held) else continue
    faults.push(Fault { kind, input, evidence: :miscount(place, expected, held) })
  }

  faults
}

// Checks the files that aren't results, if a step wrote them.
fn other_file_faults(others: [CheckedFile], clean: CleanNight, actual: World) -> List<Fault> {
  proved require are_other_files(others, clean, actual)
  claim if result.is_empty() { has_no_extra_in_other_files(clean, actual) }
  claim if has_same_files(clean, actual) { result.is_empty() }
  claim every fault in result { is_real_data(fault.input, clean) }

  var faults = List<Fault>()
  for at, checked in others {
    invariant if faults.is_empty() {
      every done in others[..at] { has_no_extra_in_other_file(done.file, clean, actual) }
    }

    invariant if has_same_files(clean, actual) { faults.is_empty() }

    found = checked.found else continue
    entry = actual.files[found]
    if entry.origin is not :written(_) { continue }

    should_hold = clean.world.files[checked.file].contents
    faults.append(extras_in(clean, :file(checked.name, found), should_hold, entry.contents))
  }

  faults
}

// Checks the destinations that a clean night doesn't use.
fn other_delivery_faults(clean: CleanNight, actual: World) -> List<Fault> {
  claim result.is_empty() == every destination, received in actual.sent {
    clean.world.sent.has(destination) or has_no_extra_data(clean, Contents {}, received.total)
  }

  claim every fault in result { is_real_data(fault.input, clean) }

  var faults = List<Fault>()
  for destination, received in actual.sent {
    if not clean.world.sent.has(destination) {
      faults.append(extras_in(clean, :sent(destination), Contents {}, received.total))
    }
  }

  faults
}

fn lost_arrivals(clean: CleanNight, actual: World) -> List<Fault> {
  claim result.is_empty() == has_kept_arrivals(clean, actual)
  claim every fault in result { fault.evidence is :no_whole_copy }

  surviving = surviving_arrivals(actual)
  retained =
    clean.world.file_list().flat_map(file => clean.world.files[file].contents.whole_arrivals())
  prove every input: Input {
    retained.has(input) == any _, entry in clean.world.files {
      input is :arrived(_, _) and entry.contents.count(input, :whole) > 0
    }
  }

  lost = retained.filter(input => not surviving.has(input))
  lost.map(input => Fault { kind: :missed, input, evidence: :no_whole_copy })
}

fn surviving_arrivals(world: World) -> Set<Input> {
  claim every input: Input {
    result.has(input) == (input is :arrived(_, _) and has_whole_copy(world, input))
  }

  var surviving = Set<Input>()
  for _, entry in world.files { surviving.extend(entry.contents.whole_arrivals()) }
  for _, received in world.sent { surviving.extend(received.total.whole_arrivals()) }
  surviving
}
