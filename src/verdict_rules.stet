// The rules of the verdict, which audit.stet is proved to follow. They never run. Keep them apart
// from the code that they check, however alike the two look.

import ./alerts { count_unexcused, is_all_excused }
import ./contents { Contents, Copies, Input }
import ./faults { Fault }
import ./files { File, count_newer }
import ./job { Job }
import ./rehearsal { CleanNight, Rehearsal, is_real_data }
import ./world { Deliveries, Destination, World }

// No whole copy is missing, and there is no extra copy, whole or partial.
pub spec fn is_right(expected: Copies, held: Copies) -> Bool {
  held.whole.value() >= expected.whole.value()
    and held.whole.value() + held.partial.value()
      <= expected.whole.value() + expected.partial.value()
}

pub spec fn holds_right_inputs(should_hold: Contents, holds: Contents) -> Bool {
  every input: Input {
    is_right(should_hold.copies_of(input), holds.copies_of(input))
  }
}

pub spec fn has_right_results(clean: CleanNight, actual: World) -> Bool {
  has_right_result_files(clean, actual)
    and has_right_deliveries(clean, actual)
    and has_right_senders(clean, actual)
    and has_right_consults(clean, actual)
}

// Each file that the clean run wrote and retained has the right inputs, whatever arrives later.
pub spec fn has_right_result_files(clean: CleanNight, actual: World) -> Bool {
  every file, entry in clean.produced.files {
    if entry.origin is :written(_) { has_right_result_file(file, entry.contents, clean, actual) }
  }
}

pub spec fn has_right_result_file(
  file: File,
  should_hold: Contents,
  clean: CleanNight,
  actual: World,
) -> Bool {
  holds_right_inputs(should_hold, Contents {}) or any found, entry in actual.files {
    stands_for(found, actual, file, clean) and holds_right_inputs(should_hold, entry.contents)
  }
}

// Whether a file of the rehearsal is where the next job would look for this one of a clean night.
pub spec fn stands_for(file: File, actual: World, result: File, clean: CleanNight) -> Bool {
  :generation(group, number) = result else return file == result
  file is :generation(name, other)
    and name == group
    and count_newer(actual.files.keys(), group, other)
      == count_newer(clean.world.files.keys(), group, number)
}

pub spec fn has_right_deliveries(clean: CleanNight, actual: World) -> Bool {
  every destination, planned in clean.world.sent {
    should_hold = planned.total
    every input: Input {
      whole = count_unexcused(clean, actual, destination, input, :whole)
      partial = count_unexcused(clean, actual, destination, input, :partial)
      whole >= should_hold.count(input, :whole)
        and whole + partial <= should_hold.count(input, :whole) + should_hold.count(input, :partial)
    }
  }
}

// Each step that shares a destination with another on a clean night sent it just what it should.
pub spec fn has_right_senders(clean: CleanNight, actual: World) -> Bool {
  every destination, planned in clean.world.sent {
    has_right_senders_to(destination, planned, actual)
  }
}

pub spec fn has_right_senders_to(
  destination: Destination,
  planned: Deliveries,
  actual: World,
) -> Bool {
  planned.by_step.size < 2 or every step, should_hold in planned.by_step {
    holds_right_inputs(should_hold, actual.sent_by(step, destination))
  }
}

// A step that never returned has no record, and nor has one that a clean night skips.
pub spec fn has_right_consults(clean: CleanNight, actual: World) -> Bool {
  every step, should_hold in clean.world.consulted {
    if actual.consulted.get(step) is some(holds) { holds_right_inputs(should_hold, holds) }
  }
}

// Each input that a clean night delivers got there just as often, whichever steps sent it. So no
// step can repeat a payment by passing it off as an alert.
pub spec fn has_paid_once(clean: CleanNight, actual: World) -> Bool {
  every destination, planned in clean.world.sent {
    should_hold = planned.total
    holds = actual.deliveries_to(destination).total
    every input: Input {
      if should_hold.count(input, :whole) > 0 {
        is_right(should_hold.copies_of(input), holds.copies_of(input))
      }
    }
  }
}

// There can be any amount of data that isn't real, such as a dump.
pub spec fn has_no_extra_data(clean: CleanNight, should_hold: Contents, holds: Contents) -> Bool {
  every input: Input {
    not is_real_data(input, clean)
      or holds.count(input, :whole) + holds.count(input, :partial)
        <= should_hold.count(input, :whole) + should_hold.count(input, :partial)
  }
}

// The other files are a clean night's plain files and current generations, apart from its results.
pub spec fn has_no_extra_in_other_files(clean: CleanNight, actual: World) -> Bool {
  every file, _ in clean.world.files { has_no_extra_in_other_file(file, clean, actual) }
}

pub spec fn has_no_extra_in_other_file(file: File, clean: CleanNight, actual: World) -> Bool {
  retained = clean.world.files.get(file) else return true
  if not is_current(file, clean.world) or has_result_name(file, clean) { return true }

  every found, entry in actual.files {
    if stands_for(found, actual, file, clean) and entry.origin is :written(_) {
      has_no_extra_data(clean, retained.contents, entry.contents)
    }
  }
}

pub spec fn is_current(file: File, world: World) -> Bool {
  :generation(group, number) = file else return true
  count_newer(world.files.keys(), group, number) == 0
}

// Whether the name of this file of a clean night is also the name of one of its results.
pub spec fn has_result_name(file: File, clean: CleanNight) -> Bool {
  any result, entry in clean.produced.files {
    entry.origin is :written(_) and stands_for(file, clean.world, result, clean)
  }
}

// No destination at all got real data more often than on a clean night.
pub spec fn has_no_extra_deliveries(clean: CleanNight, actual: World) -> Bool {
  every destination, received in actual.sent {
    has_no_extra_data(clean, clean.world.deliveries_to(destination).total, received.total)
  }
}

// Each arrival that a clean night retains still has a whole copy somewhere.
pub spec fn has_kept_arrivals(clean: CleanNight, actual: World) -> Bool {
  every _, entry in clean.world.files {
    every input: Input {
      if input is :arrived(_, _) and entry.contents.count(input, :whole) > 0 {
        has_whole_copy(actual, input)
      }
    }
  }
}

pub spec fn has_whole_copy(world: World, input: Input) -> Bool {
  (any _, entry in world.files { entry.contents.count(input, :whole) > 0 })
    or any _, received in world.sent { received.total.count(input, :whole) > 0 }
}

pub spec fn has_same_files(clean: CleanNight, actual: World) -> Bool {
  (every file, _ in clean.world.files { actual.files.has(file) })
    and every file, entry in actual.files {
      clean.world.files.get(file) is some(planned) and planned.contents == entry.contents
    }
}

pub spec fn has_no_other_destinations(clean: CleanNight, actual: World) -> Bool {
  every destination, _ in actual.sent {
    clean.world.sent.has(destination) or is_all_excused(clean, actual, destination)
  }
}

// Each step that returns on a clean night returned in some run.
pub spec fn has_finished_steps(job: Job, rehearsal: Rehearsal) -> Bool {
  every step in job.steps {
    if rehearsal.clean.run.codes.has(step.name) {
      rehearsal.first.run.codes.has(step.name)
        or any played in rehearsal.restarts { played.run.codes.has(step.name) }
    }
  }
}

// Whether a fault is about something that a destination got only as excused alerts.
pub spec fn blames_alert(fault: Fault, clean: CleanNight, actual: World) -> Bool {
  fault.evidence is :miscount(:sent(destination), _, _)
    and not is_real_data(fault.input, clean)
    and actual.count_sent(destination, fault.input, :whole)
      == actual.count_alerts(destination, fault.input, :whole)
    and actual.count_sent(destination, fault.input, :partial)
      == actual.count_alerts(destination, fault.input, :partial)
}
