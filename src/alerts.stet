// Sets aside the alerts that don't count against a night.
//
// A step that runs only after a crash can send real data too, such as a payment, and that is never
// excused.

import ./contents { Contents, Extent, Input }
import ./rehearsal { CleanNight, is_real_data }
import ./world { Destination, World }

// The copies of an input that a destination got, apart from those that are excused.
pub spec fn count_unexcused(
  clean: CleanNight,
  actual: World,
  destination: Destination,
  input: Input,
  extent: Extent,
) -> Int {
  actual.count_sent(destination, input, extent)
    - if is_real_data(input, clean) { 0 } else { actual.count_alerts(destination, input, extent) }
}

// Whether a destination got alerts, and nothing that counts.
pub spec fn is_all_excused(clean: CleanNight, actual: World, destination: Destination) -> Bool {
  actual.was_alerted(destination) and every input: Input {
    count_unexcused(clean, actual, destination, input, :whole) == 0
      and count_unexcused(clean, actual, destination, input, :partial) == 0
  }
}

// Returns what counts of a destination's deliveries.
pub fn counted(clean: CleanNight, actual: World, destination: Destination) -> Contents {
  claim every input: Input, extent: Extent {
    result.count(input, extent) == count_unexcused(clean, actual, destination, input, extent)
  }

  received = actual.sent.get(destination) else return Contents {}
  if received.alerts.is_empty() { return received.total }

  var holds = received.total
  for input, copies in received.alerts.copies {
    invariant every other: Input, extent: Extent {
      holds.count(other, extent)
        == if _rest.has(other) {
          actual.count_sent(destination, other, extent)
        } else {
          count_unexcused(clean, actual, destination, other, extent)
        }
    }

    if not clean.is_real_data(input) { holds.subtract(input, copies) }
  }

  holds
}

// Returns whether a destination got excused alerts, and nothing else.
pub fn got_only_alerts(clean: CleanNight, actual: World, destination: Destination) -> Bool {
  claim result == is_all_excused(clean, actual, destination)

  received = actual.sent.get(destination) else return false
  not received.alerts.is_empty() and counted(clean, actual, destination).is_empty()
}
