// Sets aside the alerts that don't count against a night.
//
// A step that runs only after a crash can send real data too, such as a payment. So what it sends
// is excused only if that's no input file, and nothing that a clean night sends to the same place.

import ./contents { Contents, Extent, Input }
import ./world { Destination, World }

pub spec fn can_be_excused(input: Input, should_hold: Contents) -> Bool {
  input is :made_by(_)
    and should_hold.count(input, :whole) + should_hold.count(input, :partial) == 0
}

// The copies of an input that a destination got, apart from those that are excused.
pub spec fn count_unexcused(
  actual: World,
  destination: Destination,
  should_hold: Contents,
  input: Input,
  extent: Extent,
) -> Int {
  actual.count_sent(destination, input, extent)
    - if can_be_excused(input, should_hold) {
      actual.count_alerts(destination, input, extent)
    } else {
      0
    }
}

// Whether a destination that a clean night doesn't use got nothing that counts.
pub spec fn is_all_excused(actual: World, destination: Destination) -> Bool {
  actual.alerts.has(destination) and every input: Input {
    count_unexcused(actual, destination, Contents {}, input, :whole) == 0
      and count_unexcused(actual, destination, Contents {}, input, :partial) == 0
  }
}

// Returns what counts of a destination's deliveries. `should_hold` is what a clean night sends
// there.
pub fn counted(actual: World, destination: Destination, should_hold: Contents) -> Contents {
  claim every input: Input, extent: Extent {
    result.count(input, extent) == count_unexcused(actual, destination, should_hold, input, extent)
  }

  var holds = actual.sent.get(destination) else Contents {}
  alerts = actual.alerts.get(destination) else return holds
  for input, copies in alerts.copies {
    invariant every other: Input, extent: Extent {
      holds.count(other, extent)
        == if _rest.has(other) {
          actual.count_sent(destination, other, extent)
        } else {
          count_unexcused(actual, destination, should_hold, other, extent)
        }
    }

    if input is :made_by(_) and should_hold.copies_of(input).total().is_zero() {
      holds.subtract(input, copies)
    }
  }

  holds
}

// Returns whether a destination that a clean night doesn't use got excused alerts, and nothing
// else.
pub fn got_only_alerts(actual: World, destination: Destination) -> Bool {
  claim result == is_all_excused(actual, destination)

  actual.alerts.has(destination) and counted(actual, destination, Contents {}).is_empty()
}
