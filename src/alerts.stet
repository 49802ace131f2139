// Sets aside the alerts that don't count against a night.
//
// A step that runs only after a crash can send real data too, such as a payment. So what it sends
// is excused only if that's no input file, and nothing that a clean night sends to the same place.

import ./contents { Contents }
import ./world { Destination, World }

// Returns what counts of a destination's deliveries. `should_hold` is what a clean night sends
// there.
pub fn counted(actual: World, destination: Destination, should_hold: Contents) -> Contents {
  var holds = actual.sent.get(destination) else Contents {}
  alerts = actual.alerts.get(destination) else return holds
  for input, copies in alerts.copies {
    if input is :made_by(_) and should_hold.copies_of(input).total().is_zero() {
      holds.subtract(input, copies)
    }
  }

  holds
}

// Returns whether a destination that a clean night doesn't use got excused alerts, and nothing
// else.
pub fn got_only_alerts(actual: World, destination: Destination) -> Bool {
  actual.alerts.has(destination) and counted(actual, destination, Contents {}).is_empty()
}
