// Judges a rehearsal by comparing what it left with what a clean night leaves.

import ./alerts { is_all_excused }
import ./checked_files
import ./contents { Contents }
import ./differences { Difference, find_differences }
import ./faults { Fault, find_faults, result_faults }
import ./job { Job }
import ./rehearsal { Rehearsal }
import ./verdict_rules {
  blames_alert, has_finished_steps, has_kept_arrivals, has_no_extra_data, has_no_extra_deliveries,
  has_no_extra_in_other_files, has_no_other_destinations, has_paid_once, has_right_results,
  has_same_files,
}

pub data Audit {
  faults: List<Fault>,
  differences: List<Difference>,
  has_finished: Bool,
  has_alerts: Bool,
}

pub type Verdict = safe | differs | unsafe | unfinished

pub fn Audit.verdict(self) -> Verdict {
  if not @has_finished { return :unfinished }
  if not @faults.is_empty() { return :unsafe }
  if not @differences.is_empty() { return :differs }
  :safe
}

pub fn of(job: Job, rehearsal: Rehearsal) -> Audit {
  spec clean = rehearsal.clean
  spec actual = rehearsal.last().world

  claim (result.verdict() is :unfinished) == (rehearsal.last().run.health is not :sound)

  // No input that was missed or processed twice is passed off as a mere difference.
  claim if result.verdict() is :safe | :differs {
    has_right_results(clean, actual)
      and has_paid_once(clean, actual)
      and has_no_extra_in_other_files(clean, actual)
      and has_no_extra_deliveries(clean, actual)
      and has_kept_arrivals(clean, actual)
  }

  // A safe night also has just the files, the destinations and the finished steps of a clean one.
  claim if result.verdict() is :safe {
    has_same_files(clean, actual)
      and has_no_other_destinations(clean, actual)
      and has_finished_steps(job, rehearsal)
  }

  // An excused alert is neither a fault nor a difference.
  claim every fault in result.faults { not blames_alert(fault, clean, actual) }
  claim every difference in result.differences {
    if difference is :unplanned(destination) { not is_all_excused(clean, actual, destination) }
  }

  // Only its results can keep a night that has no differences from being safe.
  claim if result.differences.is_empty() {
    result.faults == result_faults(checked_files.of(clean, actual).results, clean, actual)
  } by {
    prove has_same_files(clean, actual)
    prove has_kept_arrivals(clean, actual)
    prove every destination, received in actual.sent {
      clean.world.sent.has(destination) or has_no_extra_data(clean, Contents {}, received.total)
    }
  }

  last = rehearsal.last()
  Audit {
    faults: find_faults(rehearsal.clean, last.world),
    differences: find_differences(job, rehearsal),
    has_finished: last.run.health is :sound,
    has_alerts: last.world.has_alerts(),
  }
}
