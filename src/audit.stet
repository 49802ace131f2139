// Judges a rehearsal by comparing what it left with what a clean night leaves.

import ./alerts { is_all_excused }
import ./contents { Contents }
import ./differences { Difference, find_differences }
import ./faults { Fault, find_faults, result_faults }
import ./job { Job }
import ./rehearsal { Rehearsal }
import ./verdict_rules {
  blames_alert, has_kept_arrivals, has_no_extra_data, has_no_extra_deliveries,
  has_no_extra_in_other_files, has_paid_once, has_right_consults, has_right_deliveries,
  has_right_result_files, has_right_senders, has_same_files,
}

pub data Audit {
  faults: List<Fault>,
  differences: List<Difference>,
  has_finished: Bool,
  has_alerts: Bool,
}

pub type Verdict = safe | differs | unsafe | unfinished

pub fn Audit.verdict(self) -> Verdict {
  if not @has_finished { return :unfinished }
  if not @faults.is_empty() { return :unsafe }
  if not @differences.is_empty() { return :differs }
  :safe
}

pub fn of(job: Job, rehearsal: Rehearsal) -> Audit {
  // A safe rehearsal finished, left just the files of a clean night with the same inputs in them,
  // and delivered each input neither less nor more often, and nowhere else, apart from alerts.
  claim if result.verdict() is :safe {
    rehearsal.last().run.health is :sound
      and has_same_files(rehearsal.clean, rehearsal.last().world)
      and has_right_deliveries(rehearsal.clean, rehearsal.last().world)
      and every destination, _ in rehearsal.last().world.sent {
        rehearsal.clean.world.sent.has(destination)
          or is_all_excused(rehearsal.clean, rehearsal.last().world, destination)
      }
  }

  // A step that a clean night finishes can't be left undone in a safe rehearsal.
  claim if result.verdict() is :safe {
    every step in job.steps {
      if rehearsal.clean.run.codes.has(step.name) {
        rehearsal.first.run.codes.has(step.name)
          or any played in rehearsal.restarts { played.run.codes.has(step.name) }
      }
    }
  }

  claim (result.verdict() is :unfinished) == (rehearsal.last().run.health is not :sound)

  // A wrong delivery is never passed off as a mere difference.
  claim if result.verdict() is :differs {
    has_right_deliveries(rehearsal.clean, rehearsal.last().world)
  }

  // Nor is a wrong count in any file that the clean run wrote and retained, whatever arrives later.
  claim if result.verdict() is :safe | :differs {
    has_right_result_files(rehearsal.clean, rehearsal.last().world)
  }

  // Nor is real data that went out more often than on a clean night, to any destination at all.
  claim if result.verdict() is :safe | :differs {
    has_no_extra_deliveries(rehearsal.clean, rehearsal.last().world)
  }

  // Nor is any that a step wrote too often to any other plain file or current generation of a clean
  // night's.
  claim if result.verdict() is :safe | :differs {
    has_no_extra_in_other_files(rehearsal.clean, rehearsal.last().world)
  }

  // Nor is the loss of every whole copy of an arrival that a clean night retains.
  claim if result.verdict() is :safe | :differs {
    has_kept_arrivals(rehearsal.clean, rehearsal.last().world)
  }

  // No step can repeat one of a clean night's deliveries by passing it off as an alert.
  claim if result.verdict() is :safe | :differs {
    has_paid_once(rehearsal.clean, rehearsal.last().world)
  }

  // Nor can one step's extra delivery make up for another's missing one.
  claim if result.verdict() is :safe | :differs {
    has_right_senders(rehearsal.clean, rehearsal.last().world)
  }

  // Nor can a step's work rest on other files than those that it consults on a clean night.
  claim if result.verdict() is :safe | :differs {
    has_right_consults(rehearsal.clean, rehearsal.last().world)
  }

  // An excused alert is neither a fault nor a difference.
  claim every fault in result.faults {
    not blames_alert(fault, rehearsal.clean, rehearsal.last().world)
  }

  claim every difference in result.differences {
    if difference is :unplanned(destination) {
      not is_all_excused(rehearsal.clean, rehearsal.last().world, destination)
    }
  }

  // Only its results can keep a night that has no differences from being safe.
  claim if result.differences.is_empty() {
    result.faults == result_faults(rehearsal.clean, rehearsal.last().world)
  } by {
    prove has_same_files(rehearsal.clean, rehearsal.last().world)
    prove has_kept_arrivals(rehearsal.clean, rehearsal.last().world)
    prove every destination, holds in rehearsal.last().world.sent {
      rehearsal.clean.world.sent.has(destination)
        or has_no_extra_data(rehearsal.clean, Contents {}, holds)
    }
  }

  actual = rehearsal.last().world
  Audit {
    faults: find_faults(rehearsal.clean, actual),
    differences: find_differences(job, rehearsal),
    has_finished: rehearsal.last().run.health is :sound,
    has_alerts: not actual.alerts.is_empty(),
  }
}
