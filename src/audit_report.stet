// Describes how a rehearsal compares with a clean night.

import ./audit { Audit, Verdict }
import ./differences { Difference }
import ./faults { Fault, FaultKind, Place }
import ./job { Job }
import ./rehearsal { Rehearsal }
import ./run_report

pub fn describe(audit: Audit) -> Text {
  var text = ""
  for kind in FaultKind.all {
    faults = audit.faults.filter(fault => fault.kind == kind)
    text.add(section(kind.title, faults.map(fault => fault_text(fault))))
  }

  differences = audit.differences.map(difference => difference_text(difference))
  text.add(section("Differences from a clean night", differences))
  text + "{headline(audit.verdict())}: {explanation(audit.verdict(), audit.has_alerts)}\n"
}

fn section(title: Str, lines: [Text]) -> Text {
  if lines.is_empty() { "" } else { "{title}\n  {lines.join("\n  ")}\n\n" }
}

fn fault_text(fault: Fault) -> Text {
  :miscount(place, expected, held) = fault.evidence else return "{fault.input} was lost."
  if held.total().is_zero() { return "{fault.input} never reached {place_text(place)}." }

  wanted = if fault.kind is :unexpected {
    "it shouldn't be there"
  } else {
    "it should be there {expected}"
  }

  "{fault.input} is in {place_text(place)} {held}, and {wanted}."
}

fn place_text(place: Place) -> Text {
  match place {
    :file(name, some(file)) => run_report.naming(name, file)
    :file(name, none) => "{name}, which doesn't exist"
    :sent(destination) => "{destination}"
    :sent_by(step, destination) => "what step {step} sent to {destination.name()}"
    :consulted_by(step) => "what step {step} consulted"
  }
}

fn difference_text(difference: Difference) -> Text {
  match difference {
    :left_over(file) => "{file} is left over."
    :lost(file) => "{file} should exist, and doesn't."
    :changed(file) => "{file} has different contents."
    :unplanned(destination) => "A clean night has none of {destination}."
    :never_finished(step) => "Step {step} never finished."
  }
}

pub table headline(verdict: Verdict) -> Str {
  :safe       => "SAFE"
  :differs    => "DIFFERS"
  :unsafe     => "UNSAFE"
  :unfinished => "UNFINISHED"
}

table explanation(verdict: Verdict, has_alerts: Bool) -> Str {
  :safe       | false => "the files and deliveries are those of a clean night."
  :safe       | true  => "apart from alerts, the files and deliveries are those of a clean night."
  :differs    | _     => "the results have the right inputs, but the night differs in other ways."
  :unsafe     | _     => "an input was missed, or processed twice or by mistake."
  :unfinished | _     => "the last run failed, so the job needs another restart."
}

// Sums up why a night isn't SAFE, for a line of a survey or a run book.
pub fn reason(job: Job, played: Rehearsal, audit: Audit) -> Text {
  match audit.verdict() {
    :safe => ""
    :differs => audit.differences.map(each => difference_text(each)).join(" ")
    :unsafe => FaultKind.all.filter_map(kind => inputs_at_fault(kind, audit.faults)).join(" ")
    :unfinished => first_failure(job, played)
  }
}

fn inputs_at_fault(kind: FaultKind, faults: [Fault]) -> Text? {
  inputs = Set.of(faults.filter(fault => fault.kind == kind).map(fault => "{fault.input}")).keys()
  if inputs.is_empty() { none } else { "{kind.title}: {inputs.join(", ")}." }
}

fn first_failure(job: Job, played: Rehearsal) -> Text {
  for at, ending in played.last().run.endings {
    step = job.steps[at].name
    match ending {
      :blocked(obstacle) => return "Step {step} can't start: {run_report.obstacle_text(obstacle)}."
      :ran(:crashes, _) => return "Step {step} crashes."
      else => {}
    }
  }

  panic("an unfinished run has a step that failed")
}
