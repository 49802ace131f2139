// Tries every step as the last restart's starting point.

import ./audit { Audit }
import ./audit_report
import ./faults { Fault, FaultKind }
import ./job { Job }
import ./rehearsal { Rehearsal }
import ./run_report
import ./script { Script }

pub data Choice { step: Text, verdict: audit.Verdict, reason: Text }

pub fn of(job: Job, scripted: Script) -> List<Choice> {
  var trial = copy scripted, choices = List<Choice>()
  for start, step in job.steps {
    trial.restart_from(start)
    played = rehearsal.rehearse(job, trial)
    findings = audit.of(job, played)
    choices.push(Choice {
      step: step.name,
      verdict: findings.verdict(),
      reason: reason(job, played, findings),
    })
  }

  choices
}

pub fn describe(choices: [Choice]) -> Text {
  width = choices.map(choice => choice.step.size).max() else 0
  var text = "Restart from\n"
  for choice in choices {
    verdict = audit_report.headline(choice.verdict)
    text.add("  {choice.step.pad_end(width)}  {verdict.pad_end(10)}  {choice.reason}".trim_end())
    text.add("\n")
  }

  text
}

pub fn reason(job: Job, played: Rehearsal, findings: Audit) -> Text {
  match findings.verdict() {
    :safe => ""
    :differs => findings.differences.map(each => audit_report.difference_text(each)).join(" ")
    :unsafe => FaultKind.all.filter_map(kind => inputs_at_fault(kind, findings.faults)).join(" ")
    :unfinished => first_failure(job, played)
  }
}

fn inputs_at_fault(kind: FaultKind, faults: [Fault]) -> Text? {
  inputs = Set.of(faults.filter(fault => fault.kind == kind).map(fault => "{fault.input}")).keys()
  if inputs.is_empty() { none } else { "{kind.title}: {inputs.join(", ")}." }
}

fn first_failure(job: Job, played: Rehearsal) -> Text {
  for at, ending in played.last().run.endings {
    step = job.steps[at].name
    match ending {
      :blocked(obstacle) => return "Step {step} can't start: {run_report.obstacle_text(obstacle)}."
      :ran(:crashes, _) => return "Step {step} crashes."
      else => {}
    }
  }

  panic("an unfinished run has a step that failed")
}
