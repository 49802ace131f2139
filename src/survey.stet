// Tries every step as the last restart's starting point.

import ./audit { Verdict }
import ./audit_report
import ./job { Job }
import ./rehearsal
import ./script { Script }

pub data Choice { step: Text, verdict: Verdict, reason: Text }

pub fn of(job: Job, scripted: Script) -> List<Choice> {
  var trial = copy scripted, choices = List<Choice>()
  for start, step in job.steps {
    trial.restart_from(start)
    played = rehearsal.rehearse(job, trial)
    findings = audit.of(job, played)
    choices.push(Choice {
      step: step.name,
      verdict: findings.verdict(),
      reason: audit_report.reason(job, played, findings),
    })
  }

  choices
}

pub fn describe(choices: [Choice]) -> Text {
  width = choices.map(choice => choice.step.size).max() else 0
  var text = "Restart from\n"
  for choice in choices {
    verdict = audit_report.headline(choice.verdict)
    text.add("  {choice.step.pad_end(width)}  {verdict.pad_end(10)}  {choice.reason}".trim_end())
    text.add("\n")
  }

  text
}
