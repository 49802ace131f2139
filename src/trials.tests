// Rehearses a job and a script from their text, for the tests of several modules.
import ./audit { Audit }
import ./audit_report
import ./faults { Fault }
import ./job { Job }
import ./job_parser
import ./rehearsal { Rehearsal }
import ./runbook
import ./script { Script }

pub data Trial { job: Job, script: Script, played: Rehearsal }

pub fn of(job_text: Str, script_text: Str) -> Trial {
  job = job_parser.parse(job_text)
  scripted = script.parse(script_text, job)
  Trial { job, script: scripted, played: rehearsal.rehearse(job, scripted) }
}

pub fn Trial.audit(self) -> Audit { audit.of(@job, @played) }

// Returns the end of the report, from the faults to the verdict.
pub fn findings(job_text: Str, script_text: Str) -> Text {
  audit_report.describe(of(job_text, script_text).audit())
}

pub fn run_book(job_text: Str, script_text: Str = "") -> Text {
  job = job_parser.parse(job_text)
  runbook.describe(job, runbook.of(job, script.parse(script_text, job)))
}

// Words a fault as the model does, without its counts.
pub fn fault_line(fault: Fault) -> Text {
  place = match fault.evidence {
    :miscount(:file(name, _), _, _) => "in {name}"
    :miscount(:sent(destination), _, _) => "in {destination}"
    :miscount(:sent_by(step, destination), _, _) =>
      "in what step {step} sent to {destination.name()}"
    :miscount(:consulted_by(step), _, _) => "in what step {step} consulted"
    :no_whole_copy => "anywhere"
  }

  "{fault.kind.name} {fault.input} {place}"
}
