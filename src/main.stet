// nightbatch rehearses a batch job's failures and restarts. README.md describes its language.

import cli
import io
import ./audit
import ./audit_report
import ./job { Job }
import ./job_parser
import ./rehearsal { BrokenJob }
import ./run_report
import ./runbook
import ./script { Script }
import ./source { Mistake }
import ./survey

// Rehearses a batch job's failures, and shows what a restart would really read.
data Options {
  job: cli.File,
  script: cli.File?,
  from: Text?,    // restart from this step, in place of the script's last restart point
  survey: Bool,   // try restarting from every step, and give a verdict for each
  runbook: Bool,  // crash every step in turn, and search for a safe restart
}
  where from is none or not survey, "--from and --survey can't be used together",
    not runbook or (from is none and not survey), "--runbook can't be used with --from or --survey"

Options is cli.Cli { job as "JOB", script as "SCRIPT", from as "--from STEP" }

// Why there is no report.
type Refusal { message: Text }

type Report { text: Text, is_safe: Bool }

fn main() -> u8 {
  options = cli.read<Options>("nightbatch") catch e { return cli.report(e) }
  report = report_for(options) catch refusal {
    io.print_error("nightbatch: {refusal.message}")
    return 2
  }

  io.with_stdout(add => add(report.text)) catch e {
    return io.report(2, "nightbatch: the report is incomplete: {e}")
  }

  if report.is_safe { 0 } else { 1 }
}

fn report_for(options: Options) -> Report {
  job_name = options.job.text()
  job = job_parser.parse(read(options.job)) catch Mistake(mistake) {
    fail located(job_name, mistake)
  }

  {
    chosen = script_for(options, job)
    if options.runbook {
      runbook_report(job, chosen)
    } else if options.survey {
      survey_report(job, chosen)
    } else {
      full_report(job, chosen)
    }
  } catch e {
    fail match e {
      Refusal(refusal) => refusal
      Mistake(mistake) =>
        located(options.script?.text() else panic("only a script has lines"), mistake)
      BrokenJob(broken) => {
        why = run_report.obstacle_text(broken.obstacle)
        Refusal {
          message: "{job_name}: step {broken.step} can't start even on a clean night: {why}",
        }
      }
    }
  }
}

fn script_for(options: Options, job: Job) -> Script {
  var chosen = if options.script is some(file) { script.parse(read(file), job) } else { Script {} }
  if options.from is some(step) {
    start = job.position_of(step)
      else fail Refusal { message: "--from: the job has no step `{step}`" }
    chosen.restart_from(start)
  }

  chosen
}

fn read(file: cli.File) -> Text {
  io.read_text(file.path()) catch e { fail Refusal { message: e.unquoted() } }
}

fn located(file_name: Str, mistake: Mistake) -> Refusal {
  Refusal { message: "{file_name}:{mistake.line}: {mistake.message}" }
}

fn full_report(job: Job, chosen: Script) -> Report {
  played = rehearsal.rehearse(job, chosen)
  first = played.first.run.meanings.generations
  var text = run_report.describe(job, played.first, first) + "\n"
  for restart in played.restarts { text.add(run_report.describe(job, restart, first) + "\n") }

  findings = audit.of(job, played)
  Report { text: text + audit_report.describe(findings), is_safe: findings.verdict() is :safe }
}

fn survey_report(job: Job, chosen: Script) -> Report {
  choices = survey.of(job, chosen)
  Report { text: survey.describe(choices), is_safe: choices.any(choice => choice.verdict is :safe) }
}

fn runbook_report(job: Job, chosen: Script) -> Report {
  book = runbook.of(job, chosen)
  Report { text: runbook.describe(job, book), is_safe: book.all(advice => advice.verdict is :safe) }
}
