// Tests the command line: its options, its refusals and its exit codes. main_comparisons.tests
// compares the command with the model, and transcripts/ has its whole reports.
import server/scenarios { CommandResult, run_command, write_file }

with scenarios

pub const night_job: [u8] = embed "../examples/night.job"
const posted_twice: [u8] = embed "../examples/posted-twice.script"
const repaired: [u8] = embed "../examples/repaired.script"
const late_restart: [u8] = embed "../examples/late-restart.script"
const overridden: [u8] = embed "../examples/overridden.script"
const sales_job: [u8] = embed "../examples/sales.job"
const sales_script: [u8] = embed "../examples/sales.script"
const readme: [u8] = embed "../README.md"

// Runs a scene on a simulated machine that has the real main, and examples/night.job with its
// scripts.
pub fn with_tool(scene: fn()) {
  files: [(Str, [u8])] = [
    ("night", night_job),
    ("twice", posted_twice),
    ("repaired", repaired),
    ("late", late_restart),
    ("overridden", overridden),
  ]

  scenarios.run(main, autostart: false, files: files, scene)
}

// Runs the command once, on a job and perhaps a script.
pub fn nightbatch(job: [u8], script: Str? = none, options: Str = "") -> CommandResult {
  var result = CommandResult {}
  with_tool(() => {
    write_file("job", job)
    if script is some(text) { write_file("script", text) }
    result = run_command(if script is none { "job {options}" } else { "job script {options}" })
  })

  result
}

pub fn refusal(message: Str) -> CommandResult {
  CommandResult { exit_code: 2, stderr: "nightbatch: {message}\n" }
}

test "README.md's first rehearsal runs as shown" {
  result = nightbatch(sales_job, sales_script.utf8_lossy())
  expect result.exit_code == 1
  for shown in [sales_job.utf8_lossy(), sales_script.utf8_lossy(), result.stdout] {
    block = shown.lines().map(line => "    {line}".trim_end() + "\n").join("")
    expect readme.contains("\n\n{block}\n")
  }
}

test "a clean night and a repaired restart are safe" {
  with_tool(() => {
    result = run_command(each("night", "night repaired"))
    expect result.exit_code == 0
    expect result.stdout.ends_with(
      "\n\nSAFE: the files and deliveries are those of a clean night.\n"
    )
  })
}

test "rerunning the example from the top pays twice" {
  with_tool(() => {
    result = run_command("night twice")
    expect result.exit_code == 1
    expect result.stdout.contains(
      "  EAST.SALES#41 is in what was sent to BANK twice, and it should be there once.\n"
    )
  })
}

test "--from moves the restart, and LEDGER(next) no longer means the new ledger" {
  with_tool(() => {
    report = run_command("night twice --from extract").stdout
    expect report.contains("CAN'T START: LEDGER(+1) = LEDGER#9 doesn't exist\n")
    expect report.contains("  Step pay never finished.\n\nUNFINISHED: ")
  })
}

test "a late restart misses tonight's sales and takes tomorrow's" {
  with_tool(() => {
    report = run_command("night late").stdout
    expect report.contains("Missed\n  EAST.SALES#41 never reached LEDGER(0) = LEDGER#8.\n")
    expect report.contains("Processed by mistake\n  EAST.SALES#42 (arrived before run 2) is in ")
  })
}

test "bad input exits with 2, and says where it is" {
  with_tool(() => {
    write_file("bad", "\nstep nobody crashes")
    write_file("broken", "step a\nread NONE")
    write_file("removal", "restart from pay\nremove LEDGER#99")
    expect run_command("none") == refusal("none: no such file or folder")
    expect run_command("bad") == refusal("bad:2: expected `step NAME`")
    expect run_command("night bad") == refusal("bad:2: the job has no step `nobody`")
    expect run_command("night --from x") == refusal("--from: the job has no step `x`")
    expect run_command("night removal")
      == refusal("removal:2: there is no LEDGER#99 to remove before run 2")
    expect run_command("broken")
      == refusal("broken: step a can't start even on a clean night: NONE doesn't exist")
    expect run_command("").exit_code == 2
  })
}

test "--survey keeps the rest of the script, and exits with 1 if no step is safe" {
  with_tool(() => {
    expect run_command("night twice --survey").exit_code == 1
    expect run_command("night repaired --survey").exit_code == 0
    expect run_command("night --survey --from pay").exit_code == 2

    write_file("job", "step a\nstep b\nstep c")
    write_file("script", "step a crashes\nrestart from a\nstep a crashes")
    expect run_command("job script --survey").stdout == """
      Restart from
        a  UNFINISHED  Step a crashes.
        b  DIFFERS     Step a never finished.
        c  DIFFERS     Step a never finished. Step b never finished.

      """
  })
}

test "only SAFE exits with 0" {
  (script_text, verdict, exit_code) = each(
    ("step a crashes\nrestart from a", "SAFE", 0),
    ("step a crashes\nrestart from b", "DIFFERS", 1),
    ("restart from b", "UNSAFE", 1),
    ("step b crashes", "UNFINISHED", 1),
  )

  result = nightbatch("step a\nstep b\nsend BANK", script_text)
  expect result.stdout.contains("\n{verdict}: ")
  expect Int(result.exit_code) == exit_code
}

test "--from and --survey move the last of several restarts" {
  with_tool(() => {
    write_file("job", "step a\nsend BANK\nstep b\nstep c")
    write_file("script", "step b crashes\nrestart from b\nstep c crashes\nrestart from a")
    report = run_command("job script --from c").stdout
    expect report.lines().filter(line => line.starts_with("Run "))
      == ["Run 1", "Run 2, restarted from b", "Run 3, restarted from c"]
    expect run_command("job script --survey").stdout == """
      Restart from
        a  UNSAFE      Processed twice: the data from step a.
        b  SAFE
        c  SAFE

      """
  })
}

test "a comment doesn't swallow a script whose lines end in CR, or in a mainframe's NEL" {
  with_tool(() => {
    lines = ["# Pays twice.", "step extract crashes", "restart from east.check"]
    write_file("script", lines.join(each("\r", "\u{85}")))
    expect run_command("night script") == run_command("night twice")
  })
}

test "--from keeps the overrides, which can repair the example's crash" {
  with_tool(() => {
    expect run_command("night overridden").exit_code == 0
    expect run_command("night overridden --from east.check").stdout
      .contains("CAN'T START: LEDGER(+1) = LEDGER#8 already exists\n")
  })
}

test "--runbook refuses other modes, mistakes in ignored lines, and broken jobs" {
  with_tool(() => {
    mixed = run_command(each("night --runbook --survey", "night --runbook --from pay"))
    expect (mixed.exit_code, mixed.stdout) == (2, "")
    expect mixed.stderr.contains("--runbook can't be used with --from or --survey")

    write_file("bad", "restart from pay\nuse LEDGER#7 for LEDGER(-1)")
    write_file("broken", "step a\nread NONE")
    expect run_command("night bad --runbook") == refusal("bad:2: no step of the job has LEDGER(-1)")
    expect run_command("broken --runbook")
      == refusal("broken: step a can't start even on a clean night: NONE doesn't exist")
  })
}

test "a misspelt arrival is a mistake, in every kind of report" {
  job = "file SALES\nstep post\n  read SALES\n  create TOTALS\n"
  script_text = "step post crashes\nrestart from post\n  arrive SALSE\n"
  expect nightbatch(job, script_text, each("", "--from post", "--survey", "--runbook"))
    == refusal("script:3: the job has no file `SALSE`")
}

test "a job that needs a generation that its group lacks is refused" {
  job = "group SALES keep 3 has 41\nstep post\n  read SALES(previous)\n  create TOTALS\n"
  expect nightbatch(job) == refusal(
    "job: step post can't start even on a clean night: there is no generation for SALES(-1)"
  )
}
