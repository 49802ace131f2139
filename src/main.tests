// Tests the command line: its options, its refusals and its exit codes. main_comparisons.tests
// compares the command with the model, and transcripts/ has its whole reports.
import server/scenarios { CommandResult, run_command, write_file }
import ./transcripts/overrides { comparing }

pub const night_job: [u8] = embed "../examples/night.job"
const posted_twice: [u8] = embed "../examples/posted-twice.script"
const repaired: [u8] = embed "../examples/repaired.script"
const late_restart: [u8] = embed "../examples/late-restart.script"
const overridden: [u8] = embed "../examples/overridden.script"

// Runs a scene on a simulated machine that has the real main, and the files in examples/.
pub fn with_tool(scene: fn()) {
  files: [(Str, [u8])] = [
    ("night", night_job),
    ("twice", posted_twice),
    ("repaired", repaired),
    ("late", late_restart),
    ("overridden", overridden),
  ]

  scenarios.run(main, autostart: false, files: files, scene)
}

// Runs the command once, on a job and perhaps a script.
pub fn nightbatch(job: [u8], script: Str? = none, options: Str = "") -> CommandResult {
  var result = CommandResult {}
  with_tool(() => {
    write_file("job", job)
    if script is some(text) { write_file("script", text) }
    result = run_command(if script is none { "job {options}" } else { "job script {options}" })
  })

  result
}

fn refusal(message: Str) -> CommandResult {
  CommandResult { exit_code: 2, stderr: "nightbatch: {message}\n" }
}

test "a clean night and a repaired restart are safe" with scenarios {
  with_tool(() => {
    result = run_command(each("night", "night repaired"))
    expect result.exit_code == 0
    expect result.stdout.ends_with(
      "\n\nSAFE: the files and deliveries are those of a clean night.\n"
    )
  })
}

test "rerunning the example from the top pays twice" with scenarios {
  with_tool(() => {
    result = run_command("night twice")
    expect result.exit_code == 1
    expect result.stdout.contains(
      "  EAST.SALES#41 is in what was sent to BANK twice, and it should be there once.\n"
    )
  })
}

test "--from moves the restart, and LEDGER(next) no longer means the new ledger" with scenarios {
  with_tool(() => {
    report = run_command("night twice --from extract").stdout
    expect report.contains("CAN'T START: LEDGER(+1) = LEDGER#9 doesn't exist\n")
    expect report.contains("  Step pay never finished.\n\nUNFINISHED: ")
  })
}

test "a late restart misses tonight's sales and takes tomorrow's" with scenarios {
  with_tool(() => {
    report = run_command("night late").stdout
    expect report.contains("Missed\n  EAST.SALES#41 never reached LEDGER(0) = LEDGER#8.\n")
    expect report.contains("Processed by mistake\n  EAST.SALES#42 (arrived before run 2) is in ")
  })
}

test "bad input exits with 2, and says where it is" with scenarios {
  with_tool(() => {
    write_file("bad", "\nstep nobody crashes")
    write_file("broken", "step a\nread NONE")
    write_file("removal", "restart from pay\nremove LEDGER#99")
    expect run_command("none") == refusal("none: no such file or folder")
    expect run_command("bad") == refusal("bad:2: expected `step NAME`")
    expect run_command("night bad") == refusal("bad:2: the job has no step `nobody`")
    expect run_command("night --from x") == refusal("--from: the job has no step `x`")
    expect run_command("night removal")
      == refusal("removal:2: there is no LEDGER#99 to remove before run 2")
    expect run_command("broken")
      == refusal("broken: step a can't start even on a clean night: NONE doesn't exist")
    expect run_command("").exit_code == 2
  })
}

test "--survey keeps the rest of the script, and exits with 1 if no step is safe" with scenarios {
  with_tool(() => {
    expect run_command("night twice --survey").exit_code == 1
    expect run_command("night repaired --survey").exit_code == 0
    expect run_command("night --survey --from pay").exit_code == 2

    write_file("job", "step a\nstep b\nstep c")
    write_file("script", "step a crashes\nrestart from a\nstep a crashes")
    expect run_command("job script --survey").stdout == """
      Restart from
        a  UNFINISHED  Step a crashes.
        b  DIFFERS     Step a never finished.
        c  DIFFERS     Step a never finished. Step b never finished.

      """
  })
}

test "only SAFE exits with 0" with scenarios {
  with_tool(() => {
    (script_text, verdict, exit_code) = each(
      ("step a crashes\nrestart from a", "SAFE", 0),
      ("step a crashes\nrestart from b", "DIFFERS", 1),
      ("restart from b", "UNSAFE", 1),
      ("step b crashes", "UNFINISHED", 1),
    )

    write_file("job", "step a\nstep b\nsend BANK")
    write_file("script", script_text)
    result = run_command("job script")
    expect result.stdout.contains("\n{verdict}: ")
    expect Int(result.exit_code) == exit_code
  })
}

test "--from and --survey move the last of several restarts" with scenarios {
  with_tool(() => {
    write_file("job", "step a\nsend BANK\nstep b\nstep c")
    write_file("script", "step b crashes\nrestart from b\nstep c crashes\nrestart from a")
    report = run_command("job script --from c").stdout
    expect report.lines().filter(line => line.starts_with("Run "))
      == ["Run 1", "Run 2, restarted from b", "Run 3, restarted from c"]
    expect run_command("job script --survey").stdout == """
      Restart from
        a  UNSAFE      Processed twice: the data from step a.
        b  SAFE
        c  SAFE

      """
  })
}

test "a comment doesn't swallow a script whose lines end in CR, or in a mainframe's NEL"
    with scenarios {
  with_tool(() => {
    lines = ["# Pays twice.", "step extract crashes", "restart from east.check"]
    write_file("script", lines.join(each("\r", "\u{85}")))
    expect run_command("night script") == run_command("night twice")
  })
}

test "--from keeps the overrides, which can repair the example's crash" with scenarios {
  with_tool(() => {
    expect run_command("night overridden").exit_code == 0
    expect run_command("night overridden --from east.check").stdout
      .contains("CAN'T START: LEDGER(+1) = LEDGER#8 already exists\n")
  })
}

test "an override from another group is a mistake" with scenarios {
  with_tool(() => {
    write_file("job", comparing)
    write_file(
      "script",
      "step compare crashes\nrestart from compare\n  use SALES(0) for LEDGER(+1)",
    )
    expect run_command("job script")
      == refusal("script:3: expected one generation of LEDGER, but found `SALES(0)`")
  })
}

test "--runbook refuses other modes, mistakes in ignored lines, and broken jobs" with scenarios {
  with_tool(() => {
    mixed = run_command(each("night --runbook --survey", "night --runbook --from pay"))
    expect (mixed.exit_code, mixed.stdout) == (2, "")
    expect mixed.stderr.contains("--runbook can't be used with --from or --survey")

    write_file("bad", "restart from pay\nuse LEDGER#7 for LEDGER(-1)")
    write_file("broken", "step a\nread NONE")
    expect run_command("night bad --runbook") == refusal("bad:2: no step of the job has LEDGER(-1)")
    expect run_command("broken --runbook")
      == refusal("broken: step a can't start even on a clean night: NONE doesn't exist")
  })
}

test "an update in place that's applied twice is UNSAFE" with scenarios {
  with_tool(() => {
    job = """
      file MASTER
      file RATES
      file SALES
      step sort
        read SALES
        create &sorted
      step interest
        consult RATES
        read MASTER
        replace MASTER
      step post
        read &sorted
        read MASTER
        create LEDGER
      """

    write_file("job", job)
    write_file("script", "step post crashes\nrestart from sort")
    stdout = """
      Run 1
        sort      returned 0
            read     SALES    kept
            create   &sorted  kept
        interest  returned 0
            consult  RATES    kept
            read     MASTER   kept
            replace  MASTER   kept
        post      CRASHED
            read     &sorted  kept
            read     MASTER   kept
            create   LEDGER   deleted
        Deleted when the run ended: &sorted
        Retained files
            MASTER  holds MASTER, the data from step interest
            RATES   unchanged
            SALES   unchanged

      Run 2, restarted from sort
        sort      returned 0
            read     SALES    kept
            create   &sorted  kept
        interest  returned 0
            consult  RATES    kept
            read     MASTER   kept     written by interest in run 1
            replace  MASTER   kept     written by interest in run 1
        post      returned 0
            read     &sorted  kept
            read     MASTER   kept
            create   LEDGER   kept
        Deleted when the run ended: &sorted
        Retained files
            LEDGER  holds MASTER, SALES, the data from step interest twice
            MASTER  holds MASTER, the data from step interest twice
            RATES   unchanged
            SALES   unchanged

      Processed twice
        the data from step interest is in LEDGER twice, and it should be there once.
        the data from step interest is in MASTER twice, and it should be there once.

      Differences from a clean night
        LEDGER has different contents.
        MASTER has different contents.

      UNSAFE: an input was missed, or processed twice or by mistake.

      """

    expect run_command("job script") == CommandResult { exit_code: 1, stdout }
  })
}

test "an update in place that's undone by a restore is UNSAFE" with scenarios {
  with_tool(() => {
    job = """
      file MASTER
      file RATES
      file SALES
      step backup
        read MASTER
        create BACKUP
      step interest
        consult RATES
        read MASTER
        replace MASTER
      step post
        read SALES
        append MASTER
      step restore
        only after crash
        read BACKUP
        replace MASTER
      """

    write_file("job", job)
    write_file("script", "step post crashes\nrestart from post")
    stdout = """
      Run 1
        backup    returned 0
            read     MASTER  kept
            create   BACKUP  kept
        interest  returned 0
            consult  RATES   kept
            read     MASTER  kept
            replace  MASTER  kept
        post      CRASHED
            read     SALES   kept
            append   MASTER  kept
        restore   returned 0
            read     BACKUP  kept
            replace  MASTER  kept     left by the crash of post in run 1
        Retained files
            BACKUP  holds MASTER
            MASTER  holds MASTER
            RATES   unchanged
            SALES   unchanged

      Run 2, restarted from post
        backup    skipped: before the restart point
        interest  skipped: before the restart point
        post      returned 0
            read     SALES   kept
            append   MASTER  kept     written by restore in run 1
        restore   skipped: it runs only after a crash
        Retained files
            BACKUP  holds MASTER
            MASTER  holds MASTER, SALES
            RATES   unchanged
            SALES   unchanged

      Missed
        the data from step interest never reached MASTER.

      Differences from a clean night
        MASTER has different contents.

      UNSAFE: an input was missed, or processed twice or by mistake.

      """

    expect run_command("job script") == CommandResult { exit_code: 1, stdout }
  })
}

test "--runbook repeats an update that a restore has undone" with scenarios {
  with_tool(() => {
    job = """
      file MASTER
      file RATES
      file SALES
      step backup
        read MASTER
        create BACKUP
      step interest
        consult RATES
        read MASTER
        replace MASTER
      step post
        read SALES
        append MASTER
      step restore
        only after crash
        read BACKUP
        replace MASTER
      """

    write_file("job", job)
    stdout = """
      If backup crashes: SAFE
        restart from backup
      If interest crashes: SAFE
        restart from interest
      If post crashes: SAFE
        restart from interest

      """

    expect run_command("job --runbook") == CommandResult { stdout }
  })
}

test "a double payment and a missed one don't cancel out" with scenarios {
  with_tool(() => {
    job = """
      file MASTER
      step check
      step suppliers
        read MASTER
        send BANK
      step wait
      step staff
        when check.rc = 0
        read MASTER
        send BANK
      """

    write_file("job", job)
    write_file("script", "step wait crashes\nrestart from suppliers")
    stdout = """
      Run 1
        check      returned 0
        suppliers  returned 0
            read     MASTER  kept
            send     BANK
        wait       CRASHED
        staff      skipped: an earlier step crashed
        Retained files
            MASTER  unchanged
        Delivered so far
            what was sent to BANK: MASTER

      Run 2, restarted from suppliers
        check      skipped: before the restart point
        suppliers  returned 0
            read     MASTER  kept
            send     BANK
        wait       returned 0
        staff      skipped: it runs when check.rc = 0, but check has no return code
        Retained files
            MASTER  unchanged
        Delivered so far
            what was sent to BANK: MASTER twice

      Missed
        MASTER never reached what step staff sent to BANK.

      Processed twice
        MASTER is in what step suppliers sent to BANK twice, and it should be there once.

      Differences from a clean night
        Step staff never finished.

      UNSAFE: an input was missed, or processed twice or by mistake.

      """

    expect run_command("job script") == CommandResult { exit_code: 1, stdout }
  })
}

test "a restart that consults tomorrow's rates is UNSAFE" with scenarios {
  with_tool(() => {
    job = """
      group RATES keep 3 has 7
      file SALES
      step post
        consult RATES(0)
        read SALES
        create TOTALS
      """

    write_file("job", job)
    write_file("script", "step post crashes\nrestart from post\narrive RATES#8")
    stdout = """
      Run 1
        post  CRASHED
            consult  RATES(0) = RATES#7  kept
            read     SALES               kept
            create   TOTALS              deleted
        Retained files
            RATES#7  unchanged
            SALES    unchanged

      Run 2, restarted from post
        Beforehand, RATES#8 arrived.
        post  returned 0
            consult  RATES(0) = RATES#8  kept     was RATES#7 in run 1; arrived before run 2
            read     SALES               kept
            create   TOTALS              kept
        Retained files
            RATES#7  unchanged
            RATES#8  arrived before run 2
            SALES    unchanged
            TOTALS   holds SALES

      Missed
        RATES#7 never reached what step post consulted.

      Processed by mistake
        RATES#8 (arrived before run 2) is in what step post consulted once, and it shouldn't be there.

      UNSAFE: an input was missed, or processed twice or by mistake.

      """

    expect run_command("job script") == CommandResult { exit_code: 1, stdout }
  })
}

test "a mere check can consult anything, and an override gives a step tonight's rates"
    with scenarios {
  with_tool(() => {
    job = """
      group RATES keep 3 has 7
      group MASTER keep 3 has 4
      step check
        consult RATES(all)
      step interest
        consult RATES(0)
        read MASTER(0)
        create MASTER(+1)
      step alert
        only after crash
        consult RATES(0)
        send PAGER
      """

    write_file("job", job)
    write_file(
      "script",
      "step interest crashes\nrestart from check\narrive RATES#8\nuse RATES#7 for RATES(0)",
    )
    stdout = """
      Run 1
        check     returned 0
            consult  RATES(all) = RATES#7   kept
        interest  CRASHED
            consult  RATES(0) = RATES#7     kept
            read     MASTER(0) = MASTER#4   kept
            create   MASTER(+1) = MASTER#5  deleted
        alert     returned 0
            consult  RATES(0) = RATES#7     kept
            send     PAGER
        Retained files
            MASTER#4  unchanged
            RATES#7   unchanged
        Delivered so far
            what was sent to PAGER: the data from step alert

      Run 2, restarted from check
        Beforehand, RATES#8 arrived.
        RATES#7 is used for RATES(0).
        check     returned 0
            consult  RATES(all) = RATES#7   kept
            consult  RATES(all) = RATES#8   kept     arrived before run 2
        interest  returned 0
            consult  RATES(0) = RATES#7     kept     overridden
            read     MASTER(0) = MASTER#4   kept
            create   MASTER(+1) = MASTER#5  kept
        alert     skipped: it runs only after a crash
        Retained files
            MASTER#4  unchanged
            MASTER#5  holds MASTER#4, the data from step interest
            RATES#7   unchanged
            RATES#8   arrived before run 2
        Delivered so far
            what was sent to PAGER: the data from step alert

      SAFE: apart from alerts, the files and deliveries are those of a clean night.

      """

    expect run_command("job script") == CommandResult { stdout }
  })
}

test "a misspelt arrival is a mistake, in every kind of report" with scenarios {
  with_tool(() => {
    write_file("job", "file SALES\nstep post\n  read SALES\n  create TOTALS\n")
    write_file("script", "step post crashes\nrestart from post\n  arrive SALSE\n")
    expect run_command("job script" + each("", " --from post", " --survey", " --runbook"))
      == refusal("script:3: the job has no file `SALSE`")
  })
}
