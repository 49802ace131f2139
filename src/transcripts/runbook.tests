// What --runbook prints.
import server/scenarios { CommandResult }
import ../main { night_job, nightbatch }
import ./overrides { comparing }

with scenarios

test "--runbook has an entry for each crash" {
  stdout = """
    If east.check crashes: SAFE
      restart from east.check
    If east.sort crashes: SAFE
      restart from east.check
    If west.check crashes: SAFE
      restart from east.check
    If west.sort crashes: SAFE
      restart from east.check
    If post crashes: SAFE
      restart from east.check
    If extract crashes: SAFE
      restart from extract
      use LEDGER#8 for LEDGER(+1)
    If pay crashes: UNSAFE. Processed twice: EAST.SALES#41, LEDGER#7, WEST.SALES#41.
      No safe restart was found.

    """

  expect nightbatch(night_job, options: "--runbook") == CommandResult { exit_code: 1, stdout }
}

test "--runbook lets the script's files arrive, and ignores its other lines" {
  script = """
    step post crashes
    restart from post
      arrive SALES#42
      remove LEDGER#6
    """

  stdout = """
    If post crashes: SAFE
      restart from post
      arrive SALES#42
      use SALES#41 for SALES(0)
    If compare crashes: SAFE
      restart from compare
      arrive SALES#42
      use LEDGER#7 for LEDGER(0)
      use LEDGER#8 for LEDGER(+1)

    """

  expect nightbatch(comparing, script, "--runbook") == CommandResult { stdout }
}

test "--runbook uses the normal codes, and removes what a rerun would make again" {
  job = """
    group SALES keep 3 has 41
    group RATES keep 3 has 4
    group LEDGER keep 2 has 6 7
    file JOURNAL
    step check
      consult SALES(0)
    step review
      when check.rc = 0
      consult SALES(0)
    step post
      when check.rc <= 4
      consult RATES(0)
      read SALES(0)
      read LEDGER(0)
      create LEDGER(+1) on crash keep
      create &totals
    step summarize
      read &totals
      create SUMMARY on crash keep
    step record
      read SUMMARY
      append JOURNAL
    """

  script = """
    normally check returns 4
    restart from check
      arrive RATES#5
    """

  stdout = """
    If check crashes: SAFE
      restart from check
      arrive RATES#5
      use RATES#4 for RATES(0)
    If post crashes: SAFE
      restart from check
      arrive RATES#5
      remove LEDGER#8
      use RATES#4 for RATES(0)
    If summarize crashes: SAFE
      restart from check
      arrive RATES#5
      remove LEDGER#8
      remove SUMMARY
      use RATES#4 for RATES(0)
    If record crashes: UNSAFE. Processed twice: LEDGER#7, SALES#41.
      No safe restart was found.

    """

  expect nightbatch(job, script, "--runbook") == CommandResult { exit_code: 1, stdout }
}

test "--runbook gives a plan that only differs, with its reason" {
  job = """
    file CLAIMS
    file STATUS
    step price
      read CLAIMS
      create PRICED
    step dump
      only after crash
      consult CLAIMS
      replace STATUS
    """

  stdout = """
    If price crashes: DIFFERS. STATUS has different contents.
      restart from price

    """

  expect nightbatch(job, options: "--runbook") == CommandResult { exit_code: 1, stdout }
}

test "--runbook is empty if no step runs on a clean night" {
  job = "step a\nonly after crash"
  expect nightbatch(job, options: "--runbook") == CommandResult {}
}
