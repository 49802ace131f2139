// Reports of nights with an update in place.
import server/scenarios { CommandResult }
import ../main { nightbatch }

with scenarios

test "an update in place that's applied twice is UNSAFE" {
  job = """
    file MASTER
    file RATES
    file SALES
    step sort
      read SALES
      create &sorted
    step interest
      consult RATES
      read MASTER
      replace MASTER
    step post
      read &sorted
      read MASTER
      create LEDGER
    """

  script = "step post crashes\nrestart from sort"
  stdout = """
    Run 1
      sort      returned 0
          read     SALES    kept
          create   &sorted  kept
      interest  returned 0
          consult  RATES    kept
          read     MASTER   kept
          replace  MASTER   kept
      post      CRASHED
          read     &sorted  kept
          read     MASTER   kept
          create   LEDGER   deleted
      Deleted when the run ended: &sorted
      Retained files
          MASTER  holds MASTER, the data from step interest
          RATES   unchanged
          SALES   unchanged

    Run 2, restarted from sort
      sort      returned 0
          read     SALES    kept
          create   &sorted  kept
      interest  returned 0
          consult  RATES    kept
          read     MASTER   kept     written by interest in run 1
          replace  MASTER   kept     written by interest in run 1
      post      returned 0
          read     &sorted  kept
          read     MASTER   kept
          create   LEDGER   kept
      Deleted when the run ended: &sorted
      Retained files
          LEDGER  holds MASTER, SALES, the data from step interest twice
          MASTER  holds MASTER, the data from step interest twice
          RATES   unchanged
          SALES   unchanged

    Processed twice
      the data from step interest is in LEDGER twice, and it should be there once.
      the data from step interest is in MASTER twice, and it should be there once.

    Differences from a clean night
      LEDGER has different contents.
      MASTER has different contents.

    UNSAFE: an input was missed, or processed twice or by mistake.

    """

  expect nightbatch(job, script) == CommandResult { exit_code: 1, stdout }
}

const restoring = """
  file MASTER
  file RATES
  file SALES
  step backup
    read MASTER
    create BACKUP
  step interest
    consult RATES
    read MASTER
    replace MASTER
  step post
    read SALES
    append MASTER
  step restore
    only after crash
    read BACKUP
    replace MASTER
  """

test "an update in place that's undone by a restore is UNSAFE" {
  script = "step post crashes\nrestart from post"
  stdout = """
    Run 1
      backup    returned 0
          read     MASTER  kept
          create   BACKUP  kept
      interest  returned 0
          consult  RATES   kept
          read     MASTER  kept
          replace  MASTER  kept
      post      CRASHED
          read     SALES   kept
          append   MASTER  kept
      restore   returned 0
          read     BACKUP  kept
          replace  MASTER  kept     left by the crash of post in run 1
      Retained files
          BACKUP  holds MASTER
          MASTER  holds MASTER
          RATES   unchanged
          SALES   unchanged

    Run 2, restarted from post
      backup    skipped: before the restart point
      interest  skipped: before the restart point
      post      returned 0
          read     SALES   kept
          append   MASTER  kept     written by restore in run 1
      restore   skipped: it runs only after a crash
      Retained files
          BACKUP  holds MASTER
          MASTER  holds MASTER, SALES
          RATES   unchanged
          SALES   unchanged

    Missed
      the data from step interest never reached MASTER.

    Differences from a clean night
      MASTER has different contents.

    UNSAFE: an input was missed, or processed twice or by mistake.

    """

  expect nightbatch(restoring, script) == CommandResult { exit_code: 1, stdout }
}

test "--runbook repeats an update that a restore has undone" {
  stdout = """
    If backup crashes: SAFE
      restart from backup
    If interest crashes: SAFE
      restart from interest
    If post crashes: SAFE
      restart from interest

    """

  expect nightbatch(restoring, options: "--runbook") == CommandResult { stdout }
}
