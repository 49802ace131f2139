// Reports that show the limits which README.md lists.
import server/scenarios { CommandResult }
import ../main { nightbatch }

with scenarios

test "an update that a clean night withholds and a restart runs is only DIFFERS" {
  job = """
    file MASTER
    step check
    step interest
      unless check.rc > 4
      read MASTER
      replace MASTER
    step close
    """

  script = """
    normally check returns 8
    step close crashes
    restart from interest
    """

  stdout = """
    Run 1
      check     returned 8
      interest  skipped: it runs unless check.rc > 4, but check returned 8
      close     CRASHED
      Retained files
          MASTER  unchanged

    Run 2, restarted from interest
      check     skipped: before the restart point
      interest  returned 0
          read     MASTER  kept
          replace  MASTER  kept
      close     returned 0
      Retained files
          MASTER  holds MASTER, the data from step interest

    Differences from a clean night
      MASTER has different contents.

    DIFFERS: the results have the right inputs, but the night differs in other ways.

    """

  expect nightbatch(job, script) == CommandResult { exit_code: 1, stdout }
}

test "an arrival that a later arrival destroys isn't reported" {
  job = """
    group TX keep 1
    step post
      create TOTALS
    """

  script = """
    step post crashes
    restart from post
      arrive TX#1
      arrive TX#2
    """

  stdout = """
    Run 1
      post  CRASHED
          create   TOTALS  deleted
      No files are retained.

    Run 2, restarted from post
      Beforehand, TX#1 arrived.
      Beforehand, TX#2 arrived.
      post  returned 0
          create   TOTALS  kept
      Deleted when the run ended: TX#1
      Retained files
          TOTALS  holds the data from step post
          TX#2    arrived before run 2

    SAFE: the files and deliveries are those of a clean night.

    """

  expect nightbatch(job, script) == CommandResult { stdout }
}

test "deleting an unread input that was there at the start can be only DIFFERS" {
  job = """
    group TX keep 5 has 1 2
    step clear
      delete TX(0)
    step work
    """

  script = """
    step work crashes
    restart from clear
    """

  stdout = """
    Run 1
      clear  returned 0
          delete   TX(0) = TX#2  deleted
      work   CRASHED
      Retained files
          TX#1  unchanged

    Run 2, restarted from clear
      clear  returned 0
          delete   TX(0) = TX#1  deleted  was TX#2 in run 1
      work   returned 0
      No files are retained.

    Differences from a clean night
      TX#1 should exist, and doesn't.

    DIFFERS: the results have the right inputs, but the night differs in other ways.

    """

  expect nightbatch(job, script) == CommandResult { exit_code: 1, stdout }
}

test "a step's `even after crash` wins over its call's `only after crash`" {
  job = """
    file MASTER
    file BACKUP
    procedure copy from to=MASTER
      step restore
        even after crash
        read $from
        replace $\{to}
      step tell
        send OPS
    end
    procedure recover
      call copy from=BACKUP
    end
    step post
    call recover
      only after crash
    """

  stdout = """
    Run 1
      post                  returned 0
      recover.copy.restore  returned 0
          read     BACKUP  kept
          replace  MASTER  kept
      recover.copy.tell     skipped: it runs only after a crash
      Retained files
          BACKUP  unchanged
          MASTER  holds BACKUP

    SAFE: the files and deliveries are those of a clean night.

    """

  expect nightbatch(job) == CommandResult { stdout }
}

test "a job in which no step runs passes --survey and --runbook" {
  job = "file SALES\nstep post\n  when maxrc <= 4\n  read SALES\n  create TOTALS\n"
  (options, stdout) = each(("--survey", "Restart from\n  post  SAFE\n"), ("--runbook", ""))
  expect nightbatch(job, options: options) == CommandResult { stdout }
}

test "with no crash in the script, --survey calls a last alert step a safe restart point" {
  job = "file A\nstep pay\nread A\nsend BANK\nstep alert\nonly after crash\nsend PAGER"
  stdout = """
    Restart from
      pay    UNSAFE      Processed twice: A.
      alert  SAFE

    """

  expect nightbatch(job, options: "--survey") == CommandResult { stdout }
}
