// Reports of nights with alerts, and of deliveries that aren't excused as alerts.
import server/scenarios { CommandResult }
import ../main { nightbatch }

with scenarios

const paging = """
  file SALES
  step post
    read SALES
    create TOTALS
  step alert
    only after crash
    send PAGER
  """

test "a restart after an alert is safe, apart from alerts" {
  script = "step post crashes\nrestart from post"
  stdout = """
    Run 1
      post   CRASHED
          read     SALES   kept
          create   TOTALS  deleted
      alert  returned 0
          send     PAGER
      Retained files
          SALES  unchanged
      Delivered so far
          what was sent to PAGER: the data from step alert

    Run 2, restarted from post
      post   returned 0
          read     SALES   kept
          create   TOTALS  kept
      alert  skipped: it runs only after a crash
      Retained files
          SALES   unchanged
          TOTALS  holds SALES
      Delivered so far
          what was sent to PAGER: the data from step alert

    SAFE: apart from alerts, the files and deliveries are those of a clean night.

    """

  expect nightbatch(paging, script) == CommandResult { stdout }
}

test "an unfinished night doesn't list its alert" {
  script = "step post crashes"
  stdout = """
    Run 1
      post   CRASHED
          read     SALES   kept
          create   TOTALS  deleted
      alert  returned 0
          send     PAGER
      Retained files
          SALES  unchanged
      Delivered so far
          what was sent to PAGER: the data from step alert

    Missed
      SALES never reached TOTALS, which doesn't exist.

    Differences from a clean night
      TOTALS should exist, and doesn't.
      Step post never finished.

    UNFINISHED: the last run failed, so the job needs another restart.

    """

  expect nightbatch(paging, script) == CommandResult { exit_code: 1, stdout }
}

test "a safe night on which no alert was sent doesn't mention alerts" {
  script = "step post returns 4"
  stdout = """
    Run 1
      post   returned 4
          read     SALES   kept
          create   TOTALS  kept
      alert  skipped: it runs only after a crash
      Retained files
          SALES   unchanged
          TOTALS  holds SALES

    SAFE: the files and deliveries are those of a clean night.

    """

  expect nightbatch(paging, script) == CommandResult { stdout }
}

test "an alert can be repeated, crash, and share a clean night's destination" {
  job = """
    file SALES
    step post
      read SALES
      create TOTALS
    step done
      send OPS
    step alert
      only after crash
      consult SALES
      send OPS
    """

  script =
    "step post crashes\nrestart from post\nstep post crashes\nstep alert crashes\nrestart from post"
  stdout = """
    Run 1
      post   CRASHED
          read     SALES   kept
          create   TOTALS  deleted
      done   skipped: an earlier step crashed
      alert  returned 0
          consult  SALES   kept
          send     OPS
      Retained files
          SALES  unchanged
      Delivered so far
          what was sent to OPS: the data from step alert

    Run 2, restarted from post
      post   CRASHED
          read     SALES   kept
          create   TOTALS  deleted
      done   skipped: an earlier step crashed
      alert  CRASHED
          consult  SALES   kept
          send     OPS
      Retained files
          SALES  unchanged
      Delivered so far
          what was sent to OPS: the data from step alert once in full and once in part

    Run 3, restarted from post
      post   returned 0
          read     SALES   kept
          create   TOTALS  kept
      done   returned 0
          send     OPS
      alert  skipped: it runs only after a crash
      Retained files
          SALES   unchanged
          TOTALS  holds SALES
      Delivered so far
          what was sent to OPS: the data from step alert once in full and once in part, the data from step done

    SAFE: apart from alerts, the files and deliveries are those of a clean night.

    """

  expect nightbatch(job, script) == CommandResult { stdout }
}

test "what an ordinary step sends to an alert's destination is still a difference" {
  job = """
    file SALES
    step post
      read SALES
      create TOTALS
    step warn
      when post.rc > 0
      send PAGER
    step alert
      only after crash
      send PAGER
    """

  script = "step post crashes\nrestart from post\nstep post returns 4"
  stdout = """
    Run 1
      post   CRASHED
          read     SALES   kept
          create   TOTALS  deleted
      warn   skipped: an earlier step crashed
      alert  returned 0
          send     PAGER
      Retained files
          SALES  unchanged
      Delivered so far
          what was sent to PAGER: the data from step alert

    Run 2, restarted from post
      post   returned 4
          read     SALES   kept
          create   TOTALS  kept
      warn   returned 0
          send     PAGER
      alert  skipped: it runs only after a crash
      Retained files
          SALES   unchanged
          TOTALS  holds SALES
      Delivered so far
          what was sent to PAGER: the data from step alert, the data from step warn

    Differences from a clean night
      A clean night has none of what was sent to PAGER.

    DIFFERS: the results have the right inputs, but the night differs in other ways.

    """

  expect nightbatch(job, script) == CommandResult { exit_code: 1, stdout }
}

test "what an `even after crash` step sends there twice is still a fault" {
  job = """
    file SALES
    step post
      read SALES
      create TOTALS
    step status
      even after crash
      send OPS
    step alert
      only after crash
      send OPS
    """

  script = "step post crashes\nrestart from post"
  stdout = """
    Run 1
      post    CRASHED
          read     SALES   kept
          create   TOTALS  deleted
      status  returned 0
          send     OPS
      alert   returned 0
          send     OPS
      Retained files
          SALES  unchanged
      Delivered so far
          what was sent to OPS: the data from step alert, the data from step status

    Run 2, restarted from post
      post    returned 0
          read     SALES   kept
          create   TOTALS  kept
      status  returned 0
          send     OPS
      alert   skipped: it runs only after a crash
      Retained files
          SALES   unchanged
          TOTALS  holds SALES
      Delivered so far
          what was sent to OPS: the data from step alert, the data from step status twice

    Processed twice
      the data from step status is in what was sent to OPS twice, and it should be there once.

    UNSAFE: an input was missed, or processed twice or by mistake.

    """

  expect nightbatch(job, script) == CommandResult { exit_code: 1, stdout }
}

test "a withheld payment is no alert, even if it came from a step that reads nothing" {
  job = """
    step unload
      create PAYMENTS
    step check
    step pay
      when check.rc <= 4
      read PAYMENTS
      send BANK
    step rescue
      only after crash
      read PAYMENTS
      send BANK
    """

  script = "normally check returns 8\nstep check crashes\nrestart from check\nstep check crashes\nrestart from check"
  stdout = """
    Run 1
      unload  returned 0
          create   PAYMENTS  kept
      check   CRASHED
      pay     skipped: an earlier step crashed
      rescue  returned 0
          read     PAYMENTS  kept
          send     BANK
      Retained files
          PAYMENTS  holds the data from step unload
      Delivered so far
          what was sent to BANK: the data from step unload

    Run 2, restarted from check
      unload  skipped: before the restart point
      check   CRASHED
      pay     skipped: an earlier step crashed
      rescue  returned 0
          read     PAYMENTS  kept     written by unload in run 1
          send     BANK
      Retained files
          PAYMENTS  holds the data from step unload
      Delivered so far
          what was sent to BANK: the data from step unload twice

    Run 3, restarted from check
      unload  skipped: before the restart point
      check   returned 8
      pay     skipped: it runs when check.rc <= 4, but check returned 8
      rescue  skipped: it runs only after a crash
      Retained files
          PAYMENTS  holds the data from step unload
      Delivered so far
          what was sent to BANK: the data from step unload twice

    Processed by mistake
      the data from step unload is in what was sent to BANK twice, and it shouldn't be there.

    Differences from a clean night
      A clean night has none of what was sent to BANK.

    UNSAFE: an input was missed, or processed twice or by mistake.

    """

  expect nightbatch(job, script) == CommandResult { exit_code: 1, stdout }
}

test "--survey excuses alerts" {
  job = """
    file SALES
    file LEDGER
    step post
      read SALES
      append LEDGER
    step extract
      read LEDGER
      create PAYMENTS
    step alert
      only after crash
      send PAGER
    """

  script = "step extract crashes"
  stdout = """
    Restart from
      post     UNSAFE      Processed twice: SALES.
      extract  SAFE
      alert    UNSAFE      Missed: LEDGER, SALES.

    """

  expect nightbatch(job, script, "--survey") == CommandResult { stdout }
}

test "--runbook excuses the alerts of a call that runs only after a crash" {
  job = """
    file SALES
    group LEDGER keep 3 has 7
    procedure notify who
      step compose
        create &note
      step page
        read &note
        send $who
    end
    step post
      read SALES
      read LEDGER(0)
      create LEDGER(+1)
    step extract
      read LEDGER(+1)
      create PAYMENTS
    call notify who=PAGER
      only after crash
    """

  stdout = """
    If post crashes: SAFE
      restart from post
    If extract crashes: SAFE
      restart from extract
      use LEDGER#8 for LEDGER(+1)

    """

  expect nightbatch(job, options: "--runbook") == CommandResult { stdout }
}
