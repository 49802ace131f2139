// Reports of what each step sent to a shared destination, and of what it consulted.
import server/scenarios { CommandResult }
import ../main { nightbatch }

with scenarios

test "a double payment and a missed one don't cancel out" {
  job = """
    file MASTER
    step check
    step suppliers
      read MASTER
      send BANK
    step wait
    step staff
      when check.rc = 0
      read MASTER
      send BANK
    """

  script = "step wait crashes\nrestart from suppliers"
  stdout = """
    Run 1
      check      returned 0
      suppliers  returned 0
          read     MASTER  kept
          send     BANK
      wait       CRASHED
      staff      skipped: an earlier step crashed
      Retained files
          MASTER  unchanged
      Delivered so far
          what was sent to BANK: MASTER

    Run 2, restarted from suppliers
      check      skipped: before the restart point
      suppliers  returned 0
          read     MASTER  kept
          send     BANK
      wait       returned 0
      staff      skipped: it runs when check.rc = 0, but check has no return code
      Retained files
          MASTER  unchanged
      Delivered so far
          what was sent to BANK: MASTER twice

    Missed
      MASTER never reached what step staff sent to BANK.

    Processed twice
      MASTER is in what step suppliers sent to BANK twice, and it should be there once.

    Differences from a clean night
      Step staff never finished.

    UNSAFE: an input was missed, or processed twice or by mistake.

    """

  expect nightbatch(job, script) == CommandResult { exit_code: 1, stdout }
}

test "a restart that consults tomorrow's rates is UNSAFE" {
  job = """
    group RATES keep 3 has 7
    file SALES
    step post
      consult RATES(0)
      read SALES
      create TOTALS
    """

  script = "step post crashes\nrestart from post\narrive RATES#8"
  stdout = """
    Run 1
      post  CRASHED
          consult  RATES(0) = RATES#7  kept
          read     SALES               kept
          create   TOTALS              deleted
      Retained files
          RATES#7  unchanged
          SALES    unchanged

    Run 2, restarted from post
      Beforehand, RATES#8 arrived.
      post  returned 0
          consult  RATES(0) = RATES#8  kept     was RATES#7 in run 1; arrived before run 2
          read     SALES               kept
          create   TOTALS              kept
      Retained files
          RATES#7  unchanged
          RATES#8  arrived before run 2
          SALES    unchanged
          TOTALS   holds SALES

    Missed
      RATES#7 never reached what step post consulted.

    Processed by mistake
      RATES#8 (arrived before run 2) is in what step post consulted once, and it shouldn't be there.

    UNSAFE: an input was missed, or processed twice or by mistake.

    """

  expect nightbatch(job, script) == CommandResult { exit_code: 1, stdout }
}

test "a mere check can consult anything, and an override gives a step tonight's rates" {
  job = """
    group RATES keep 3 has 7
    group MASTER keep 3 has 4
    step check
      consult RATES(all)
    step interest
      consult RATES(0)
      read MASTER(0)
      create MASTER(+1)
    step alert
      only after crash
      consult RATES(0)
      send PAGER
    """

  script = "step interest crashes\nrestart from check\narrive RATES#8\nuse RATES#7 for RATES(0)"
  stdout = """
    Run 1
      check     returned 0
          consult  RATES(all) = RATES#7   kept
      interest  CRASHED
          consult  RATES(0) = RATES#7     kept
          read     MASTER(0) = MASTER#4   kept
          create   MASTER(+1) = MASTER#5  deleted
      alert     returned 0
          consult  RATES(0) = RATES#7     kept
          send     PAGER
      Retained files
          MASTER#4  unchanged
          RATES#7   unchanged
      Delivered so far
          what was sent to PAGER: the data from step alert

    Run 2, restarted from check
      Beforehand, RATES#8 arrived.
      RATES#7 is used for RATES(0).
      check     returned 0
          consult  RATES(all) = RATES#7   kept
          consult  RATES(all) = RATES#8   kept     arrived before run 2
      interest  returned 0
          consult  RATES(0) = RATES#7     kept     overridden
          read     MASTER(0) = MASTER#4   kept
          create   MASTER(+1) = MASTER#5  kept
      alert     skipped: it runs only after a crash
      Retained files
          MASTER#4  unchanged
          MASTER#5  holds MASTER#4, the data from step interest
          RATES#7   unchanged
          RATES#8   arrived before run 2
      Delivered so far
          what was sent to PAGER: the data from step alert

    SAFE: apart from alerts, the files and deliveries are those of a clean night.

    """

  expect nightbatch(job, script) == CommandResult { stdout }
}

test "the faults of senders and consults precede a lost arrival and a stray delivery" {
  job = """
    file MASTER
    file RATES
    file CLAIMS
    file NOTICE
    step check
    step suppliers
      consult RATES
      read MASTER
      send BANK
    step wait
    step staff
      when check.rc = 0
      read MASTER
      send BANK
    step refund
      unless check.rc = 0
      read CLAIMS
      send POST
    step clear
      delete NOTICE
    """

  script = """
    step wait crashes
    restart from suppliers
      arrive RATES
      arrive NOTICE
    """

  stdout = """
    Run 1
      check      returned 0
      suppliers  returned 0
          consult  RATES   kept
          read     MASTER  kept
          send     BANK
      wait       CRASHED
      staff      skipped: an earlier step crashed
      refund     skipped: an earlier step crashed
      clear      skipped: an earlier step crashed
      Retained files
          CLAIMS  unchanged
          MASTER  unchanged
          NOTICE  unchanged
          RATES   unchanged
      Delivered so far
          what was sent to BANK: MASTER

    Run 2, restarted from suppliers
      Beforehand, RATES arrived.
      Beforehand, NOTICE arrived.
      check      skipped: before the restart point
      suppliers  returned 0
          consult  RATES   kept     arrived before run 2
          read     MASTER  kept
          send     BANK
      wait       returned 0
      staff      skipped: it runs when check.rc = 0, but check has no return code
      refund     returned 0
          read     CLAIMS  kept
          send     POST
      clear      returned 0
          delete   NOTICE  deleted  arrived before run 2
      Retained files
          CLAIMS  unchanged
          MASTER  unchanged
          RATES   arrived before run 2
      Delivered so far
          what was sent to BANK: MASTER twice
          what was sent to POST: CLAIMS

    Missed
      MASTER never reached what step staff sent to BANK.
      RATES never reached what step suppliers consulted.
      NOTICE (arrived before run 2) was lost.

    Processed twice
      MASTER is in what step suppliers sent to BANK twice, and it should be there once.

    Processed by mistake
      RATES (arrived before run 2) is in what step suppliers consulted once, and it shouldn't be there.
      CLAIMS is in what was sent to POST once, and it shouldn't be there.

    Differences from a clean night
      NOTICE should exist, and doesn't.
      A clean night has none of what was sent to POST.
      Step staff never finished.

    UNSAFE: an input was missed, or processed twice or by mistake.

    """

  expect nightbatch(job, script) == CommandResult { exit_code: 1, stdout }
}
