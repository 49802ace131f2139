// What a report says of each run.
import server/scenarios { CommandResult }
import ../main { nightbatch }

with scenarios

test "a whole report" {
  job = "file IN\nfile OUT\nstep add\nread IN\nappend OUT"
  script = "step add crashes"
  stdout = """
    Run 1
      add  CRASHED
          read     IN   kept
          append   OUT  kept
      Retained files
          IN   unchanged
          OUT  holds IN once in part, OUT

    Run 2, restarted from add
      add  returned 0
          read     IN   kept
          append   OUT  kept     left by the crash of add in run 1
      Retained files
          IN   unchanged
          OUT  holds IN once in full and once in part, OUT

    Processed twice
      IN is in OUT once in full and once in part, and it should be there once.

    Differences from a clean night
      OUT has different contents.

    UNSAFE: an input was missed, or processed twice or by mistake.

    """

  expect nightbatch(job, script, "--from add") == CommandResult { exit_code: 1, stdout }
}

test "each restart compares its names with run 1, and credits only earlier runs" {
  job = "group G keep 9 has 1\nstep a\nread G(0)\ncreate G(+1)\nstep b\nconsult G(+1)"
  script = "restart from a\nrestart from a"
  lines = nightbatch(job, script).stdout.lines().filter(line => line.contains(" kept"))
  expect lines.map(line => line.trim()) == [
    "read     G(0) = G#1   kept",
    "create   G(+1) = G#2  kept",
    "consult  G(+1) = G#2  kept",
    "read     G(0) = G#2   kept     was G#1 in run 1; written by a in run 1",
    "create   G(+1) = G#3  kept     was G#2 in run 1",
    "consult  G(+1) = G#3  kept     was G#2 in run 1",
    "read     G(0) = G#3   kept     was G#1 in run 1; written by a in run 2",
    "create   G(+1) = G#4  kept     was G#2 in run 1",
    "consult  G(+1) = G#4  kept     was G#2 in run 1",
  ]
}

test "a restart that lacks a temporary file can't start, and that stops every later step" {
  job = """
    group SALES keep 3 has 38 41
    step sort
      consult SALES(previous)
      read SALES(current)
      create &sorted
    step post
      read &sorted then delete
      create TOTALS on crash keep
    step alert
      even after crash
    """

  script = """
    step post crashes
    restart from sort
      remove TOTALS
    """

  stdout = """
    Run 1
      sort   returned 0
          consult  SALES(-1) = SALES#38  kept
          read     SALES(0) = SALES#41   kept
          create   &sorted               kept
      post   CRASHED
          read     &sorted               kept
          create   TOTALS                kept
      alert  returned 0
      Deleted when the run ended: &sorted
      Retained files
          SALES#38  unchanged
          SALES#41  unchanged
          TOTALS    holds SALES#41 once in part

    Run 2, restarted from post
      Beforehand, TOTALS was removed.
      sort   skipped: before the restart point
      post   CAN'T START: &sorted doesn't exist
      alert  skipped: an earlier step couldn't start
      Retained files
          SALES#38  unchanged
          SALES#41  unchanged

    Missed
      SALES#41 never reached TOTALS, which doesn't exist.

    Differences from a clean night
      TOTALS should exist, and doesn't.
      Step post never finished.

    UNFINISHED: the last run failed, so the job needs another restart.

    """

  expect nightbatch(job, script, "--from post") == CommandResult { exit_code: 1, stdout }
}
