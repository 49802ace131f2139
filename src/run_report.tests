import ./trials

fn last_run(job_text: Str, script_text: Str) -> Text {
  trial = trials.of(job_text, script_text)
  describe(trial.job, trial.played.last(), trial.played.first.run.meanings.generations)
}

test "a restart shows the names that moved, and the partial file that it reads" {
  job = """
    group IN keep 9 has 1
    group BOOK keep 2 has 7
    step check
    step post
      read IN(0) then delete
      read BOOK(0)
      create BOOK(+1) on crash keep
      delete OLD
      send BANK
    step mail
      when check.rc = 0 or maxrc > 4
    """

  expect last_run(job, "step post crashes\nrestart from post\nstep mail crashes") == """
    Run 2, restarted from post
      check  skipped: before the restart point
      post   returned 0
          read     IN(0) = IN#1       deleted
          read     BOOK(0) = BOOK#8   kept     was BOOK#7 in run 1; left by the crash of post in run 1
          create   BOOK(+1) = BOOK#9  kept     was BOOK#8 in run 1
          delete   OLD                not there
          send     BANK
      mail   skipped: it runs when check.rc = 0 or maxrc > 4, but check has no return code and maxrc is 0 (so its scripted outcome wasn't used)
      Deleted when the run ended: BOOK#7
      Retained files
          BOOK#8  holds BOOK#7 once in part, IN#1 once in part
          BOOK#9  holds BOOK#7 once in part, IN#1 once in full and once in part
      Delivered so far
          what was sent to BANK: BOOK#7 twice in part, IN#1 once in full and twice in part

    """
}

test "a step that can't start says why" {
  job = "step a\ncreate &t\nstep b\nread &t\nstep c"
  expect last_run(job, "restart from b") == """
    Run 2, restarted from b
      a  skipped: before the restart point
      b  CAN'T START: &t doesn't exist
      c  skipped: an earlier step couldn't start
      No files are retained.
      Delivered so far
          what step b processed: the data from step a

    """
}

test "changes before a restart are listed" {
  report = last_run("file A\nfile B\nstep a\nread A", "restart from a\narrive A\nremove B")
  expect report.contains("  Beforehand, A arrived.\n  Beforehand, B was removed.\n")
  expect report.contains("kept     arrived before run 2\n")
}

test "a skipped step says why, and names the first condition that it fails" {
  job = """
    step first
      when maxrc = 0
    step check
    step post
      when check.rc = 4
      unless check.rc > 0
      when maxrc = 0
    step rescue
      only after crash
    step sort
    step mail
    """

  expect last_run(job, "step check returns 4\nstep sort crashes") == """
    Run 1
      first   skipped: it runs when maxrc = 0, but no step has a return code
      check   returned 4
      post    skipped: it runs unless check.rc > 0, but check returned 4
      rescue  skipped: it runs only after a crash
      sort    CRASHED
      mail    skipped: an earlier step crashed
      No files are retained.

    """
}

test "a restart can be stopped by a file that is there, or a generation that isn't" {
  job = "group G keep 2 has 1\nstep a\nconsult G(0)\ncreate OUT"
  expect last_run(job, "restart from a").contains("  a  CAN'T START: OUT already exists\n")
  expect last_run(job, "restart from a\nremove G#1")
    .contains("  a  CAN'T START: there is no generation for G(0)\n")
}

test "a restart shows a name that had no meaning before, and who wrote its file" {
  job = "group G keep 2\nstep a\ncreate G(+1)\nstep b\ndelete G(0)"
  expect last_run(job, "restart from b")
    .contains("G(0) = G#1  deleted  meant nothing in run 1; written by a in run 1\n")
}

test "an override whose first name means no generation stops the step that needs it" {
  report = last_run("group G keep 2 has 1\nstep a\nread G(0)", "restart from a\nuse G(-1) for G(0)")
  expect report.contains("  a  CAN'T START: there is no generation for G(0)\n")
}

test "an override's first name is worked out after the changes, wherever its line stands" {
  script_text = "restart from a\nuse G(-1) for G(0)\narrive G#3\narrive G#4\nremove G#4"
  expect last_run("group G keep 9 has 1 2\nstep a\nconsult G(0)", script_text)
    .contains("G(0) = G#2  kept     overridden\n")
  expect last_run(
    "group G keep 9 has 1 2\nstep a\nconsult G(0)",
    "restart from a\nuse G#1 for G(0)",
  ).contains("G(0) = G#1  kept     overridden; was G#2 in run 1\n")
}
