// Reports of restarts that override a name.
import server/scenarios { CommandResult }
import ../main { night_job, nightbatch, refusal }

with scenarios

pub const comparing = """
  group SALES keep 3 has 41
  group LEDGER keep 3 has 6 7
  step post
    read SALES(current)
    read LEDGER(current)
    create LEDGER(next)
  step compare
    consult LEDGER(current)
    read LEDGER(next)
    create CHANGES
  """

test "overrides are listed and marked, and don't chain" {
  script = """
    step compare crashes
    restart from compare
      use LEDGER(current) for LEDGER(next)
      use LEDGER(previous) for LEDGER(0)
    """

  stdout = """
    Run 1
      post     returned 0
          read     SALES(0) = SALES#41    kept
          read     LEDGER(0) = LEDGER#7   kept
          create   LEDGER(+1) = LEDGER#8  kept
      compare  CRASHED
          consult  LEDGER(0) = LEDGER#7   kept
          read     LEDGER(+1) = LEDGER#8  kept
          create   CHANGES                deleted
      Retained files
          LEDGER#6  unchanged
          LEDGER#7  unchanged
          LEDGER#8  holds LEDGER#7, SALES#41
          SALES#41  unchanged

    Run 2, restarted from compare
      LEDGER(0) is used for LEDGER(+1).
      LEDGER(-1) is used for LEDGER(0).
      post     skipped: before the restart point
      compare  returned 0
          consult  LEDGER(0) = LEDGER#7   kept     overridden
          read     LEDGER(+1) = LEDGER#8  kept     overridden; written by post in run 1
          create   CHANGES                kept
      Retained files
          CHANGES   holds LEDGER#7, SALES#41
          LEDGER#6  unchanged
          LEDGER#7  unchanged
          LEDGER#8  holds LEDGER#7, SALES#41
          SALES#41  unchanged

    SAFE: the files and deliveries are those of a clean night.

    """

  expect nightbatch(comparing, script) == CommandResult { stdout }
}

test "an override doesn't reach the next restart" {
  script = """
    step post crashes
    restart from post
      use SALES#41 for SALES(0)
      arrive SALES#42
      step post crashes
    restart from post
    """

  stdout = """
    Run 1
      post     CRASHED
          read     SALES(0) = SALES#41    kept
          read     LEDGER(0) = LEDGER#7   kept
          create   LEDGER(+1) = LEDGER#8  deleted
      compare  skipped: an earlier step crashed
      Retained files
          LEDGER#6  unchanged
          LEDGER#7  unchanged
          SALES#41  unchanged

    Run 2, restarted from post
      Beforehand, SALES#42 arrived.
      SALES#41 is used for SALES(0).
      post     CRASHED
          read     SALES(0) = SALES#41    kept     overridden
          read     LEDGER(0) = LEDGER#7   kept
          create   LEDGER(+1) = LEDGER#8  deleted
      compare  skipped: an earlier step crashed
      Retained files
          LEDGER#6  unchanged
          LEDGER#7  unchanged
          SALES#41  unchanged
          SALES#42  arrived before run 2

    Run 3, restarted from post
      post     returned 0
          read     SALES(0) = SALES#42    kept     was SALES#41 in run 1; arrived before run 2
          read     LEDGER(0) = LEDGER#7   kept
          create   LEDGER(+1) = LEDGER#8  kept
      compare  returned 0
          consult  LEDGER(0) = LEDGER#7   kept
          read     LEDGER(+1) = LEDGER#8  kept
          create   CHANGES                kept
      Retained files
          CHANGES   holds LEDGER#7, SALES#42 (arrived before run 2)
          LEDGER#6  unchanged
          LEDGER#7  unchanged
          LEDGER#8  holds LEDGER#7, SALES#42 (arrived before run 2)
          SALES#41  unchanged
          SALES#42  arrived before run 2

    Missed
      SALES#41 never reached CHANGES.
      SALES#41 never reached LEDGER(0) = LEDGER#8.

    Processed by mistake
      SALES#42 (arrived before run 2) is in CHANGES once, and it shouldn't be there.
      SALES#42 (arrived before run 2) is in LEDGER(0) = LEDGER#8 once, and it shouldn't be there.

    Differences from a clean night
      CHANGES has different contents.
      LEDGER#8 has different contents.

    UNSAFE: an input was missed, or processed twice or by mistake.

    """

  expect nightbatch(comparing, script) == CommandResult { exit_code: 1, stdout }
}

test "--survey keeps the overrides" {
  script = """
    step extract crashes
    restart from east.check
      use LEDGER#8 for LEDGER(+1)
    """

  stdout = """
    Restart from
      east.check  UNFINISHED  Step post can't start: LEDGER(+1) = LEDGER#8 already exists.
      east.sort   UNFINISHED  Step post can't start: LEDGER(+1) = LEDGER#8 already exists.
      west.check  UNFINISHED  Step post can't start: LEDGER(+1) = LEDGER#8 already exists.
      west.sort   UNFINISHED  Step post can't start: &sales doesn't exist.
      post        UNFINISHED  Step post can't start: &sales doesn't exist.
      extract     SAFE
      pay         UNFINISHED  Step pay can't start: PAYMENTS doesn't exist.

    """

  expect nightbatch(night_job, script, "--survey") == CommandResult { stdout }
}

test "an override from another group is a mistake" {
  script = "step compare crashes\nrestart from compare\n  use SALES(0) for LEDGER(+1)"
  expect nightbatch(comparing, script)
    == refusal("script:3: expected one generation of LEDGER, but found `SALES(0)`")
}
