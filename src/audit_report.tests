import ./trials { findings }

test "a result that was never made" {
  expect findings("file IN\nstep a\nread IN\ncreate OUT\nstep b", "step a crashes\nrestart from b")
    == """
      Missed
        IN never reached OUT, which doesn't exist.

      Differences from a clean night
        OUT should exist, and doesn't.
        Step a never finished.

      UNSAFE: an input was missed, or processed twice or by mistake.

      """
}

test "a delivery that was only made because of the crash" {
  job = "step a\nstep b\neven after crash\nunless a.rc = 0\nsend PAGER"
  expect findings(job, "step a crashes\nrestart from a") == """
    Differences from a clean night
      A clean night has none of what was sent to PAGER.

    DIFFERS: the results have the right inputs, but the night differs in other ways.

    """
}

test "an input that took another's place" {
  expect findings("file IN\nstep a\nread IN\nreplace OUT", "restart from a\narrive IN") == """
    Missed
      IN never reached OUT.

    Processed by mistake
      IN (arrived before run 2) is in OUT once, and it shouldn't be there.

    Differences from a clean night
      OUT has different contents.

    UNSAFE: an input was missed, or processed twice or by mistake.

    """
}

test "a payment that a clean night withholds is sent twice" {
  job = """
    file CLAIMS
    step check
      consult CLAIMS
    step pay
      unless check.rc > 4
      read CLAIMS
      send BANK
    step close
    """

  again = "step close crashes\nrestart from pay\n"
  expect findings(job, "normally check returns 8\n" + again + again) == """
    Processed by mistake
      CLAIMS is in what was sent to BANK twice, and it shouldn't be there.

    Differences from a clean night
      A clean night has none of what was sent to BANK.

    UNSAFE: an input was missed, or processed twice or by mistake.

    """
}

test "sales that a clean night withholds are posted" {
  job = """
    file SALES
    file MASTER
    group LEDGER keep 3 has 7
    step check
      consult SALES
    step post
      unless check.rc > 4
      read SALES
      read LEDGER(0)
      create LEDGER(+1)
    step total
      unless check.rc > 4
      read SALES
      append MASTER
    step close
    """

  expect findings(job, "normally check returns 8\nstep close crashes\nrestart from post") == """
    Processed by mistake
      SALES is in LEDGER(0) = LEDGER#8 once, and it shouldn't be there.
      SALES is in MASTER once, and it shouldn't be there.

    Differences from a clean night
      LEDGER#8 is left over.
      MASTER has different contents.

    UNSAFE: an input was missed, or processed twice or by mistake.

    """
}

test "sales are appended again, to a log that has just arrived" {
  job = "file SALES\ngroup LOG keep 3 has 1\nstep post\nread SALES\nappend LOG(0)\nstep close"
  expect findings(job, "step close crashes\nrestart from post\narrive LOG#2") == """
    Processed by mistake
      SALES is in LOG(0) = LOG#2 once, and it shouldn't be there.

    Differences from a clean night
      LOG#2 has different contents.

    UNSAFE: an input was missed, or processed twice or by mistake.

    """
}

test "the results' faults come first, then other files by name, then destinations as first used" {
  job = """
    file Z
    file IN
    group M keep 2 has 1
    step work
      read IN
      send BANK
    step rescue
      only after crash
      read IN
      send TAX
      send POST
      append Z
      append M(0)
      append IN
    step scan
      only after crash
      read M(0)
    """

  expect findings(job, "step work crashes\nstep rescue crashes\nrestart from scan") == """
    Missed
      IN is in what was sent to BANK once in part, and it should be there once.

    Processed twice
      IN is in IN once in full and once in part, and it should be there once.

    Processed by mistake
      IN is in M(0) = M#1 once in part, and it shouldn't be there.
      IN is in Z once in part, and it shouldn't be there.
      IN is in what was sent to TAX once in part, and it shouldn't be there.
      IN is in what was sent to POST once in part, and it shouldn't be there.
      IN is in what step scan processed once in part, and it shouldn't be there.
      M#1 is in what step scan processed once, and it shouldn't be there.

    Differences from a clean night
      IN has different contents.
      M#1 has different contents.
      Z has different contents.
      A clean night has none of what was sent to TAX.
      A clean night has none of what was sent to POST.
      A clean night has none of what step scan processed.
      Step work never finished.

    UNSAFE: an input was missed, or processed twice or by mistake.

    """

  expect findings(job, "step work crashes\nrestart from work").contains("""
    Processed twice
      IN is in what was sent to BANK twice in full and once in part, and it should be there once.
      IN is in IN twice, and it should be there once.

    """)
}

test "a dump that only consults is just a difference, and its alert is none" {
  job = """
    file SALES
    group DUMP keep 3 has 1
    step post
      read SALES
      create TOTALS
    step alert
      only after crash
      consult SALES
      create DUMP(+1)
      send PAGER
    """

  expect findings(job, "step post crashes\nrestart from post") == """
    Differences from a clean night
      DUMP#2 is left over.

    DIFFERS: the results have the right inputs, but the night differs in other ways.

    """
}

test "a left-over generation is just a difference, though it holds an input" {
  job = """
    group TX keep 5 has 1
    group OUT keep 5 has 1
    step post
      read TX(0)
      create OUT(+1)
    step close
    """

  expect findings(job, "step close crashes\nrestart from post") == """
    Differences from a clean night
      OUT#3 is left over.

    DIFFERS: the results have the right inputs, but the night differs in other ways.

    """
}

const clearing = """
  group TX keep 5 has 1 2
  file MASTER
  step post
    read TX(all)
    append MASTER
  step clear
    delete TX(all)
  """

test "an arrival is deleted unread" {
  expect findings(clearing, "step clear crashes\nrestart from clear\narrive TX#3") == """
    Missed
      TX#3 (arrived before run 2) was lost.

    Differences from a clean night
      TX#3 should exist, and doesn't.

    UNSAFE: an input was missed, or processed twice or by mistake.

    """
}

test "an arrival is removed, and a step that only reads takes in what a clean night withholds" {
  job = """
    file CLAIMS
    file RATES
    step check
      consult RATES
    step load
      unless check.rc > 4
      read CLAIMS
    step close
    """

  crash = "normally check returns 8\nstep close crashes\n"
  expect findings(job, crash + "restart from load\narrive RATES\nremove RATES") == """
    Missed
      RATES (arrived before run 2) was lost.

    Processed by mistake
      CLAIMS is in what step load processed once, and it shouldn't be there.

    Differences from a clean night
      RATES should exist, and doesn't.
      A clean night has none of what step load processed.

    UNSAFE: an input was missed, or processed twice or by mistake.

    """
}

test "lost arrivals follow the results' missed inputs, by name and not by when they came" {
  runs = """
    step post crashes
    restart from clear
      arrive TX#10
    restart from clear
      arrive TX#9
      arrive A
      remove A
    """

  expect findings("file A\n" + clearing, runs).starts_with("""
    Missed
      TX#1 is in MASTER once in part, and it should be there once.
      TX#2 is in MASTER once in part, and it should be there once.
      A (arrived before run 3) was lost.
      TX#9 (arrived before run 3) was lost.
      TX#10 (arrived before run 2) was lost.

    Differences
    """)
}
