import ./model
import ./nights
import ./script { Script }
import ./trials

const posting = """
  group IN keep 9 has 1
  group BOOK keep 9 has 7
  step sort
    read IN(0)
    create &sorted
  step post
    read &sorted
    read BOOK(0)
    create BOOK(+1)
  step close
  """

// Returns the verdict, and then each fault and difference.
fn judge(job_text: Str, script_text: Str) -> List<Text> {
  audit = trials.of(job_text, script_text).audit()
  verdict: List<Text> = [audit.verdict().name]
  verdict + audit.faults.map(trials.fault_line) + audit.differences.map(each => "{each}")
}

test "reading an input again is harmless if the first attempt left nothing" {
  expect judge(posting, "") == ["safe"]
  expect judge(posting, "step post crashes\nrestart from sort") == ["safe"]
  expect judge(posting, "step close crashes\nrestart from close") == ["safe"]
}

test "restarting above a finished update applies the input twice, unless its output is removed" {
  again = "step close crashes\nrestart from sort"
  expect judge(posting, again) == ["unsafe", "twice IN#1 in BOOK(0)", "left_over(BOOK#9)"]
  expect judge(posting, again + "\nremove BOOK#8") == ["safe"]
}

test "restarting below an unfinished update misses the input" {
  expect judge(posting, "step post crashes\nrestart from close")
    == ["unsafe", "missed IN#1 in BOOK(0)", "lost(BOOK#8)", `never_finished("post")`]
}

test "tomorrow's input takes the place of tonight's" {
  expect judge(posting, "step post crashes\nrestart from sort\narrive IN#2") == [
    "unsafe",
    "missed IN#1 in BOOK(0)",
    "unexpected IN#2 (arrived before run 2) in BOOK(0)",
    "changed(BOOK#8)",
  ]

  expect judge(posting, "step close crashes\nrestart from close\narrive IN#2") == ["safe"]
}

test "a last run that fails is unfinished, even if every result is right" {
  expect judge(posting, "step close crashes")[0] == "unfinished"
  expect judge(posting, "step post crashes\nrestart from post")[0] == "unfinished"
  expect judge("step a", "restart from a\nstep a crashes") == ["unfinished"]
}

test "what a crashed step sent goes out again, and two halves don't make a whole" {
  paying = "file PAY\nstep pay\nread PAY\nsend BANK"
  expect judge(paying, "step pay crashes\nrestart from pay")
    == ["unsafe", "twice PAY in what was sent to BANK"]
  expect judge(paying, "step pay crashes\nrestart from pay\nstep pay crashes")[1..3]
    == ["missed PAY in what was sent to BANK", "twice PAY in what was sent to BANK"]
}

test "a spare generation is a difference, though the current one is right" {
  job = "file IN\ngroup OUT keep 9\nstep print\nread IN\ncreate OUT(+1) on crash keep"
  expect judge(job, "step print crashes\nrestart from print")
    == ["differs", "changed(OUT#1)", "left_over(OUT#2)"]
}

test "deleting an input that nobody processed is never safe" {
  job = "group IN keep 9 has 1\nstep use\nread IN(0)\nstep tidy\ndelete IN(0)"
  expect judge(job, "step tidy crashes\nrestart from tidy\narrive IN#2")
    == ["unsafe", "missed IN#2 (arrived before run 2) anywhere", "left_over(IN#1)", "lost(IN#2)"]
}

test "a delivery that a clean night doesn't make is a difference" {
  job = "step work\nstep page\neven after crash\nunless work.rc = 0\nsend PAGER"
  expect judge(job, "step work crashes\nrestart from work")
    == ["differs", "unplanned(what was sent to PAGER)"]
}

const updating = "file SALES\nfile MASTER\nstep post\nread SALES\nappend MASTER\nstep close"

test "a result that an arrival overwrites has lost its inputs" {
  expect judge(updating, "step close crashes\nrestart from close\narrive MASTER") == [
    "unsafe",
    "missed MASTER in MASTER",
    "missed SALES in MASTER",
    "unexpected MASTER (arrived before run 2) in MASTER",
  ]
}

test "an arrival with a result's name doesn't hide an input that went in twice" {
  again = "step close crashes\nrestart from"
  expect judge(updating, "step post crashes\nrestart from post\narrive MASTER\n{again} post")
    .has("twice SALES in MASTER")
  expect judge(posting, "step post crashes\nrestart from sort\narrive BOOK#8\n{again} sort")
    .has("twice IN#1 in BOOK(0)")
}

test "a result that arrivals push out of its group has lost its inputs" {
  job = "file IN\ngroup OUT keep 2\nstep print\nread IN\ncreate OUT(+1)\nstep close"
  late = "step close crashes\nrestart from close\narrive OUT#2"
  expect judge(job, late) == ["safe"]
  expect judge(job, late + "\narrive OUT#3") == ["unsafe", "missed IN in OUT(-2)"]
}

test "whatever arrives, a SAFE or DIFFERS night still holds all that an undisturbed one writes" {
  var judged = 0
  for seed in 0..4000 {
    night = nights.random_night(u64(seed))
    trial = trials.of(night.job_text(), night.script_text()) catch _ {
      expect model.account(night) fails _  // Only a night that's rightly refused is passed over.
      continue
    }

    if trial.audit().verdict() is :unsafe | :unfinished { continue }

    held = trial.played.last().world.files.map((_, entry) => entry.contents)
    undisturbed = rehearsal.rehearse(trial.job, Script { normal: trial.script.normal })
    for file, entry in undisturbed.first.world.files {
      if entry.origin is not :written(_) { continue }
      expect (seed, file, held.has(entry.contents)) == (seed, file, true)
      judged += 1
    }
  }

  expect judged >= 100
}

// After a crash in `work`, `rescue` runs with these lines. IN#2 arrives, and `work` crashes again.
fn rescued(lines: Str, more_script: Str = "") -> List<Text> {
  job = "group IN keep 1\nstep work\nstep rescue\nonly after crash\n{lines}\nstep close"
  runs = "restart from work\narrive IN#2\nstep work crashes\n{more_script}\nrestart from close"
  judge(job, runs).filter(line => line.starts_with("missed ") or line is "unsafe" | "differs")
}

test "an arrival is lost if it's deleted, overwritten or pushed out of its group" {
  expect rescued(each("delete IN(0)", "replace IN(0)", "create IN(+1)"))
    == ["unsafe", "missed IN#2 (arrived before run 2) anywhere"]
}

test "a whole copy in any file or delivery saves an arrival, but a partial one doesn't" {
  moved = "read IN(0) then delete on crash delete\n"
  expect rescued(moved + "append SPARE") == ["differs"]
  expect rescued(moved + each("send BANK", "")) == ["unsafe"]  // It was processed by mistake.
  expect rescued(moved + each("append SPARE", "send BANK"), "step rescue crashes")
    == ["unsafe", "missed IN#2 (arrived before run 2) anywhere"]
}

test "an arrival that a clean night doesn't retain either isn't lost" {
  later = each("arrive IN#2", "arrive IN#3")
  expect judge("group IN keep 1\nstep a", "restart from a\narrive IN#2\nrestart from a\n{later}")
    == ["safe"]
}

test "a lost arrival doesn't make an unfinished night UNSAFE" {
  expect judge("file IN\nstep a", "restart from a\narrive IN\nremove IN\nstep a crashes")
    == ["unfinished", "missed IN (arrived before run 2) anywhere", "lost(IN)"]
}

test "the senders' faults take their destination's place, unless its total is at fault" {
  job = """
    file A
    step check
    step z
      read A
      send BANK
      send TAX
      send POST
    step wait
    step y
      when check.rc = 0
      read A
      send BANK
      send TAX
      send TAX
      send POST
    """

  expect judge(job, "step wait crashes\nrestart from z") == [
    "unsafe",
    "twice A in what step z sent to BANK",
    "missed A in what step y sent to BANK",
    "missed A in what was sent to TAX",
    "twice A in what step z sent to POST",
    "missed A in what step y sent to POST",
    `never_finished("y")`,
  ]
}

test "a recovery step can stand in for a destination's only sender, but not for one of several" {
  paying = "file A\nstep wait\nstep pay\nread A\nsend BANK\n"
  rest = "step rescue\nonly after crash\nread A\nsend BANK\nstep close\n"
  runs = "step wait crashes\nrestart from close"
  expect judge(paying + rest, runs)[0] == "differs"
  expect judge(paying + rest + "send BANK", runs)[..2]
    == ["unsafe", "missed A in what step pay sent to BANK"]
}

// Judges a job in which `price` consults RATES, and has these other lines.
fn priced(lines: Str, script_text: Str) -> List<Text> {
  job = "file RATES\nfile IN\nstep wait\nstep price\nconsult RATES\n{lines}\nstep close"
  judge(job, script_text)
}

test "what a step consults counts if it reads, writes or sends, and not if it's a mere check" {
  late = "step wait crashes\nrestart from wait\narrive RATES"
  expect priced(each("read IN", "create OUT", "append IN", "send BANK"), late) == [
    "unsafe",
    "missed RATES in what step price consulted",
    "unexpected RATES (arrived before run 2) in what step price consulted",
  ]
  expect priced(each("", "delete IN"), late) == ["safe"]
}

test "only the last run in which a step returned counts, and only if a clean night runs it" {
  again = "restart from price\narrive RATES\n"
  expect priced("replace OUT", again)[0] == "unsafe"
  expect priced("replace &out", again + "step price crashes\nrestart from close") == ["safe"]
  expect priced("replace &out", "step price crashes\nrestart from close\narrive RATES")
    == ["differs", `never_finished("price")`]
  expect priced("unless wait.rc = 0\nreplace &out", again) == ["safe"]
}

test "a step consults its files as they were when it started" {
  expect priced("replace RATES", "restart from price") == [
    "unsafe",
    "missed RATES in what step price consulted",
    "unexpected the data from step price in what step price consulted",
  ]
}

test "consulting an arrival doesn't save it from being lost" {
  expect priced("delete RATES\nreplace OUT", "restart from price\narrive RATES")
    .has("missed RATES (arrived before run 2) anywhere")
}

test "what steps consulted follows the other results, in the job's order, and precedes other places" {
  job = """
    file IN
    file LOG
    step wait
    step z
      consult IN
      replace &z
    step y
      consult IN
      read IN
      replace OUT
      send BANK
    step x
      unless wait.rc = 0
      read IN
      append LOG
    """

  lines = judge(job, "step wait crashes\nrestart from y\narrive IN\nrestart from z")
  arrival = "unexpected IN (arrived before run 2) "
  expect lines.filter_map(line => line.strip_prefix(arrival)) == [
    "in OUT",
    "in what was sent to BANK",
    "in what step z consulted",
    "in what step y consulted",
    "in LOG",
  ]
}

test "with no script, or just `normally` lines, a valid job is SAFE" {
  var judged = 0
  for seed in 0..2000 {
    for night in [nights.random_night(u64(seed)), nights.crowded_night(u64(seed))] {
      normally = nights.Night { ..night, runs: [] }.script_text()
      for script_text in ["", normally] {
        lines = judge(night.job_text(), script_text) catch rehearsal.BrokenJob(_) { continue }
        expect (seed, lines) == (seed, ["safe"])
        judged += 1
      }
    }
  }

  expect judged >= 4000
}
