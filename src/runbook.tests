import ./model
import ./nights
import ./trials { run_book }

// Follows each printed plan as an operator would, and returns how many there were.
fn replay_plans(job_text: Str, script_text: Str) -> Int {
  normally = script_text.lines().filter(line => line.starts_with("normally ")).join("\n")
  book = run_book(job_text, script_text)
  var replayed = 0
  for entry in "\n{book}".split_text("\nIf ").list()[1..] {
    (heading, some(plan)) = entry.cut('\n') else panic("an entry has a line below its heading")
    if plan.contains("No safe restart") { continue }

    words = heading.words().list()
    followed = trials.of(job_text, "{normally}\nstep {words[0]} crashes\n{plan}")
    verdict = followed.audit().verdict()
    expect (entry, audit_report.headline(verdict)) == (entry, words[2].trim_suffix("."))

    for change in followed.script.restarts[0].changes.filter(each => each.kind is :remove) {
      expect not followed.job.existing.has(change.file)
      expect not script_text.lines().has("arrive {change.file}")
    }

    replayed += 1
  }

  replayed
}

test "a printed plan gets its verdict, and removes nothing that was declared or has arrived" {
  var replayed = 0
  for seed in 0..4000 {
    night = nights.random_night(u64(seed))
    replayed += replay_plans(night.job_text(), night.script_text()) catch _ {
      expect model.run_book(night) fails _  // Only a night that's rightly refused is passed over.
      0
    }
  }

  expect replayed >= 1000
}

test "a plan spares a declared file that a step made again, and an output that an arrival replaced" {
  job =
    "file OLD\nstep drop\ndelete OLD\nstep a\ncreate OLD on crash keep\ncreate NEW on crash keep"
  expect run_book(job).ends_with("If a crashes: SAFE\n  restart from drop\n  remove NEW\n")
  expect run_book(job, "restart from a\narrive NEW").ends_with(
    "If a crashes: UNFINISHED. Step a can't start: OLD already exists.\n  No safe restart was found.\n"
  )
}

test "a plan has the arrivals of every restart in order, and then its removals by name and number" {
  job = """
    file X
    file Y
    group G keep 9 has 8
    step a
      create Z on crash keep
      create G(+2) on crash keep
      create G(+1) on crash keep
    """

  expect run_book(job, "restart from a\narrive Y\nremove NONE\nrestart from a\narrive X\narrive Y")
    == """
      If a crashes: SAFE
        restart from a
        arrive Y
        arrive X
        arrive Y
        remove G#9
        remove G#10
        remove Z

      """
}

test "a name that would mean nothing is overridden, but not one that meant nothing in run 1" {
  job = """
    group G keep 9 has 1
    step drop
      delete G(0)
    step again
      delete G(-1)
      create G(+1)
      delete G(0)
    """

  expect run_book(job).ends_with("  restart from again\n  use G#2 for G(+1)\n  use G#1 for G(0)\n")
}

test "a plan can be followed even if it names a generation past 999,999,999" {
  job = """
    group G keep 9 has 999999999
    step a
      create G(+1)
      create G(+999999999) on crash keep
    step b
      consult G(+1)
    """

  book = run_book(job)
  expect book.contains("  remove G#1999999998\n")
    and book.contains("  use G#1000000000 for G(+1)\n")
  expect replay_plans(job, "") == 2
}
