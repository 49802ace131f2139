import ./nights
import ./trials

// Returns the lines of the findings, with just the first word of the verdict.
fn gist(job_text: Str, script_text: Str) -> List<Text> {
  text = trials.findings(job_text, script_text)
  text.lines().filter(line => not line.is_empty()).map(line => line.cut(':').0.trim())
}

// Returns a job whose steps `pay` and `rescue` have these lines. Neither LIST nor &note holds an
// input file, but a clean night makes LIST, so that's real data.
fn job_with(pay: Str, rescue: Str) -> Text {
  """
    file SALES
    step list
      create LIST
    step work
    step pay
      {pay}
    step note
      only after crash
      create &note
    step rescue
      only after crash
      {rescue}
    step close
    """
}

const crash = "step work crashes\nrestart from work\n"

test "an alert is excused wherever it goes, however often, and even if its step crashes" {
  job = job_with(
    each("", "send OPS", "read SALES\nsend OPS"),
    each("", "consult SALES\n", "read &note\n") + "send OPS\nsend OPS",
  )
  expect gist(job, crash + each("", crash, "step rescue crashes\n" + crash)) == ["SAFE"]
}

test "real data counts, even if a step sends it only after a crash" {
  (file, input) = each(("SALES", "SALES"), ("LIST", "the data from step list"))
  expect gist(job_with("", "read {file}\nread &note\nsend BANK"), crash) == [
    "Processed by mistake",
    "{input} is in what was sent to BANK once, and it shouldn't be there.",
    "Differences from a clean night",
    "A clean night has none of what was sent to BANK.",
    "UNSAFE",
  ]

  expect gist(job_with("send BANK", "read {file}\nread &note\nsend BANK"), crash) == [
    "Processed by mistake",
    "{input} is in what was sent to BANK once, and it shouldn't be there.",
    "UNSAFE",
  ]
}

test "so does a payment that a clean night makes too, whatever it was made from" {
  (file, input) = each(("SALES", "SALES"), ("LIST", "the data from step list"))
  job = job_with("read {file}\nsend BANK", "read {file}\nsend BANK")
  expect gist(job, crash) == [
    "Processed twice",
    "{input} is in what was sent to BANK twice, and it should be there once.",
    "UNSAFE",
  ]

  // It was paid once, so it isn't missed either.
  expect gist(job, "step work crashes\nrestart from close") == [
    "Differences from a clean night",
    "Step work never finished.",
    "Step pay never finished.",
    "DIFFERS",
  ]
}

test "an alert doesn't hide the same data from another step" {
  resend =
    "read &note\nsend OPS\nstep again\neven after crash\nunless work.rc = 0\nread &note\nsend OPS"
  expect gist(job_with("", resend), crash) == [
    "Differences from a clean night",
    "A clean night has none of what was sent to OPS.",
    "DIFFERS",
  ]
  expect gist(job_with("send OPS", resend), crash) == [
    "Processed by mistake",
    "the data from step note is in what was sent to OPS once, and it shouldn't be there.",
    "UNSAFE",
  ]
}

test "a dump is no alert if another kind of step sends it on" {
  forward = "create &dump\nstep mail\neven after crash\nunless work.rc = 0\nread &dump\nsend OPS"
  expect gist(job_with("", forward), crash) == [
    "Differences from a clean night",
    "A clean night has none of what was sent to OPS.",
    "DIFFERS",
  ]
}

test "a step that only reads sends no alert" {
  expect gist(job_with("", "read &note"), crash) == [
    "Differences from a clean night",
    "A clean night has none of what step rescue processed.",
    "DIFFERS",
  ]
}

test "the data from a step that a clean night runs is a fault wherever an extra input file is" {
  (line, place) = each(("append SALES", "SALES"), ("", "what step rescue processed"))
  expect gist(job_with("", "read LIST\n{line}"), crash)[..2] == [
    "Processed by mistake",
    "the data from step list is in {place} once, and it shouldn't be there.",
  ]
}

test "a step's own line decides whether it sends alerts, and not its call's" {
  (own, call, verdict) = each(("only", "even", "SAFE"), ("even", "only", "UNSAFE"))
  job = "procedure tell\nstep page\n{own} after crash\nsend OPS\nend\nstep work\ncall tell\n{call} after crash"
  expect gist(job, crash).last() == verdict
}

// Returns the script's verdict and the job's run book, or else why each is refused.
fn answers(job_text: Str, script_text: Str) -> (Text, Text) {
  verdict: Text = trials.of(job_text, script_text).audit().verdict().name catch e { "{e}" }
  (verdict, trials.run_book(job_text, script_text) catch e { "{e}" })
}

test "adding an alert to the end of a job changes no script's verdict, and no run book" {
  destination = each("PAGER", "BANK")  // Only BANK is used by the jobs themselves.
  for seed in 0..2000 {
    for night in [nights.overridden_night(u64(seed)), nights.alerting_night(u64(seed))] {
      paging = night.job_text() + "step page\nonly after crash\nsend {destination}"
      expect (seed, answers(paging, night.script_text()))
        == (seed, answers(night.job_text(), night.script_text()))
    }
  }
}
