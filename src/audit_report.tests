import ./job_parser
import ./rehearsal
import ./script

fn findings(job_text: Str, script_text: Str) -> Text {
  job = job_parser.parse(job_text)
  describe(audit.of(job, rehearsal.rehearse(job, script.parse(script_text, job))))
}

test "a result that was never made" {
  expect findings("file IN\nstep a\nread IN\ncreate OUT\nstep b", "step a crashes\nrestart from b")
    == """
      Missed
        IN never reached OUT, which doesn't exist.

      Differences from a clean night
        OUT should exist, and doesn't.
        Step a never finished.

      UNSAFE: an input was missed, or processed twice or by mistake.

      """
}

test "a delivery that was only made because of the crash" {
  expect findings("step a\nstep b\nonly after crash\nsend PAGER", "step a crashes\nrestart from a")
    == """
      Differences from a clean night
        A clean night has none of what was sent to PAGER.

      DIFFERS: the results have the right inputs, but the night differs in other ways.

      """
}

test "an input that took another's place" {
  expect findings("file IN\nstep a\nread IN\nreplace OUT", "restart from a\narrive IN") == """
    Missed
      IN never reached OUT.

    Processed by mistake
      IN (arrived before run 2) is in OUT once, and it shouldn't be there.

    Differences from a clean night
      OUT has different contents.

    UNSAFE: an input was missed, or processed twice or by mistake.

    """
}
