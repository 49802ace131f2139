// What --survey prints.
import server/scenarios { CommandResult }
import ../main { night_job, nightbatch }

with scenarios

test "--survey gives each restart point a verdict and a reason" {
  script = "step post crashes"
  stdout = """
    Restart from
      east.check  SAFE
      east.sort   UNSAFE      Missed: EAST.SALES#41.
      west.check  UNSAFE      Missed: EAST.SALES#41.
      west.sort   UNFINISHED  Step post can't start: &sales doesn't exist.
      post        UNFINISHED  Step post can't start: &sales doesn't exist.
      extract     UNFINISHED  Step extract can't start: LEDGER(+1) = LEDGER#8 doesn't exist.
      pay         UNFINISHED  Step pay can't start: PAYMENTS doesn't exist.

    """

  expect nightbatch(night_job, script, "--survey") == CommandResult { stdout }
}

test "--survey names an arrival that a restart would lose" {
  steps = "step post\nread TX(all)\nappend MASTER\nstep clear\ndelete TX(all)"
  job = "group TX keep 5 has 1 2\nfile MASTER\n{steps}"
  script = "step clear crashes\nrestart from clear\narrive TX#3"
  arrival = "TX#3 (arrived before run 2)"
  stdout = """
    Restart from
      post   UNSAFE      Processed twice: TX#1, TX#2. Processed by mistake: {arrival}.
      clear  UNSAFE      Missed: {arrival}.

    """

  expect nightbatch(job, script, "--survey") == CommandResult { exit_code: 1, stdout }
}

test "--survey exits with 1 if the best restart point only differs" {
  job = "step a\ncreate G(+1) on crash keep\ngroup G keep 2"
  script = "step a crashes"
  stdout = "Restart from\n  a  DIFFERS     G#1 has different contents. G#2 is left over.\n"
  expect nightbatch(job, script, "--survey") == CommandResult { exit_code: 1, stdout }
}
