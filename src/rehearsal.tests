import ./job_parser
import ./script as scripts

const posting = """
  group IN keep 2 has 1 2
  step check
  step post
    when check.rc <= 4
    read IN(0)
    create OUT on crash keep
  """

fn rehearsal_of(script_text: Str, job_text: Str = posting) -> Rehearsal {
  job = job_parser.parse(job_text)
  rehearse(job, scripts.parse(script_text, job))
}

fn holdings(world: World) -> Text {
  world.files.map((file, entry) => "{file}={entry.contents.inputs()[0]}").sorted().join(", ")
}

test "a file that arrives before a restart is what the restart reads, but not a clean night" {
  played = rehearsal_of("step check crashes\nrestart from check\narrive IN#3")
  arrival = "IN#3 (arrived before run 2)"
  expect holdings(played.first.world) == "IN#1=IN#1, IN#2=IN#2"
  expect holdings(played.last().world) == "IN#2=IN#2, IN#3={arrival}, OUT={arrival}"
  expect holdings(played.clean.world) == "IN#2=IN#2, IN#3={arrival}, OUT=IN#2"
}

test "a kept file blocks the restart until it is removed" {
  crash = "step post crashes\nrestart from check\n"
  expect rehearsal_of(crash).last().run.health == :stopped
  expect rehearsal_of(crash + "remove OUT").last().run.health == :sound
  expect rehearsal_of(crash + "remove IN#9") fails Mistake { line: 3, .. }
}

test "normal codes apply to the clean night, and to each run that doesn't override them" {
  played = rehearsal_of("normally check returns 4\nstep check returns 8\nrestart from check")
  expect played.clean.run.codes["check"] == 4
  expect played.first.run.codes["check"] == 8
  expect played.last().run.codes["check"] == 4
}

test "a job that can't get through a clean night is refused" {
  expect rehearsal_of("", "step a\nstep b\nread NONE") fails BrokenJob { step: "b", .. }
}
