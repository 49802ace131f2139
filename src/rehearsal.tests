import ./trials

const posting = """
  group IN keep 2 has 1 2
  step check
  step post
    when check.rc <= 4
    read IN(0)
    create OUT on crash keep
  """

fn rehearsal_of(script_text: Str, job_text: Str = posting) -> Rehearsal {
  trials.of(job_text, script_text).played
}

fn holdings(world: World) -> Text {
  world.files.map((file, entry) => "{file}={entry.contents.inputs()[0]}").sorted().join(", ")
}

test "a file that arrives before a restart is what the restart reads, but not a clean night" {
  played = rehearsal_of("step check crashes\nrestart from check\narrive IN#3")
  arrival = "IN#3 (arrived before run 2)"
  expect holdings(played.first.world) == "IN#1=IN#1, IN#2=IN#2"
  expect holdings(played.last().world) == "IN#2=IN#2, IN#3={arrival}, OUT={arrival}"
  expect holdings(played.clean.world) == "IN#2=IN#2, IN#3={arrival}, OUT=IN#2"
}

test "a kept file blocks the restart until it is removed" {
  crash = "step post crashes\nrestart from check\n"
  expect rehearsal_of(crash).last().run.health == :stopped
  expect rehearsal_of(crash + "remove OUT").last().run.health == :sound
  expect rehearsal_of(crash + "remove IN#9") fails Mistake { line: 3, .. }
}

test "normal codes apply to the clean night, and to each run that doesn't override them" {
  played = rehearsal_of("normally check returns 4\nstep check returns 8\nrestart from check")
  expect played.clean.run.codes["check"] == 4
  expect played.first.run.codes["check"] == 8
  expect played.last().run.codes["check"] == 4
}

test "normal codes still apply after many restarts" {
  played = rehearsal_of("normally check returns 4\n" + "restart from check\n".repeat(20))
  expect played.restarts.map(restart => restart.run.codes["check"]) == List.filled(20, 4)
}

test "files arrive and are removed in the order of their lines" {
  crash = "step check crashes\nrestart from post\n"
  expect holdings(rehearsal_of(crash + "remove IN#2\narrive IN#2").last().world)
    == "IN#1=IN#1, IN#2=IN#2 (arrived before run 2)"
  expect holdings(rehearsal_of(crash + "arrive IN#2\nremove IN#2").last().world) == "IN#1=IN#1"
  expect rehearsal_of(crash + "remove IN#3\narrive IN#3") fails Mistake { line: 3, .. }
}

test "a job that can't get through a clean night is refused" {
  expect rehearsal_of("", "step a\nstep b\nread NONE") fails BrokenJob { step: "b", .. }
}
