// What a report says of each run.
import server/scenarios { CommandResult }
import ../main { nightbatch }

with scenarios

test "a whole report" {
  job = "file IN\nfile OUT\nstep add\nread IN\nappend OUT"
  script = "step add crashes"
  stdout = """
    Run 1
      add  CRASHED
          read     IN   kept
          append   OUT  kept
      Retained files
          IN   unchanged
          OUT  holds IN once in part, OUT

    Run 2, restarted from add
      add  returned 0
          read     IN   kept
          append   OUT  kept     left by the crash of add in run 1
      Retained files
          IN   unchanged
          OUT  holds IN once in full and once in part, OUT

    Processed twice
      IN is in OUT once in full and once in part, and it should be there once.

    Differences from a clean night
      OUT has different contents.

    UNSAFE: an input was missed, or processed twice or by mistake.

    """

  expect nightbatch(job, script, "--from add") == CommandResult { exit_code: 1, stdout }
}

test "each restart compares its names with run 1, and credits only earlier runs" {
  job = "group G keep 9 has 1\nstep a\nread G(0)\ncreate G(+1)\nstep b\nconsult G(+1)"
  script = "restart from a\nrestart from a"
  lines = nightbatch(job, script).stdout.lines().filter(line => line.contains(" kept"))
  expect lines.map(line => line.trim()) == [
    "read     G(0) = G#1   kept",
    "create   G(+1) = G#2  kept",
    "consult  G(+1) = G#2  kept",
    "read     G(0) = G#2   kept     was G#1 in run 1; written by a in run 1",
    "create   G(+1) = G#3  kept     was G#2 in run 1",
    "consult  G(+1) = G#3  kept     was G#2 in run 1",
    "read     G(0) = G#3   kept     was G#1 in run 1; written by a in run 2",
    "create   G(+1) = G#4  kept     was G#2 in run 1",
    "consult  G(+1) = G#4  kept     was G#2 in run 1",
  ]
}
