import ./job_parser

fn script_from(text: Str) -> Script {
  lines = "read G(all)\nread G(current)\nread G#1\ncreate G(+1)"
  parse(text, job_parser.parse("group G keep 2\ngroup H keep 2\nstep a\n{lines}\nstep b"))
}

fn mistake_in(text: Str) -> Text {
  _ = script_from(text) catch mistake { return "{mistake.line}: {mistake.message}" }
  "no mistake"
}

test "each line belongs to the run above it, and `normally` to them all" {
  script = script_from("""
    step b crashes
    restart from b
      arrive G#3
      remove OUT
      step b returns 8
    normally a returns 4
    restart from a
    """)

  expect script.normal == Map.of_pairs([("a", Outcome.returns(4))])
  expect script.first == Attempt { outcomes: Map.of_pairs([("b", Outcome.crashes)]) }
  expect script.restarts == [
    Attempt {
      start: 1,
      changes: [
        Change { kind: :arrive, file: :generation("G", 3), line: 3 },
        Change { kind: :remove, file: :plain("OUT"), line: 4 },
      ],
      outcomes: Map.of_pairs([("b", Outcome.returns(8))]),
    },
    Attempt { start: 0 },
  ]
}

test "choosing a restart point moves the last restart, or adds the first" {
  var script = script_from(each("", "restart from a"))
  script.restart_from(1)
  expect script.restarts == [Attempt { start: 1 }]
}

test "choosing a restart point leaves the earlier restarts, and the last one's lines, alone" {
  earlier = "step b crashes\nrestart from a\nrestart from a\narrive G#1\n"
  lines = "\nremove G#1\nstep b returns 4"
  var script = script_from("{earlier}restart from a{lines}")
  script.restart_from(1)
  expect script == script_from("{earlier}restart from b{lines}")
}

test "mistakes in a script" {
  line = each("step c crashes", "restart from c", "normally c returns 0")
  expect mistake_in(line) == "1: the job has no step `c`"
  expect mistake_in("step a crashes\nstep a returns 0") == "2: a already has an outcome here"
  expect mistake_in("normally a crashes").starts_with("1: expected `step STEP crashes`")
  expect mistake_in("arrive G#1").starts_with("1: `arrive` belongs below")
  expect mistake_in("restart from a\nremove G(0)").starts_with("2: relative names belong to a run")
  expect mistake_in("restart from a\narrive &t") == "2: there are no temporary files between runs"
}

test "an override belongs to the restart above it, and finds its name in any spelling" {
  script = script_from("""
    restart from b
      use G(previous) for G(next)
      use G#7 for G(0)
    restart from a
    restart from a
      use G(0) for G(0)
    """)

  written = script.restarts.map(each => each.overrides.map((name, other) => "{name}={other}"))
  expect written.map(each => each.join(" ")) == ["G(+1)=G(-1) G(0)=G#7", "", "G(0)=G(0)"]
}

test "an override's second name is a relative name that a step has" {
  word = each("G(all)", "G#1", "OUT", "&t")
  expect mistake_in("restart from a\nuse G(0) for {word}")
    == "2: only a name such as SALES(0) can be overridden, and not `{word}`"
  expect mistake_in("restart from a\nuse G(0) for G(previous)") == "2: no step of the job has G(-1)"
  expect mistake_in("restart from a\nuse H#1 for H(0)") == "2: no step of the job has H(0)"
}

test "an override's first name is one generation of the same group" {
  word = each("G(all)", "H(0)", "H#1", "OUT", "&G")
  expect mistake_in("restart from a\nuse {word} for G(0)")
    == "2: expected one generation of G, but found `{word}`"
}

test "an override needs a restart, which has just one for each name" {
  expect mistake_in("use G#1 for G(0)").starts_with("1: `use` belongs below")
  expect mistake_in("restart from a\nuse G#1 for G(0)\nuse G#1 for G(current)")
    == "3: G(0) already has an override here"
  expect mistake_in("restart from a\nuse G#1 as G(0)").ends_with(" or `use NAME for NAME`")
}

test "a number past the limit is still a mistake, unless a repair needs it" {
  job = job_parser.parse("group G keep 2 has 999999999\nstep a\ncreate G(+1)")
  line = each("remove G#1000000001", "use G#1000000001 for G(+1)", "arrive G#1000000000")
  expect parse("restart from a\n{line}", job) fails source.Mistake { line: 2, .. }
}

test "a plain file can arrive only if the job declares it, or one of its steps has it" {
  job = job_parser.parse("""
    file DECLARED
    group G keep 2
    procedure clear name
      step a
        delete $name
        create &WORK
    end
    procedure uncalled
      step b
        read SPARE
    end
    call clear name=PASSED
    """)

  arriving = each("DECLARED", "PASSED", "G#7")
  expect parse("restart from clear.a\narrive {arriving}", job).restarts[0].changes.size == 1

  stray = each("declared", "WORK", "SPARE")
  expect parse("restart from clear.a\narrive {stray}", job) fails source.Mistake { line: 2, .. }
}
