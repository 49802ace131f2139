fn codes() -> Codes { Map.of_pairs([("a", 4), ("b", 8), ("c", 0)]) }

fn step_test(name: Str, comparison: Comparison, value: ReturnCode) -> Test {
  Test { subject: :step(name), comparison, value }
}

fn passing_symbols(name: Str, value: ReturnCode) -> Text {
  Comparison.all
    .filter(each => step_test(name, each, value).passes(codes()))
    .map(each => each.symbol)
    .join(" ")
}

test "each comparison, below, at and above the code" {
  expect passing_symbols("a", 3) == "!= > >="
  expect passing_symbols("a", 4) == "= <= >="
  expect passing_symbols("a", 5) == "!= < <="
}

test "no test passes on a missing code, so `when` skips and `unless` runs" {
  expect passing_symbols("skipped", each(0, 4)) == ""
  alternatives: List<List<Test>> = [[step_test("skipped", :less_or_equal, 4)]]
  expect not Condition { sense: :when, alternatives }.allows(codes())
  expect Condition { sense: :unless, alternatives }.allows(codes())
}

test "maxrc is the highest code so far, and is missing before any step returns" {
  expect Subject.highest.code(codes()) == 8
  expect Subject.highest.code(Map()) is none
}

test "`and` binds tighter than `or`" {
  yes = step_test("a", :equal, 4)
  no = step_test("b", :equal, 4)
  mixed = Condition { sense: :when, alternatives: [[no, yes], [yes]] }
  expect mixed.allows(codes())
  expect "{mixed}" == "when b.rc = 4 and a.rc = 4 or a.rc = 4"
  expect not Condition { sense: :when, alternatives: [[yes, no], [no]] }.allows(codes())
}
