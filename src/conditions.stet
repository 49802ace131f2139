// Return codes, and the conditions that test them.

pub const max_return_code = 4095

pub type ReturnCode = Int where 0 <= it <= max_return_code

// The return codes of one run, by step. A step that was skipped or failed has no entry.
pub type Codes = Map<Text, ReturnCode>

pub table Comparison | symbol: Str {
  equal              | "="
  not_equal          | "!="
  less               | "<"
  less_or_equal      | "<="
  greater            | ">"
  greater_or_equal   | ">="
}

fn Comparison.holds(self, left: Int, right: Int) -> Bool {
  match self {
    :equal => left == right
    :not_equal => left != right
    :less => left < right
    :less_or_equal => left <= right
    :greater => left > right
    :greater_or_equal => left >= right
  }
}

pub type Subject = step(Text) | highest

pub fn Subject.code(self, codes: Codes) -> ReturnCode? {
  match self {
    :step(name) => try codes.get(name)
    :highest => codes.values().max()
  }
}

pub data Test { subject: Subject, comparison: Comparison, value: ReturnCode }

pub fn Test.passes(self, codes: Codes) -> Bool {
  // A step with no return code is never taken to have returned 0, or anything else.
  claim if @subject is :step(name) and not codes.has(name) { not result }

  @subject.code(codes) is some(code) and @comparison.holds(code, @value)
}

pub type Sense = when | unless

// The tests of one alternative are joined by `and`, and the alternatives by `or`.
pub data Condition { sense: Sense, alternatives: List<List<Test>> }

pub fn Condition.allows(self, codes: Codes) -> Bool {
  is_true = @alternatives.any(tests => tests.all(each => each.passes(codes)))
  is_true == (@sense is :when)
}

pub fn Condition.subjects(self) -> List<Subject> {
  Set.of(@alternatives.flat_map(tests => tests.map(each => each.subject))).keys()
}

pub Test is Shown {
  fn text(self) -> Text {
    subject = match @subject {
      :step(name) => "{name}.rc"
      :highest => "maxrc"
    }

    "{subject} {@comparison.symbol} {@value}"
  }
}

pub Condition is Shown {
  fn text(self) -> Text {
    alternatives = @alternatives.map(tests => tests.map(each => "{each}").join(" and "))
    "{@sense.name} {alternatives.join(" or ")}"
  }
}
