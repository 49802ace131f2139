// Return codes, and the conditions that test them.

pub const max_return_code = 4095

pub type ReturnCode = Int where 0 <= it <= max_return_code

// The return codes of one run, by step. A step that was skipped or failed has no entry.
pub type Codes = Map<Text, ReturnCode>

pub table Comparison | symbol: Str {
  equal              | "="
  not_equal          | "!="
  less               | "<"
  less_or_equal      | "<="
  greater            | ">"
  greater_or_equal   | ">="
}

fn Comparison.holds(self, left: Int, right: Int) -> Bool {
  match self {
    :equal => left == right
    :not_equal => left != right
    :less => left < right
    :less_or_equal => left <= right
    :greater => left > right
    :greater_or_equal => left >= right
  }
}

pub type Subject = step(Text) | highest

pub fn Subject.code(self, codes: Codes) -> ReturnCode? {
  claim if self is :step(name) { result == codes.get(name) }

  // maxrc is the highest code that any step has, and is missing only if none has one.
  claim if self is :highest {
    match result {
      some(highest) => (any _, code in codes { code == highest })
        and every _, code in codes { code <= highest }
      none => codes.is_empty()
    }
  }

  match self {
    :step(name) => try codes.get(name)
    :highest => codes.values().max()
  }
}

pub data Test { subject: Subject, comparison: Comparison, value: ReturnCode }

spec fn is_passed(test: Test, codes: Codes) -> Bool {
  code = test.subject.code(codes) else return false
  if code < test.value {
    return test.comparison is :less | :less_or_equal | :not_equal
  }

  if code > test.value {
    return test.comparison is :greater | :greater_or_equal | :not_equal
  }

  test.comparison is :equal | :less_or_equal | :greater_or_equal
}

pub fn Test.passes(self, codes: Codes) -> Bool {
  claim result == is_passed(self, codes)

  // A step with no return code is never taken to have returned 0, or anything else.
  claim if @subject is :step(name) and not codes.has(name) { not result }

  @subject.code(codes) is some(code) and @comparison.holds(code, @value)
}

pub type Sense = when | unless

// The tests of one alternative are joined by `and`, and the alternatives by `or`.
pub data Condition { sense: Sense, alternatives: List<List<Test>> }

pub spec fn is_met(condition: Condition, codes: Codes) -> Bool {
  match condition.sense {
    :when => any tests in condition.alternatives {
      every test in tests { is_passed(test, codes) }
    }
    :unless => every tests in condition.alternatives {
      any test in tests { not is_passed(test, codes) }
    }
  }
}

pub fn Condition.allows(self, codes: Codes) -> Bool {
  claim result == is_met(self, codes)

  is_true = @alternatives.any(tests => tests.all(each => each.passes(codes)))
  is_true == (@sense is :when)
}

pub fn Condition.subjects(self) -> List<Subject> {
  Set.of(@alternatives.flat_map(tests => tests.map(each => each.subject))).keys()
}

pub Test is Shown {
  fn text(self) -> Text {
    subject = match @subject {
      :step(name) => "{name}.rc"
      :highest => "maxrc"
    }

    "{subject} {@comparison.symbol} {@value}"
  }
}

pub Condition is Shown {
  fn text(self) -> Text {
    alternatives = @alternatives.map(tests => tests.map(each => "{each}").join(" and "))
    "{@sense.name} {alternatives.join(" or ")}"
  }
}
