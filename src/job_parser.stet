// Turns a job file into a Job. README.md describes the language.

import ./conditions { Comparison, Condition, Sense, Subject, Test }
import ./files { File }
import ./job { Access, CrashPolicy, Fate, Job, Step, Use }
import ./outline
import ./procedures { Arguments, Block, Procedure }
import ./source { Line, Mistake }

type Parser { job: Job, step_names: Set<Text> = Set(), call_names: Set<Text> = Set() }

// The calls that are being expanded.
type Scope {
  procedures: List<Text> = [],
  prefix: Text = "",  // such as `east.`, which goes before each step's name
  arguments: Arguments = Arguments.empty(),
  inherited: Step = Step { name: "" },  // holds the calls' conditions and crash policy
}

const max_nested_calls = 100

pub fn parse(text: Str) -> Job {
  parts = outline.of(source.lines_of(text))
  var parser = Parser { job: declare(parts.declarations) }
  parser.add_blocks(parts.blocks, parts.procedures, Scope {})
  if parser.job.steps.is_empty() { fail Mistake { line: 1, message: "the job has no steps" } }
  parser.job
}

// Returns a job that has its groups and its files, but no steps yet.
fn declare(lines: [Line]) -> Job {
  var job = Job {}, declared = Set<Text>()
  for line in lines {
    name = match line.words {
      ["file", word] => {
        job.existing.push(:plain(line.dotted_name(word)))
        word
      }
      ["group", word, "keep", limit, ..] => {
        group = line.dotted_name(word)
        job.group_limits[group] = line.generation_number(limit, "a count of generations")
        job.existing.append(generations(line, group, job.group_limits[group]))
        word
      }
      else => fail line.mistake("expected `file NAME` or `group NAME keep COUNT has NUMBER...`")
    }

    if not declared.add(name) { fail line.mistake("{name} is declared twice") }
  }

  job
}

// Reads the `has 6 7` that may end a group's line.
fn generations(line: Line, group: Str, limit: Int) -> List<File> {
  words = match line.words[4..] {
    [] => return []
    ["has", _, ..] => line.words[5..]
    else => fail line.mistake("expected `has` and the numbers of the group's generations")
  }

  numbers = words.map(word => line.generation_number(word))
  if Set.of(numbers).size < numbers.size { fail line.mistake("a generation is listed twice") }
  if numbers.size > limit {
    fail line.mistake("{group} has more generations than it keeps")
  }

  numbers.map(number => File.generation(group, number))
}

fn Parser.add_blocks(edit self, blocks: [Block], known: Map<Text, Procedure>, scope: Scope) {
  for written in blocks {
    block = scope.arguments.fill(written)
    if block.header.words[0] == "step" {
      @add_step(block, scope)
    } else {
      @add_call(block, known, scope)
    }
  }
}

fn Parser.add_step(edit self, block: Block, scope: Scope) {
  header = block.header
  [_, word] = header.words else fail header.mistake("expected `step NAME`")
  step = @step_from(block, word, scope)
  @step_names.add(step.name)
  @job.steps.push(step)
}

fn Parser.add_call(edit self, block: Block, known: Map<Text, Procedure>, scope: Scope) {
  header = block.header
  (called, word, given) = match header.words {
    [_, called, "as", word, ..] => (called, word, header.words[4..])
    [_, called, ..] => (called, called, header.words[2..])
    else => fail header.mistake("expected `call PROCEDURE as NAME PARAMETER=VALUE...`")
  }

  procedure = known.get(called) else fail header.mistake("there is no procedure `{called}`")
  if scope.procedures.has(called) { fail header.mistake("{called} can't call itself") }
  if scope.procedures.size == max_nested_calls {
    fail header.mistake("calls are nested more than {max_nested_calls} deep")
  }

  call = @step_from(block, word, scope)
  if call.file_uses.size > 0 or call.sends() {
    fail header.mistake("a call can have conditions, but its files belong in the procedure's steps")
  }

  @call_names.add(call.name)
  inner = Scope {
    procedures: scope.procedures + [called],
    prefix: "{call.name}.",
    arguments: procedure.arguments(header, given),
    inherited: call,
  }

  @add_blocks(procedure.blocks, known, inner) catch mistake {
    fail Mistake { ..mistake, message: "{mistake.message}, called from line {header.number}" }
  }
}

// Reads the clauses of a step or a call, and adds what the enclosing calls say.
fn Parser.step_from(self, block: Block, word: Str, scope: Scope) -> Step {
  name = scope.prefix + block.header.simple_name(word)
  if @step_names.has(name) or @call_names.has(name) {
    fail block.header.mistake("there is already a step or a call named {name}")
  }

  var step = Step { name, conditions: scope.inherited.conditions }
  for line in block.body { @add_clause(edit step, line, scope) }
  if step.crash_policy is :unless_crashed { step.crash_policy = scope.inherited.crash_policy }
  step
}

fn Parser.add_clause(self, edit step: Step, line: Line, scope: Scope) {
  keyword = line.words[0]
  if Access.from_name(keyword) is some(access) {
    step.file_uses.push(@file_use(line, access))
  } else if Sense.from_name(keyword) is some(sense) {
    step.conditions.push(@condition(line, sense, scope))
  } else {
    match line.words {
      ["send", name] => step.sends_to.push(line.dotted_name(name))
      ["even", "after", "crash"] => set_crash_policy(edit step, line, :even_after_crash)
      ["only", "after", "crash"] => set_crash_policy(edit step, line, :only_after_crash)
      else => fail line.mistake(
        "expected read, consult, create, append, replace, delete or send and a name, a condition, "
          + "`even after crash` or `only after crash`"
      )
    }
  }
}

fn set_crash_policy(edit step: Step, line: Line, policy: CrashPolicy) {
  if step.crash_policy is not :unless_crashed {
    fail line.mistake("the step already says what it does after a crash")
  }

  step.crash_policy = policy
}

fn Parser.file_use(self, line: Line, access: Access) -> Use {
  [_, word, ..] = line.words else fail line.mistake("expected a file after `{access.name}`")
  var use = Use(access, line.file_name(word, @job.group_limits))
  if access.writes and use.name is :all(_) { fail line.mistake("a step can't write to {word}") }

  match line.words[2..] {
    [] => {}
    ["then", on_return] => use.on_return = fate(line, on_return)
    ["on", "crash", on_crash] => use.on_crash = fate(line, on_crash)
    ["then", on_return, "on", "crash", on_crash] => {
      use.on_return = fate(line, on_return)
      use.on_crash = fate(line, on_crash)
    }
    else => fail line.mistake("expected `then FATE`, `on crash FATE` or both, in that order")
  }

  use
}

fn fate(line: Line, word: Str) -> Fate {
  Fate.from_name(word) else fail line.mistake("expected `keep` or `delete`, but found `{word}`")
}

fn Parser.condition(self, line: Line, sense: Sense, scope: Scope) -> Condition {
  alternatives = line.words[1..].split_where(word => word == "or").map(alternative => {
    alternative.split_where(word => word == "and").map(words => @code_test(line, words, scope))
  })

  Condition { sense, alternatives }
}

fn Parser.code_test(self, line: Line, words: [Text], scope: Scope) -> Test {
  [subject, symbol, value] = words
    else fail line.mistake("expected a test such as `sort.rc <= 4`, with spaces around the sign")
  comparison = Comparison.all.first_where(each => each.symbol == symbol)
    else fail line.mistake("expected =, !=, <, <=, > or >=, but found `{symbol}`")
  Test { subject: @subject(line, subject, scope), comparison, value: line.return_code(value) }
}

// Inside a procedure, a name means a step of the same call.
fn Parser.subject(self, line: Line, word: Str, scope: Scope) -> Subject {
  if word == "maxrc" { return :highest }

  local = word.strip_suffix(".rc")
    else fail line.mistake("expected `STEP.rc` or `maxrc`, but found `{word}`")
  name = scope.prefix + local
  if not @step_names.has(name) { fail line.mistake("no earlier step is named `{name}`") }
  :step(name)
}
