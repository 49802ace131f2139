// Turns a job file into a Job. README.md describes the language.

import ./conditions { Comparison, Condition, Sense, Subject, Test }
import ./files { File }
import ./job { Access, CrashPolicy, Fate, Job, Step, Use }
import ./outline { Block }
import ./source { Line, Mistake }

type Parser { job: Job = Job {}, step_names: Set<Text> = Set() }

pub fn parse(text: Str) -> Job {
  parts = outline.of(source.lines_of(text))
  var parser = Parser { job: declare(parts.declarations) }
  for block in parts.blocks { parser.add_step(block) }
  if parser.job.steps.is_empty() { fail Mistake { line: 1, message: "the job has no steps" } }
  parser.job
}

// Returns a job that has its groups and its files, but no steps yet.
fn declare(lines: [Line]) -> Job {
  var job = Job {}, declared = Set<Text>()
  for line in lines {
    name = match line.words {
      ["file", word] => {
        job.existing.push(:plain(line.dotted_name(word)))
        word
      }
      ["group", word, "keep", limit, ..] => {
        group = line.dotted_name(word)
        job.group_limits[group] = line.generation_number(limit, "a count of generations")
        job.existing.append(generations(line, group, job.group_limits[group]))
        word
      }
      else => fail line.mistake("expected `file NAME` or `group NAME keep COUNT has NUMBER...`")
    }

    if not declared.add(name) { fail line.mistake("{name} is declared twice") }
  }

  job
}

// Reads the `has 6 7` that may end a group's line.
fn generations(line: Line, group: Str, limit: Int) -> List<File> {
  words = match line.words[4..] {
    [] => return []
    ["has", _, ..] => line.words[5..]
    else => fail line.mistake("expected `has` and the numbers of the group's generations")
  }

  numbers = words.map(word => line.generation_number(word))
  if Set.of(numbers).size < numbers.size { fail line.mistake("a generation is listed twice") }
  if numbers.size > limit {
    fail line.mistake("{group} has more generations than it keeps")
  }

  numbers.map(number => File.generation(group, number))
}

fn Parser.add_step(edit self, block: Block) {
  header = block.header
  ["step", word] = header.words else fail header.mistake("expected `step NAME`")
  var step = Step { name: header.simple_name(word) }
  for line in block.body { @add_clause(edit step, line) }
  if not @step_names.add(step.name) { fail header.mistake("there is already a step {step.name}") }
  @job.steps.push(step)
}

fn Parser.add_clause(self, edit step: Step, line: Line) {
  keyword = line.words[0]
  if Access.from_name(keyword) is some(access) {
    step.file_uses.push(@file_use(line, access))
  } else if Sense.from_name(keyword) is some(sense) {
    step.conditions.push(@condition(line, sense))
  } else {
    match line.words {
      ["send", name] => step.sends_to.push(line.dotted_name(name))
      ["even", "after", "crash"] => set_crash_policy(edit step, line, :even_after_crash)
      ["only", "after", "crash"] => set_crash_policy(edit step, line, :only_after_crash)
      else => fail line.mistake(
        "expected read, consult, create, append, replace, delete or send and a name, a condition, "
          + "`even after crash` or `only after crash`"
      )
    }
  }
}

fn set_crash_policy(edit step: Step, line: Line, policy: CrashPolicy) {
  if step.crash_policy is not :unless_crashed {
    fail line.mistake("the step already says what it does after a crash")
  }

  step.crash_policy = policy
}

fn Parser.file_use(self, line: Line, access: Access) -> Use {
  [_, word, ..] = line.words else fail line.mistake("expected a file after `{access.name}`")
  var use = Use(access, line.file_name(word, @job.group_limits))
  if access.writes and use.name is :all(_) { fail line.mistake("a step can't write to {word}") }

  match line.words[2..] {
    [] => {}
    ["then", on_return] => use.on_return = fate(line, on_return)
    ["on", "crash", on_crash] => use.on_crash = fate(line, on_crash)
    ["then", on_return, "on", "crash", on_crash] => {
      use.on_return = fate(line, on_return)
      use.on_crash = fate(line, on_crash)
    }
    else => fail line.mistake("expected `then FATE`, `on crash FATE` or both, in that order")
  }

  use
}

fn fate(line: Line, word: Str) -> Fate {
  Fate.from_name(word) else fail line.mistake("expected `keep` or `delete`, but found `{word}`")
}

fn Parser.condition(self, line: Line, sense: Sense) -> Condition {
  alternatives = line.words[1..].split_where(word => word == "or").map(alternative => {
    alternative.split_where(word => word == "and").map(words => @code_test(line, words))
  })

  Condition { sense, alternatives }
}

fn Parser.code_test(self, line: Line, words: [Text]) -> Test {
  [subject, symbol, value] = words
    else fail line.mistake("expected a test such as `sort.rc <= 4`, with spaces around the sign")
  comparison = Comparison.all.first_where(each => each.symbol == symbol)
    else fail line.mistake("expected =, !=, <, <=, > or >=, but found `{symbol}`")
  Test { subject: @subject(line, subject), comparison, value: line.return_code(value) }
}

fn Parser.subject(self, line: Line, word: Str) -> Subject {
  if word == "maxrc" { return :highest }

  name = word.strip_suffix(".rc")
    else fail line.mistake("expected `STEP.rc` or `maxrc`, but found `{word}`")
  if not @step_names.has(name) { fail line.mistake("no earlier step is named `{name}`") }
  :step(name)
}
