// Compares what the real main prints, and its exit code, with the model on random nights.
import server/scenarios { CommandResult, run_command, write_file }
import ./main { with_tool }
import ./model
import ./nights { Night }

with scenarios

test "the report and the exit code agree with the model, with and without --from" {
  with_tool(() => {
    has_overrides = each(false, true)
    for seed in 0..400 {
      night = night_for(seed, has_overrides)
      write_night(night)
      expect (seed, gist_of(run_command("job script"))) == (seed, expected_gist(night))

      names = night.step_names()
      start = seed % names.size
      expect (seed, gist_of(run_command("job script --from {names[start]}")))
        == (seed, expected_gist(night.restarted_from(start)))
    }
  })
}

test "--survey's verdicts and exit code agree with the model" {
  with_tool(() => {
    has_overrides = each(false, true)
    for seed in 0..400 {
      night = night_for(seed, has_overrides)
      write_night(night)
      result = run_command("job script --survey")
      rows = expected_rows(night) catch _ {
        expect (seed, result.exit_code, result.stdout) == (seed, 2, "")
        continue
      }

      printed = result.stdout.lines()[1..].map(line => line.words().list())
      expect (seed, printed.map(words => "{words[0]} {words[1].lower_ascii()}")) == (seed, rows)
      exit_code = if rows.any(row => row.ends_with(" safe")) { 0 } else { 1 }
      expect (seed, Int(result.exit_code)) == (seed, exit_code)
    }
  })
}

test "--runbook's entries and exit code agree with the model" {
  with_tool(() => {
    var printed = List<Text>()
    for seed in 0..1000 {
      night = nights.overridden_night(u64(seed))
      write_night(night)
      result = run_command("job script --runbook")
      book = model.run_book(night) catch _ {
        expect (seed, result.exit_code, result.stdout) == (seed, 2, "")
        continue
      }

      lines: List<Text> = result.stdout.lines().map(line => {
        if line.starts_with("If ") { line.cut_text(". ").0 } else { line }
      })

      is_safe = book.all(line => not line.starts_with("If ") or line.ends_with(": SAFE"))
      expect (seed, lines, Int(result.exit_code)) == (seed, book, if is_safe { 0 } else { 1 })
      printed.append(lines)
    }

    // The comparison shows little unless every kind of line comes up often.
    for part in [
      ": SAFE", ": DIFFERS", ": UNSAFE", ": UNFINISHED", " arrive ", " remove ", " use ",
    ] {
      expect (part, printed.count(line => line.contains(part)) >= 20) == (part, true)
    }
  })
}

fn night_for(seed: Int, has_overrides: Bool) -> Night {
  if has_overrides { nights.overridden_night(u64(seed)) } else { nights.random_night(u64(seed)) }
}

fn write_night(night: Night) {
  write_file("job", night.job_text())
  write_file("script", night.script_text())
}

// Returns each step's name, with the verdict for restarting from it.
fn expected_rows(night: Night) -> List<Text> {
  var rows = List<Text>()
  for start, name in night.step_names() {
    rows.push("{name} {model.account(night.restarted_from(start)).verdict}")
  }

  rows
}

fn expected_gist(night: Night) -> List<Text> {
  account = model.account(night) catch _ { return ["exit 2"] }
  account.diary + [account.verdict, if account.verdict == "safe" { "exit 0" } else { "exit 1" }]
}

// Reads a report back into the form of the model's diary, and adds the verdict and the exit code.
fn gist_of(result: CommandResult) -> List<Text> {
  sections = result.stdout.lines().split_where(line => line.is_empty())
  var gist = List<Text>()
  for lines in sections {
    if lines is [heading, ..] and heading.starts_with("Run ") { gist.append(run_gist(lines[1..])) }
  }

  if result.stdout.lines().last() is some(line) { gist.push(line.cut(':').0.lower_ascii()) }
  gist + ["exit {result.exit_code}"]
}

fn run_gist(lines: [Str]) -> List<Text> {
  var gist = List<Text>(), expired = List<Text>(), retained = List<Text>(), is_closing = false
  for line in lines {
    words = line.words().list()
    match words {
      ["Beforehand,", ..] | [_, "is", "used", "for", _] => {}
      ["Deleted", ..] => expired = words[5..].map(word => word.replace(",", ""))
      ["Retained", ..] | ["No", ..] => is_closing = true
      ["Delivered", ..] => break
      [file, ..] if is_closing => retained.push(file)
      [step, "returned", code] => gist.push("{step} returned {code}")
      [step, "CRASHED"] => gist.push("{step} crashed")
      [step, "CAN'T", ..] => gist.push("{step} blocked")
      [step, "skipped:", ..] => gist.push("{step} skipped")
      ["send", destination] => gist.push("send {destination}")
      [verb, _, "=", file, fate, ..] | [verb, file, fate, ..] =>
        gist.push("{verb} {file} {if fate == "not" { "not there" } else { fate }}")
      else => gist.push(line)
    }
  }

  gist + ["expired {expired.sorted().join(" ")}", "retained {retained.sorted().join(" ")}"]
}
