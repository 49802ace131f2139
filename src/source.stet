// What job files and scripts share: lines of words, names, numbers and mistakes.

import ./conditions { ReturnCode, max_return_code }
import ./files { File, Name }

pub data Line { number: Int, words: List<Text> }

pub data Mistake { line: Int, message: Text }

pub fn Line.mistake(self, message: Str) -> Mistake { Mistake { line: @number, message } }

// U+0085 is a mainframe's newline. CR LF comes before CR, so that it ends just one line.
const line_ends: List<Text> = ["\r\n", "\r", "\u{85}", "\u{2028}", "\u{2029}"]

// Leaves out blank lines and comments. A comment begins with a word that begins with #.
pub fn lines_of(text: Str) -> List<Line> {
  var plain: Text = text.trim_prefix("\u{feff}"), lines = List<Line>()
  for line_end in line_ends { plain = plain.replace(line_end, "\n") }
  for index, line in plain.lines() {
    var words = List<Text>()
    for word in line.words() {
      if word.starts_with("#") { break }
      words.push(word)
    }

    if not words.is_empty() { lines.push(Line { number: index + 1, words }) }
  }

  lines
}

// Each generation has at most nine digits, so that counting on from one can't overflow.
const max_generation = 999_999_999

pub fn Line.number_in(self, word: Str, what: Str, low: Int, high: Int) -> Int {
  claim if succeeds { low <= result <= high }

  is_digits = word.bytes.all(c => c.is_digit())
  if is_digits and word.to_int() is some(number) and low <= number <= high { return number }
  fail @mistake("expected {what} from {low} to {high}, but found `{word}`")
}

pub fn Line.return_code(self, word: Str) -> ReturnCode {
  @number_in(word, "a return code", 0, max_return_code)
}

pub fn Line.generation_number(self, word: Str, what: Str = "a generation number") -> Int {
  @number_in(word, what, 1, max_generation)
}

// A dot joins the parts of a file's name, or a call's name to its step's.
pub fn Line.dotted_name(self, word: Str) -> Text {
  if word.split('.').all(part => is_simple_name(part)) { return word }
  fail @mistake("`{word}` isn't a name: use letters, digits, _ and -, with dots between parts")
}

pub fn Line.simple_name(self, word: Str) -> Text {
  if is_simple_name(word) { return word }
  fail @mistake("`{word}` isn't a name: use letters, digits, _ and -")
}

fn is_simple_name(word: Str) -> Bool {
  not word.is_empty() and word.bytes.all(c => c.is_letter() or c.is_digit() or c is '_' | '-')
}

// Reads a file's name. `groups` has a key for each group that the job declares.
pub fn Line.file_name(self, word: Str, groups: Map<Text, Int>) -> Name {
  if word.strip_prefix("&") is some(name) { return :exact(:temporary(@dotted_name(name))) }

  if word.cut('#') is (group, some(number)) {
    return :exact(:generation(@group_name(group, groups), @generation_number(number)))
  }

  if word.cut('(') is (group, some(rest)) {
    edition = rest.strip_suffix(")") else fail @mistake("`{word}` should end with )")
    return @relative_name(@group_name(group, groups), edition)
  }

  if groups.has(word) {
    fail @mistake("{word} is a group, so name a generation, as in {word}(0)")
  }

  :exact(File.plain(@dotted_name(word)))
}

fn Line.group_name(self, word: Str, groups: Map<Text, Int>) -> Text {
  if not groups.has(word) { fail @mistake("the job declares no group named `{word}`") }
  word
}

fn Line.relative_name(self, group: Str, edition: Str) -> Name {
  if edition.strip_prefix("+") is some(count) {
    return :relative(group, @generation_number(count, "a count of generations"))
  }

  if edition.strip_prefix("-") is some(count) {
    return :relative(group, -@generation_number(count, "a count of generations"))
  }

  match edition {
    "0" | "current" => :relative(group, 0)
    "previous" => :relative(group, -1)
    "next" => :relative(group, 1)
    "all" => :all(group)
    else => fail @mistake(
      "expected (0), (-N), (+N), (current), (previous), (next) or (all) after {group}"
    )
  }
}
