fn name_from(word: Str) -> Name {
  Line { number: 3, words: [] }.file_name(word, Map.of_pairs([("PAY.G", 5)]))
}

test "lines keep their numbers, and lose their comments" {
  expect lines_of("\u{feff}# title\r\n\r\n\tread  G#7 # the seventh\r\nend")
    == [Line { number: 3, words: ["read", "G#7"] }, Line { number: 4, words: ["end"] }]
}

test "each kind of name prints as it was written" {
  word = each("A.b-c_1", "&t", "PAY.G#7", "PAY.G(0)", "PAY.G(-2)", "PAY.G(+1)", "PAY.G(all)")
  expect "{name_from(word)}" == word
}

test "current, previous and next are words for 0, -1 and +1" {
  expect name_from("PAY.G(current)") == :relative("PAY.G", 0)
  expect name_from("PAY.G(previous)") == :relative("PAY.G", -1)
  expect name_from("PAY.G(next)") == :relative("PAY.G", 1)
}

test "a malformed name is a mistake on its line" {
  word = each(
    "",
    "&",
    "A..B",
    "é",
    "PAY.G",
    "OTHER(0)",
    "OTHER#1",
    "&t(0)",
    "PAY.G(0",
    "PAY.G(1)",
    "PAY.G(+0)",
    "PAY.G(--1)",
    "PAY.G(++1)",
    "PAY.G#0",
    "PAY.G#1000000000",
    "PAY.G(+99999999999999999999)",
  )

  expect name_from(word) fails Mistake { line: 3, .. }
}

test "return codes go from 0 to 4095" {
  line = Line { number: 1, words: [] }
  expect (line.return_code("0"), line.return_code("4095")) == (0, 4095)
  expect line.return_code(each("-1", "4096", "four")) fails Mistake { .. }
}

table LineEnd | chars: Str {
  lf          | "\n"
  cr_lf       | "\r\n"
  cr          | "\r"
  next_line   | "\u{85}"
  line        | "\u{2028}"
  paragraph   | "\u{2029}"
}

data Written { has_words: Bool, has_comment: Bool, end: LineEnd }

test "a comment hides just the rest of its own line, however each line ends" (written: [Written]) {
  var text = "", expected = List<Line>()
  for index, line in written {
    text.add(if line.has_words { "step s{index} " } else { " " })
    if line.has_comment { text.add("# a café's step") }
    text.add(line.end.chars)
    if line.has_words {
      expected.push(Line { number: index + 1, words: ["step", "s{index}"] })
    }
  }

  expect lines_of(text) == expected
}
