// Procedures, and how a call's arguments are put into a procedure's lines.

import scan
import ./source { Line }

// A `step` or `call` line, and the clauses that follow it.
pub data Block { header: Line, body: List<Line> = [] }

pub data Procedure {
  name: Text,
  defaults: Map<Text, Text?> = Map(),  // by parameter, and none if a call has to give a value
  blocks: List<Block> = [],
}

const parameter_chars = ascii_set_where(c => c is 'a'..='z' | 'A'..='Z' | '0'..='9' | '_')

// Reads a line such as `procedure post region limit=4`.
pub fn Procedure.declared_by(line: Line) -> Procedure {
  [_, name, ..] = line.words else fail line.mistake("expected `procedure NAME PARAMETER...`")
  var procedure = Procedure { name: line.simple_name(name) }
  for word in line.words[2..] {
    (parameter, value) = word.cut('=')
    if parameter.is_empty() or not parameter.bytes.all(c => parameter_chars.has(c)) {
      fail line.mistake("`{parameter}` isn't a parameter's name: use letters, digits and _")
    }

    if procedure.defaults.has(parameter) { fail line.mistake("{parameter} is declared twice") }
    procedure.defaults[parameter] = value
  }

  procedure
}

pub type Arguments { values: Map<Text, Text> }

pub fn Arguments.empty() -> Arguments { Arguments { values: Map() } }

// Reads a call's `PARAMETER=VALUE` words, and fills in the defaults.
pub fn Procedure.arguments(self, call: Line, words: [Text]) -> Arguments {
  var values = Map<Text, Text>()
  for word in words {
    (parameter, some(value)) =
      word.cut('=') else fail call.mistake("expected `PARAMETER=VALUE`, but found `{word}`")
    if not @defaults.has(parameter) { fail call.mistake("{@name} has no parameter `{parameter}`") }
    if values.has(parameter) { fail call.mistake("{parameter} is given twice") }
    values[parameter] = value
  }

  for parameter, default_value in @defaults {
    if values.has(parameter) { continue }
    values[parameter] =
      default_value else fail call.mistake("{@name} needs a value for {parameter}")
  }

  Arguments { values }
}

// Replaces each `$name` and `${name}` in a block. A value is never searched for further names.
pub fn Arguments.fill(self, block: Block) -> Block {
  Block { header: @fill_line(block.header), body: block.body.map(line => @fill_line(line)) }
}

fn Arguments.fill_line(self, line: Line) -> Line {
  Line { ..line, words: line.words.map(word => @fill_word(line, word)) }
}

fn Arguments.fill_word(self, line: Line, word: Str) -> Text {
  var input = scan.new(word), filled = ""
  loop {
    filled.add(input.eat_until('$'))
    if not input.eat("$") { return filled }

    is_braced = input.eat(`{`)
    parameter = input.eat_while(parameter_chars)
    if is_braced and not input.eat(`}`) { fail line.mistake("`{word}` is missing a closing brace") }
    filled.add(@values.get(parameter) else fail line.mistake("${parameter} isn't a parameter here"))
  }
}
