// The first pass over a job file, which sorts its lines into declarations, procedures and blocks.

import ./procedures { Block, Procedure }
import ./source { Line }

pub data Outline {
  declarations: List<Line> = [],
  procedures: Map<Text, Procedure> = Map(),
  blocks: List<Block> = [],
}

// The lines that haven't been read yet.
type Reader { rest: [Line] }

fn Reader.advance(edit self) { @rest = @rest[1..] }

pub fn of(lines: [Line]) -> Outline {
  var outline = Outline {}, reader = Reader { rest: lines }
  while reader.rest is [line, ..] {
    match line.words[0] {
      "group" | "file" => {
        outline.declarations.push(line)
        reader.advance()
      }
      "step" | "call" => outline.blocks.push(reader.block())
      "procedure" => {
        procedure = reader.procedure()
        if outline.procedures.has(procedure.name) {
          fail line.mistake("there is already a procedure {procedure.name}")
        }

        outline.procedures[procedure.name] = procedure
      }
      else => fail line.mistake("expected `group`, `file`, `procedure`, `step` or `call`")
    }
  }

  outline
}

// A block runs up to the next line that isn't a clause. Indentation means nothing.
fn Reader.block(edit self) -> Block {
  var block = Block { header: @rest[0] }
  @advance()
  while @rest is [line, ..] and is_clause(line) {
    block.body.push(line)
    @advance()
  }

  block
}

fn is_clause(line: Line) -> Bool {
  line.words[0] is not "group" | "file" | "step" | "call" | "procedure" | "end"
}

fn Reader.procedure(edit self) -> Procedure {
  header = @rest[0]
  @advance()
  var procedure = Procedure.declared_by(header)
  while @rest is [line, ..] {
    match line.words {
      ["step" | "call", ..] => procedure.blocks.push(@block())
      ["end"] => {
        if procedure.blocks.is_empty() { fail header.mistake("the procedure has no steps") }
        @advance()
        return procedure
      }
      else => fail line.mistake("expected `step`, `call` or `end`")
    }
  }

  fail header.mistake("the procedure has no `end`")
}
