// The first pass over a job file, which sorts its lines into declarations and blocks.

import ./source { Line }

// A `step` line and the lines that follow it.
pub data Block { header: Line, body: List<Line> = [] }

pub data Outline { declarations: List<Line> = [], blocks: List<Block> = [] }

pub fn of(lines: [Line]) -> Outline {
  var outline = Outline {}, is_in_block = false
  for line in lines {
    match line.words {
      ["group" | "file", ..] => {
        outline.declarations.push(line)
        is_in_block = false
      }
      ["step", ..] => {
        outline.blocks.push(Block { header: line })
        is_in_block = true
      }
      else => {
        if not is_in_block { fail line.mistake("expected `group`, `file` or `step`") }
        outline.blocks[outline.blocks.size - 1].body.push(line)
      }
    }
  }

  outline
}
