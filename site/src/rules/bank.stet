// Where exercises come from. The positions in bank.txt were found by miner/main.stet.
import random { Rng }
import ./exercise { Exercise }
import ./geometry { Cell, Nine, all_cells, one_to_nine }
import ./position { Position }
import ./solution { Solution }
import ./technique { Technique }

const bank_text: Str = embed "bank.txt"
const examples_text: Str = embed "examples.txt"

pub fn positions_for(technique: Technique) -> List<Text> { listed_under(technique, bank_text) }

fn listed_under(technique: Technique, text: Str) -> List<Text> {
  text.lines().filter_map(line => Text(try line.strip_prefix("{technique.name} ")))
}

// The same exercise every time, to teach from. It's never dealt, so it needn't be one that can be
// finished.
pub fn example_of(technique: Technique) -> Exercise {
  Exercise.parse(listed_under(technique, examples_text)[0]) else panic("the examples are exercises")
}

pub fn deal(technique: Technique, edit rng: Rng) -> Exercise {
  text = rng.choice(positions_for(technique)) else panic("the bank has every technique")
  position = Position.parse(text) else panic("the bank's positions are lawful")
  Exercise.of(disguise(position, edit rng)) else panic("a disguise changes no reasoning")
}

// Renames the digits, reorders the rows and columns, and may flip the grid over its diagonal.
fn disguise(position: Position, edit rng: Rng) -> Position {
  names = rng.sample(one_to_nine, 9)
  rows = line_order(edit rng)
  columns = line_order(edit rng)
  is_flipped = rng.chance(0.5)
  sources = all_cells().map(cell => {
    (row, column) = (rows[cell.row - 1], columns[cell.column - 1])
    if is_flipped { Cell { row: column, column: row } } else { Cell { row, column } }
  })

  digits = sources.map(source => names[position.solution.at(source) - 1])
  solution = Solution.of(digits) else panic("a disguise keeps the houses whole")
  Position(solution, cell => position.ink_at(sources[cell.index()]))
}

// An order that keeps each band of three lines together. Its halves mirror each other, so that the
// printed clues stay symmetric.
fn line_order(edit rng: Rng) -> List<Nine> {
  outer: [Nine; 3] = if rng.chance(0.5) { [1, 2, 3] } else { [7, 8, 9] }
  middle: List<Nine> = if rng.chance(0.5) { [4, 5, 6] } else { [6, 5, 4] }
  first = rng.sample(outer, 3)
  first + middle + first.reversed().map(line => Nine(10 - line))
}
