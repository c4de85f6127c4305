import ../rules/helpers { banked }
import ../rules/technique { Technique }

test "each argument in the bank is drawn from its own marks, for each mark that it erases" {
  set_time_limit(120s)
  for exercise in banked(each(Technique.all)) {
    for pattern in exercise.uses {
      for erased in pattern.erased(exercise.grid) { check_figure(pattern, exercise.grid, erased) }
    }
  }
}

fn check_figure(pattern: Pattern, grid: Grid, erased: Mark) {
  figure = figure_of(pattern, grid, erased)
  technique = pattern.technique()

  // Each of its marks is ringed once. They're all on the grid, and none of them is struck out.
  ringed = figure.strands.flat_map(strand => strand.marks)
  expect Set.of(ringed) == Set.of(pattern.marks(grid)) and Set.of(ringed).size == ringed.size
  expect ringed.all(mark => grid.has(mark) and not pattern.erases(grid, mark))

  // An arrow comes from a ringed mark that would rule the erased one out.
  expect figure.attackers.size == arrow_count(technique)
  for from in figure.attackers {
    expect ringed.has(from) and from.digit == erased.digit and from.cell.sees(erased.cell)
  }

  // The washes lie under the whole pattern, and under the mark that it erases.
  if technique == :y_wing { return }
  covers = if figure.covers.is_empty() { figure.homes } else { figure.covers }
  expect covers.size == figure.homes.size and covers.any(house => house.has(erased.cell))
  for mark in ringed {
    expect figure.homes.any(house => house.has(mark.cell))
    expect covers.any(house => house.has(mark.cell))
  }
}

table arrow_count(technique: Technique) -> Int {
  :hidden_pair or :hidden_triple => 0
  :y_wing                        => 2
  else                           => 1
}
