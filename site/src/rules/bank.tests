import ./helpers { banked, exercise_of, solved }
import ./position { Ink }
import ./stage { Stage, can_be_finished }

test "each position in the bank is filed under the technique that it's listed by" (
  technique: Technique,
) {
  positions = positions_for(technique)
  expect positions.size == 30
  for text in positions { expect exercise_of(text).technique() == technique }
}

test "and so is each of the guide's examples" (technique: Technique) {
  expect example_of(technique).technique() == technique
}

test "the nine techniques can finish each position in the bank" {
  set_time_limit(120s)
  for exercise in banked(each(Technique.all)) { expect can_be_finished(exercise) }
}

test "however it's disguised, and whichever ways forward are taken" {
  set_time_limit(120s)
  technique = each(Technique.all)
  var rng = random.new(Int(technique))
  for text in positions_for(technique) {
    var reached = Stage.start(disguise(position_of(text), edit rng))
    while reached is :exercise(exercise) {
      reached = Stage.after(exercise, exercise.uses[rng.below(exercise.uses.size)])
    }

    expect reached is :solved(_)
  }
}

test "a dealt exercise has the technique that was asked for" (technique: Technique, seed: Int) {
  var rng = random.new(seed)
  expect deal(technique, edit rng).technique() == technique
}

test "a position looks different each time" {
  var rng = random.new(1)
  position = exercise_of(positions_for(:x_wing)[0]).position
  expect Set.of(List.filled_by(50, _ => disguise(position, edit rng).text())).size == 50
}

// What a disguise can't hide: how many printed and written digits each digit and each box has.
fn fingerprint(position: Position) -> List<List<Int>> {
  weight = all_cells().map(cell => [10, 1, 0][Int(position.ink_at(cell))])
  by_digit = one_to_nine.map(digit => {
    all_cells()
      .filter(cell => position.solution.at(cell) == digit)
      .sum(cell => weight[cell.index()])
  })

  by_box = one_to_nine.map(box => {
    all_cells().filter(cell => cell.box() == box).sum(cell => weight[cell.index()])
  })

  [by_digit.sorted(), by_box.sorted()]
}

fn position_of(text: Str) -> Position { Position.parse(text) else panic("not a position") }

test "a technique's positions are all different, and every one of them gets dealt" {
  set_time_limit(120s)
  technique = each(Technique.all)
  var undealt = Set.of(positions_for(technique).map(text => fingerprint(position_of(text))))
  all = copy undealt
  expect all.size == 30

  // A fair deal takes about 120 tries to reach all 30, and next to never takes 600.
  var rng = random.new(Int(technique))
  for _ in 0..600 {
    dealt = deal(technique, edit rng)
    expect dealt.technique() == technique and all.has(fingerprint(dealt.position))
    _ = undealt.swap_remove(fingerprint(dealt.position))
    if undealt.is_empty() { break }
  }

  expect undealt.size == 0
}

test "a disguise renames the digits, moves the lines and may flip the grid" {
  // The only digits on show are the 5 in r1c1 and the 3 in r1c2.
  solution = position_of(solved).solution
  position = Position(solution, cell => if cell.index() < 2 { Ink.printed } else { Ink.blank })
  var rng = random.new(1), digits = Set<Int>(), places = Set<Cell>(), flips = Set<Bool>()
  for _ in 0..200 {
    disguised = disguise(position, edit rng)
    shown = all_cells().filter(cell => disguised.ink_at(cell) == :printed)
    flips.add(shown[0].column == shown[1].column)
    for cell in shown {
      digits.add(disguised.solution.at(cell))
      places.add(cell)
    }
  }

  expect digits.size == 9 and flips.size == 2
  expect places == Set.of(all_cells().filter(cell => cell.box() is 1 | 3 | 7 | 9))
}

test "a dealt position reads back from its text, as it has to after a reload" (
  technique: Technique,
  seed: Int,
) {
  var rng = random.new(seed)
  dealt = deal(technique, edit rng)
  expect Exercise.parse(dealt.position.text()) == dealt
}
