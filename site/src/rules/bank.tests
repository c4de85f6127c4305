import ./helpers { exercise_of }

test "each position in the bank is filed under the technique that it's listed by" (
  technique: Technique,
) {
  positions = positions_for(technique)
  expect positions.size == 30
  for text in positions { expect exercise_of(text).technique() == technique }
}

test "a dealt exercise has the technique that was asked for" (technique: Technique, seed: Int) {
  var rng = random.new(seed)
  expect deal(technique, edit rng).technique() == technique
}

test "a position looks different each time" {
  var rng = random.new(1)
  position = exercise_of(positions_for(:x_wing)[0]).position
  expect Set.of(List.filled_by(50, _ => disguise(position, edit rng).text())).size == 50
}
