import ./helpers { beyond_the_nine, cells, exercise_of, hidden_eight_nine, many_ways, solved }

test "an exercise is filed under the easiest technique that applies" {
  exercise = exercise_of(many_ways)
  expect exercise.technique() == :pointing
  expect exercise.intended.cells(exercise.grid) == cells("r5c4 r6c4")
  expect exercise_of(hidden_eight_nine).technique() == :hidden_pair
}

test "a position where a digit can just be written in isn't an exercise" {
  expect Exercise.parse("a" + many_ways[1..]) is none
}

test "nor is one that's too hard for every technique" {
  expect Position.parse(beyond_the_nine)?.grid().has_single() == false
  expect Exercise.parse(beyond_the_nine) is none
}

test "nor is one that's finished" {
  expect Position.parse(solved) is not none
  expect Exercise.parse(solved) is none
}
