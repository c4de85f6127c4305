import ./helpers { beyond_the_nine, cell, exercise_of, many_ways, solved }

fn start(text: Str) -> Stage {
  Stage.start(Position.parse(text) else panic("not a position"))
}

test "singles are written until none is left, and only those are fresh" {
  stage = start("53Mfg8iab6gb195cdha98cdbe6g8eig6adb34bf8e3gi17aci2dhe6i6aecg28dbhg419fc5cdeb8fa79")
  :solved(position) = stage else panic("not solved")
  expect position.cells_in(:fresh).size == 50 and position.cells_in(:written) == [cell("r1c3")]
  expect Position.parse(position.text()) == position
}

test "a grid that's already full is solved, with nothing written" {
  expect start(solved) is :solved(position) and position.text() == solved
}

test "a puzzle that's too hard for every technique is left as it is" {
  expect start(beyond_the_nine) is :too_hard(position) and position.text() == beyond_the_nine
}

test "the next exercise is filed by the marks that are left" {
  exercise = exercise_of(many_ways)
  :exercise(next) = Stage.after(exercise, exercise.intended) else panic("not an exercise")
  expect next.grid.marks_at(cell("r9c4")) == [3, 4, 7, 8]
  expect next.technique() == :hidden_pair and not next.uses.has(exercise.intended)
  expect next.position.cells_in(:fresh).is_empty()
}
