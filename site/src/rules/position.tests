import ./helpers { cell, exercise_of, hidden_eight_nine }

const sample = "53Dfg8iab6gb195cdha98cdbe6g8eig6adb34bf8e3gi17aci2dhe6i6aecg28dbhg419fc5cdeb8fa79"

test "a position shows its printed and written digits, and hides the rest" {
  position = Position.parse(sample) else panic("the sample is valid")
  grid = position.grid()
  expect position.ink_at(cell("r1c2")) == :printed and grid.digit_at(cell("r1c2")) == 3
  expect position.ink_at(cell("r1c3")) == :written and grid.digit_at(cell("r1c3")) == 4
  expect grid.digit_at(cell("r1c4")) is none and position.solution.at(cell("r1c4")) == 6
  expect position.text() == sample
}

test "text that isn't a whole, lawful solution is refused" {
  expect Position.parse("") is none
  expect Position.parse(sample + "1") is none
  expect Position.parse("." + sample[1..]) is none
  expect Position.parse("3" + sample[1..]) is none
}

test "an argument's marks all go, and stay gone when the position is read back" {
  exercise = exercise_of(hidden_eight_nine)
  position = exercise.position.after_erasing(exercise.intended)
  grid = position.grid()
  expect grid.marks_at(cell("r8c1")) == [8, 9] and grid.marks_at(cell("r8c3")) == [8, 9]
  expect grid.all_marks().size == exercise.grid.all_marks().size - 6
  expect position.text() == "{hidden_eight_nine} 4r8c1 5r8c1 6r8c1 1r8c3 4r8c3 5r8c3"
  expect Position.parse(position.text()) == position
}

test "text that erases a true digit, or something that isn't a mark, is refused" {
  expect Position.parse("{sample} 2r1c4") is not none
  word = each("6r1c4", "0r1c4", "2r0c4", "2r1c", "2r1c44", "2R1c4", "2r1C4", "23r1c4", "r1c4")
  expect Position.parse("{sample} {word}") is none
}
