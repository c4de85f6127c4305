import ./helpers { cells, exercise_of, hidden_eight_nine, many_ways, mark }

// The technique that the answer is accepted as, or else what's wrong with it.
fn outcome(position: Str, erased: Mark, reason: Str) -> Text {
  match judge(exercise_of(position), Answer { mark: erased, cells: cells(reason) }) {
    :accepted(pattern) => pattern.technique().title
    :refused(:other_marks(pattern)) => "{pattern.technique().title}, but for other marks"
    :refused(:true_digit) => "true digit"
    :refused(:too_few_cells) => "too few"
    :refused(:too_many_cells) => "too many"
    :refused(:other_cells) => "other cells"
    :refused(:no_reason) => "no reason"
  }
}

test "every technique that works is accepted, and not only the one intended" {
  expect outcome(many_ways, mark(9, "r9c4"), "r5c4 r6c4") == "Pointing"
  expect outcome(many_ways, mark(9, "r9c4"), "r7c5 r9c5") == "Claiming"
  expect outcome(many_ways, mark(3, "r4c8"), "r4c8 r5c8") == "Hidden pair"
  expect outcome(many_ways, mark(3, "r4c8"), "r5c7 r5c9 r6c8") == "Naked triple"
  expect outcome(many_ways, mark(7, "r1c4"), "r2c4 r2c8 r6c4 r6c8") == "X-wing"
  expect outcome(many_ways, mark(7, "r1c2"), "r2c4 r2c8 r6c4 r6c8 r8c2 r8c4 r8c8") == "Swordfish"
}

test "the order of the cells doesn't matter, and nor does the mark's own cell" {
  expect outcome(many_ways, mark(9, "r9c4"), "r6c4 r9c4 r5c4") == "Pointing"
  expect outcome(hidden_eight_nine, mark(4, "r8c1"), "r8c3") == "Hidden pair"
}

test "a wrong answer is told what's wrong with it" {
  expect outcome(many_ways, mark(9, "r6c4"), "r5c4") == "true digit"
  expect outcome(many_ways, mark(7, "r9c4"), "r5c4 r6c4") == "Pointing, but for other marks"
  expect outcome(many_ways, mark(9, "r9c4"), "r5c4") == "too few"
  expect outcome(many_ways, mark(9, "r9c4"), "r5c4 r6c4 r1c2") == "too many"
  expect outcome(many_ways, mark(9, "r9c4"), "r5c4 r1c2") == "other cells"
  expect outcome(many_ways, mark(3, "r1c2"), "r1c3 r3c1") == "no reason"
}

test "a mark that isn't there can't be erased" {
  expect outcome(many_ways, mark(9, "r1c4"), "r5c4 r6c4") == "Pointing, but for other marks"
}

// Box 7 points twice along column 1: its 4s are in r7c1 and r9c1, and its 5s in r8c1 as well.
const points_twice =
  "cgde9a82faBI6d8c7efhegc29daB3H16E49G94FcBgE18G51D89B6Cda32eFGhIe9G8a4FcBh62I7caed"

test "a near miss is told that it's close, even if its cells make another pattern" {
  expect outcome(points_twice, mark(5, "r1c1"), "r7c1 r8c1 r9c1") == "Pointing"
  expect outcome(points_twice, mark(4, "r1c1"), "r7c1 r9c1") == "Pointing"
  expect outcome(points_twice, mark(5, "r1c1"), "r7c1 r9c1") == "too few"
  expect outcome(points_twice, mark(4, "r1c1"), "r7c1 r8c1 r9c1") == "too many"

  // One cell and the mark's own happen to be a naked pair.
  expect outcome(points_twice, mark(1, "r9c6"), "r9c7 r9c9") == "Pointing"
  expect outcome(points_twice, mark(1, "r9c6"), "r9c7") == "too few"
}
