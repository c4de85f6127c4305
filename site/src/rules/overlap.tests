import ./helpers { grid_of, mark }

// Box 1 is full below its first row, so its 7s, 8s and 9s are all in row 1.
const corner = grid_of("........." + "123......" + "456......" + ".".repeat(54))
const box_1 = House { kind: :box, number: 1 }
const row_1 = House { kind: :row, number: 1 }

test "a box points along the row that has all its 7s" {
  pointing = Overlap { digit: 7, home: box_1, cover: row_1 }
  expect find_overlaps(corner).has(pointing)
  expect pointing.marks(corner) == [mark(7, "r1c1"), mark(7, "r1c2"), mark(7, "r1c3")]
  expect pointing.aims_at(mark(7, "r1c9"))
  expect not pointing.aims_at(mark(7, "r1c3")) and not pointing.aims_at(mark(8, "r1c9"))
}

test "the row doesn't claim those 7s, since it has others" {
  expect not Overlap { digit: 7, home: row_1, cover: box_1 }.holds(corner)
}

test "a digit that's already written in the box points nowhere" {
  expect not Overlap { digit: 1, home: box_1, cover: row_1 }.holds(corner)
}
