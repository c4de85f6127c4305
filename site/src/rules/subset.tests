import ./geometry { House }
import ./helpers { grid_of, mark }

const row_1 = House { kind: :row, number: 1 }
const one_and_two = Group { first: 1, second: 2 }

test "two cells with only 1 and 2 take those from the rest of their row" {
  position = grid_of("..3456..." + "789......" + ".".repeat(63))
  pair = Subset { frame: :naked(row_1), things: one_and_two, spots: one_and_two }
  expect find_subsets(position).has(pair)
  expect pair.marks(position)
    == [mark(1, "r1c1"), mark(2, "r1c1"), mark(1, "r1c2"), mark(2, "r1c2")]
  expect pair.aims_at(mark(2, "r1c9"))
  expect not [mark(7, "r1c9"), mark(2, "r1c1"), mark(2, "r3c9")].any(other => pair.aims_at(other))
}

test "two digits with only two places take those from the other digits" {
  position = grid_of("..3......" + "...12...." + "......12." + ".".repeat(54))
  pair = Subset { frame: :hidden(row_1), things: one_and_two, spots: one_and_two }
  expect find_subsets(position).has(pair)
  expect pair.aims_at(mark(9, "r1c2"))
  expect not pair.aims_at(mark(1, "r1c2")) and not pair.aims_at(mark(9, "r1c4"))
}

test "two rows whose 1s are in the same two columns take those from the other rows" {
  position = grid_of(".23.45678" + ".".repeat(18) + ".34.56789" + ".".repeat(45))
  fish = Subset {
    frame: :fish_rows(1),
    things: Group { first: 1, second: 4 },
    spots: Group { first: 1, second: 4 },
  }

  expect find_subsets(position).has(fish)
  expect fish.aims_at(mark(1, "r9c4"))
  expect not fish.aims_at(mark(1, "r4c4")) and not fish.aims_at(mark(1, "r9c5"))
}

test "an empty grid has no subsets" { expect find_subsets(grid_of(".".repeat(81))).is_empty() }
