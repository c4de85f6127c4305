import ./helpers { cells, grid_of, mark }

test "a naked pair that shares a row and a box is a use in each" {
  position = grid_of("..3456..." + "789......" + ".".repeat(63))
  pairs = find_uses(position).filter(pattern => pattern.technique() == :naked_pair)
  expect pairs.map(pair => pair.cells(position)) == [cells("r1c1 r1c2"), cells("r1c1 r1c2")]
  expect pairs.map(pair => pair.erased(position).size) == [6, 6]
  expect pairs.count(pair => pair.erases(position, mark(1, "r1c7"))) == 1
  expect pairs.count(pair => pair.erases(position, mark(1, "r3c3"))) == 1
}

test "a pattern that has nothing left to erase isn't a use" {
  position = grid_of("..3456789" + ".".repeat(72))
  uses = find_uses(position)
  expect uses.map(pattern => pattern.technique()) == [:claiming, :claiming, :naked_pair]
}
