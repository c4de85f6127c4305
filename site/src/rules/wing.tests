import ./helpers { cell, grid_of, mark }

// r1c1 is 1 or 2, r1c5 is 1 or 3, and r3c3 is 2 or 3.
const rows = [".456.789.", ".........", "67.4.895.", "3........", "....2....", "..1......"]

const three_forks = Wing {
  pivot: Fork { cell: cell("r1c1"), first: 1, second: 2 },
  left: Fork { cell: cell("r1c5"), first: 1, second: 3 },
  right: Fork { cell: cell("r3c3"), first: 2, second: 3 },
}

test "a wing takes its digit from the cells that see both of its ends" {
  expect find_wings(grid_of(rows.join("") + ".".repeat(27))).has(three_forks)
  expect three_forks.aims_at(mark(3, "r3c5"))
  expect not three_forks.aims_at(mark(1, "r3c5"))
  expect not three_forks.aims_at(mark(3, "r2c5")) and not three_forks.aims_at(mark(3, "r3c9"))
}

test "a third mark in one of its cells breaks a wing" {
  expect not three_forks.holds(grid_of(rows[..5].join("") + ".".repeat(36)))
}
