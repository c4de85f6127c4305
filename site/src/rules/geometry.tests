test "box 6 is the middle one on the right" {
  expect House { kind: :box, number: 6 }.cells().map(cell => cell.name()).join(" ")
    == "r4c7 r4c8 r4c9 r5c7 r5c8 r5c9 r6c7 r6c8 r6c9"
}

test "a cell sees twenty others" (cell: Cell) {
  expect all_cells().count(other => cell.sees(other)) == 20
}

test "cells see each other just when they share a house" (a: Cell, b: Cell) {
  is_shared = all_houses().any(house => house.cells().has(a) and house.cells().has(b))
  expect a.sees(b) == (is_shared and a != b)
}

test "a cell is read back from its name" (cell: Cell) { expect Cell.parse(cell.name()) == cell }
