import ./geometry { HouseKind, all_houses }
import ./helpers { cell, grid_of }

const classic = "53..7....6..195....98....6.8...6...34..8.3..17...2...6.6....28....419..5....8..79"

test "a cell is marked with the digits that its row, column and box leave" {
  grid = grid_of(classic)
  expect grid.marks_at(cell("r1c3")) == [1, 2, 4]
  expect grid.marks_at(cell("r9c7")) == [1, 3, 4, 6]
  expect grid.marks_at(cell("r1c1")).is_empty()
}

test "a digit that's alone in its cell is a single" {
  expect grid_of("1234567.." + ".".repeat(72)).has_single() == false
  expect grid_of("12345678." + ".".repeat(72)).has_single()
}

test "so is one that's alone in a house" {
  grid = grid_of(".23......" + "...1....." + "......1.." + ".".repeat(54))
  expect grid.marks_at(cell("r1c1")).size == 7
  expect grid.has_single()
}

test "a row, a column or a box is enough on its own" {
  (kind, rows) = each(
    (HouseKind.row, "..2345... ......... ......1.. .1......."),
    (HouseKind.column, "...1..... ......... 2........ 3........ 4........ 5........ ..1......"),
    (HouseKind.box, ".6....... 23....... 45....... ..1......"),
  )

  grid = grid_of(rows.replace(" ", "").pad_end(81, fill: '.'))
  expect grid.has_single()
  lonely = all_houses().filter(house => grid.marks_in(house, 1).size == 1)
  expect lonely.map(house => house.kind) == [kind]
}
