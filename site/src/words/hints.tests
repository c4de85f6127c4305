// Follows each hint as a player would, from its words alone, and sees where that leads.
import ../drawing/figure { figure_of }
import ../rules/geometry { Cell, Digit, House, HouseKind, Nine, all_cells }
import ../rules/helpers { banked, cell }
import ../rules/technique { Technique }

// Reads "box 5." or "rows 2, 6 and 8."
fn houses_in(place: Str) -> List<House> {
  kind = HouseKind.all.first_where(it => place.starts_with(it.name)) else panic("no house: {place}")
  place.bytes.filter(byte => byte.is_digit()).map(byte => House { kind, number: Nine(byte - '0') })
}

test "a hint leads to its pattern, in every position of the bank" {
  set_time_limit(120s)
  for exercise in banked(each(Technique.all)) {
    grid = exercise.grid
    for pattern in exercise.uses {
      (hint, cells, erased) = (where_to_look(pattern), pattern.cells(grid), pattern.erased(grid))
      washed = figure_of(pattern, grid, erased[0]).homes
      match pattern.technique() {
        // The digit's marks in those houses are the whole pattern.
        :pointing | :claiming | :x_wing | :swordfish => {
          digit = erased[0].digit
          place = hint.strip_prefix("Look at the {digit}s in ") else panic("{hint}")
          houses = houses_in(place)
          seen = all_cells()
            .filter(it => houses.any(house => house.has(it)) and grid.marks_at(it).has(digit))
          expect seen == cells and washed == houses
        }
        // The pivot is the one cell that lacks the erased digit.
        :y_wing => {
          pivots = cells.filter(it => not grid.marks_at(it).has(erased[0].digit))
          expect pivots.map(pivot => "Start from {pivot.name()}.") == [hint] and washed == []
        }
        // The set, and all that it erases, are in that house.
        else => {
          houses = houses_in(hint.strip_prefix("Look in ") else panic("{hint}"))
          expect houses.size == 1 and washed == houses
          expect (cells + erased.map(mark => mark.cell)).all(it => houses[0].has(it))
        }
      }
    }
  }
}
