// An argument, in words.
import ../rules/geometry { Mark }
import ../rules/grid { Grid }
import ../rules/pattern { Pattern }
import ../rules/subset { Subset }
import ../rules/wing { Wing }
import ./phrases { cell_names, mark_name, numbers }

pub fn explain(pattern: Pattern, grid: Grid) -> Text {
  cells = pattern.cells(grid)
  match pattern {
    :overlap(overlap) => {
      (digit, home, cover) = (overlap.digit, overlap.home.name(), overlap.cover.name())
      "In {home}, the {digit} has to go in {cell_names(cells, conjunction: "or")}. "
        + "Those are in {cover} too, so no other cell of {cover} can have it."
    }
    :subset(subset) => explain_subset(subset, cell_names(cells))
    :wing(wing) => explain_wing(wing)
  }
}

fn explain_subset(subset: Subset, cells: Str) -> Text {
  (things, spots) = (numbers(subset.things), numbers(subset.spots))
  match subset.frame {
    :naked(house) =>
      "Between them, {cells} have only {spots}. So they use up those digits in {house.name()}."
    :hidden(house) => "In {house.name()}, the digits {things} only fit in {cells}. That leaves no room in those cells for anything else."
    :fish_rows(digit) => "In rows {things}, the {digit} only fits in columns {spots}. So those rows use up the {digit}s of those columns."
    :fish_columns(digit) => "In columns {things}, the {digit} only fits in rows {spots}. So those columns use up the {digit}s of those rows."
  }
}

fn explain_wing(wing: Wing) -> Text {
  (pivot, left, right, digit) =
    (wing.pivot, wing.left.cell.name(), wing.right.cell.name(), wing.digit())
  "If {pivot.cell.name()} is {pivot.first}, then {left} is {digit}. If it's {pivot.second}, then {right} is {digit}. "
    + "Either way, a cell that sees both {left} and {right} can't be {digit}."
}

pub fn conclusion(pattern: Pattern, grid: Grid, erased: Mark) -> Text {
  others = pattern.erased(grid).size - 1
  rest = if others == 0 { "" } else { ", and {others.with_noun("other mark")}" }
  "That erases {mark_name(erased)}{rest}."
}
