// Proves that the page's patterns are just the reasons that a book gives, by turning each into the
// other.
import ./frame { Frame }
import ./geometry { Cell, Digit, House, Mark, Nine }
import ./grid { Grid }
import ./group { Group }
import ./overlap { Overlap }
import ./pattern { Pattern }
import ./reason { Bunch, Few, Fish, Locked, Reason, YWing }
import ./subset { Subset }
import ./wing { Fork, Wing }

// They have the same name and the same cells, and both erase the mark.
pub spec fn agree(reason: Reason, pattern: Pattern, grid: Grid, mark: Mark) -> Bool {
  reason.erases(grid, mark)
    and pattern.erases(grid, mark)
    and reason.technique() == pattern.technique()
    and every cell: Cell { reason.rests_on(grid, cell) == pattern.cells(grid).has(cell) }
}

// The page misses nothing that a book would allow.
pub proof fn each_reason_is_a_pattern(reason: Reason, grid: Grid, mark: Mark) {
  require reason.erases(grid, mark)
  claim agree(reason, pattern_for(reason), grid, mark)

  reason_matches(reason, grid, mark)
}

// And it allows nothing more.
pub proof fn each_pattern_is_a_reason(pattern: Pattern, grid: Grid, mark: Mark) {
  require pattern.erases(grid, mark)
  claim agree(reason_for(pattern), pattern, grid, mark)

  pattern_reads_back(pattern, grid, mark)
  reason_matches(reason_for(pattern), grid, mark)
}

spec fn group_of(numbers: Few<Nine>) -> Group {
  opaque

  claim result.is_in_order() == numbers.are_different()
  claim result.is_pair() == numbers.is_pair()
  claim every number: Nine { result.has(number) == numbers.has(number) }

  match numbers {
    :two(a, b) => Group { first: min(a, b), second: max(a, b) }
    :three(a, b, c) => Group {
      first: min(min(a, b), c),
      second: max(min(a, b), min(max(a, b), c)),
      third: max(max(a, b), c),
    }
  }
}

spec fn places_of(bunch: Bunch) -> Few<Nine> {
  house = bunch.house
  match bunch.cells {
    :two(a, b) => :two(house.place_of(a), house.place_of(b))
    :three(a, b, c) => :three(house.place_of(a), house.place_of(b), house.place_of(c))
  }
}

spec fn naked_subset(bunch: Bunch) -> Subset {
  Subset {
    frame: :naked(bunch.house),
    things: group_of(places_of(bunch)),
    spots: group_of(bunch.digits),
  }
}

spec fn hidden_subset(bunch: Bunch) -> Subset {
  Subset {
    frame: :hidden(bunch.house),
    things: group_of(bunch.digits),
    spots: group_of(places_of(bunch)),
  }
}

spec fn fish_subset(fish: Fish) -> Subset {
  frame: Frame = if fish.is_in_rows { :fish_rows(fish.digit) } else { :fish_columns(fish.digit) }
  Subset { frame, things: group_of(fish.lines), spots: group_of(fish.crossings) }
}

spec fn wing_of(wing: YWing) -> Wing {
  Wing {
    pivot: Fork { cell: wing.pivot, first: wing.a, second: wing.b },
    left: Fork { cell: wing.left, first: wing.a, second: wing.c },
    right: Fork { cell: wing.right, first: wing.b, second: wing.c },
  }
}

pub spec fn pattern_for(reason: Reason) -> Pattern {
  match reason {
    :locked(it) => :overlap(Overlap { digit: it.digit, home: it.home, cover: it.cover })
    :naked(bunch) => :subset(naked_subset(bunch))
    :hidden(bunch) => :subset(hidden_subset(bunch))
    :fish(fish) => :subset(fish_subset(fish))
    :y_wing(wing) => :wing(wing_of(wing))
  }
}

// `Subset.holds` comes down to these two, which are then compared for each kind of frame.
spec fn is_marked(subset: Subset, grid: Grid) -> Bool {
  every thing: Nine {
    if subset.things.has(thing) { not subset.frame.spots_for(grid, thing).is_empty() }
  }
}

spec fn is_confined(subset: Subset, grid: Grid) -> Bool {
  every mark: Mark {
    if grid.has(mark)
        and subset.frame.locate(mark) is some((thing, spot))
        and subset.things.has(thing) {
      subset.spots.has(spot)
    }
  }
}

proof fn subset_holds(subset: Subset, grid: Grid) {
  claim subset.holds(grid)
    == (subset.things.is_in_order()
      and subset.spots.is_in_order()
      and subset.things.is_pair() == subset.spots.is_pair()
      and is_marked(subset, grid)
      and is_confined(subset, grid))

  prove every thing: Nine {
    every spot: Nine {
      subset.frame.locate(subset.frame.mark(thing, spot)) == some((thing, spot))
    }
  }

  prove every thing: Nine {
    if is_confined(subset, grid) and subset.things.has(thing) {
      every spot in subset.frame.spots_for(grid, thing) { subset.spots.has(spot) }
    }
  }
}

// Within a house, a place and a cell are two names for one thing.
proof fn places_match(bunch: Bunch) {
  require bunch.is_well_formed()

  spec places = group_of(places_of(bunch))
  claim every cell: Cell {
    if bunch.house.has(cell) { bunch.house.cell(bunch.house.place_of(cell)) == cell }
  }

  claim places.is_in_order() and places.is_pair() == bunch.cells.is_pair()
  claim every place: Nine {
    places.has(place) == bunch.cells.has(bunch.house.cell(place))
  }

  claim every cell: Cell {
    bunch.cells.has(cell) == (bunch.house.has(cell) and places.has(bunch.house.place_of(cell)))
  }
}

proof fn naked_holds(bunch: Bunch, grid: Grid) {
  require bunch.is_well_formed()
  claim is_marked(naked_subset(bunch), grid) == bunch.cells_are_marked(grid)
  claim is_confined(naked_subset(bunch), grid) == bunch.cells_have_no_others(grid)

  places_match(bunch)
  prove every place: Nine {
    Frame.naked(bunch.house).spots_for(grid, place).is_empty()
      == grid.marks_at(bunch.house.cell(place)).is_empty()
  }
}

proof fn hidden_holds(bunch: Bunch, grid: Grid) {
  require bunch.is_well_formed()
  claim is_marked(hidden_subset(bunch), grid) == bunch.digits_are_marked(grid)
  claim is_confined(hidden_subset(bunch), grid) == bunch.digits_fit_nowhere_else(grid)

  places_match(bunch)
  prove every digit: Digit {
    Frame.hidden(bunch.house).spots_for(grid, digit).is_empty()
      == grid.marks_in(bunch.house, digit).is_empty()
  }
}

proof fn fish_holds(fish: Fish, grid: Grid) {
  claim is_marked(fish_subset(fish), grid) == fish.lines_are_marked(grid)
  claim is_confined(fish_subset(fish), grid) == fish.fits_nowhere_else(grid)

  prove every number: Nine {
    fish_subset(fish).frame.spots_for(grid, number).is_empty()
      == grid.marks_in(fish.line(number), fish.digit).is_empty()
  }
}

// A reason and its pattern erase the same marks, and agree on each of them.
spec fn matches(reason: Reason, grid: Grid, mark: Mark) -> Bool {
  pattern = pattern_for(reason)
  reason.erases(grid, mark) == pattern.erases(grid, mark)
    and if reason.erases(grid, mark) { agree(reason, pattern, grid, mark) }
}

proof fn reason_matches(reason: Reason, grid: Grid, mark: Mark) {
  require if reason is :naked(bunch) | :hidden(bunch) { bunch.is_well_formed() }
  claim matches(reason, grid, mark)

  match reason {
    :locked(locked) => locked_matches(locked, grid, mark)
    :naked(bunch) => naked_matches(bunch, grid, mark)
    :hidden(bunch) => hidden_matches(bunch, grid, mark)
    :fish(fish) => fish_matches(fish, grid, mark)
    :y_wing(wing) => wing_matches(wing, grid, mark)
  }
}

proof fn locked_matches(locked: Locked, grid: Grid, mark: Mark) {
  claim matches(:locked(locked), grid, mark)
}

proof fn naked_matches(bunch: Bunch, grid: Grid, mark: Mark) {
  require bunch.is_well_formed()
  claim matches(:naked(bunch), grid, mark)

  places_match(bunch)
  naked_holds(bunch, grid)
  subset_holds(naked_subset(bunch), grid)

  // Each cell has a mark, which puts it among the pattern's cells.
  prove every cell: Cell {
    if bunch.cells_are_marked(grid) and bunch.cells.has(cell) {
      Pattern.subset(naked_subset(bunch))
        .marks(grid)
        .has(Mark { cell, digit: grid.marks_at(cell)[0] })
    }
  }
}

proof fn hidden_matches(bunch: Bunch, grid: Grid, mark: Mark) {
  require bunch.is_well_formed()
  claim matches(:hidden(bunch), grid, mark)

  places_match(bunch)
  hidden_holds(bunch, grid)
  subset_holds(hidden_subset(bunch), grid)
}

proof fn fish_matches(fish: Fish, grid: Grid, mark: Mark) {
  claim matches(:fish(fish), grid, mark)

  fish_holds(fish, grid)
  subset_holds(fish_subset(fish), grid)
}

proof fn wing_matches(wing: YWing, grid: Grid, mark: Mark) {
  claim matches(:y_wing(wing), grid, mark)
}

spec fn numbers_of(group: Group) -> Few<Nine> {
  if group.is_pair() {
    :two(group.first, group.second)
  } else {
    :three(group.first, group.second, group.last())
  }
}

spec fn bunch_of(house: House, places: Group, digits: Group) -> Bunch {
  (a, b, c) = (house.cell(places.first), house.cell(places.second), house.cell(places.last()))
  Bunch {
    house,
    cells: if places.is_pair() { :two(a, b) } else { :three(a, b, c) },
    digits: numbers_of(digits),
  }
}

spec fn fish_of(subset: Subset, digit: Digit, is_in_rows: Bool) -> Fish {
  Fish { digit, is_in_rows, lines: numbers_of(subset.things), crossings: numbers_of(subset.spots) }
}

pub spec fn reason_for(pattern: Pattern) -> Reason {
  match pattern {
    :overlap(it) => :locked(Locked { digit: it.digit, home: it.home, cover: it.cover })
    :subset(subset) => match subset.frame {
      :naked(house) => :naked(bunch_of(house, subset.things, subset.spots))
      :hidden(house) => :hidden(bunch_of(house, subset.spots, subset.things))
      :fish_rows(digit) => :fish(fish_of(subset, digit, true))
      :fish_columns(digit) => :fish(fish_of(subset, digit, false))
    }
    :wing(wing) => :y_wing(YWing {
      pivot: wing.pivot.cell,
      left: wing.left.cell,
      right: wing.right.cell,
      a: wing.pivot.first,
      b: wing.pivot.second,
      c: wing.digit(),
    })
  }
}

proof fn group_reads_back(group: Group) {
  require group.is_in_order()
  claim group_of(numbers_of(group)) == group
}

// Turning a pattern into a reason and back changes nothing, so `matches` serves both ways.
proof fn pattern_reads_back(pattern: Pattern, grid: Grid, mark: Mark) {
  require pattern.erases(grid, mark)
  claim pattern_for(reason_for(pattern)) == pattern
  claim if reason_for(pattern) is :naked(bunch) | :hidden(bunch) { bunch.is_well_formed() }

  if pattern is :subset(subset) {
    group_reads_back(subset.things)
    group_reads_back(subset.spots)
  }
}
