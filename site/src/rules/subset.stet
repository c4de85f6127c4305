// Naked sets, hidden sets and fish. They're one argument seen in three ways: if two things have
// only two spots between them, or three have three, then nothing else can have those spots.
import ./frame { Frame, all_frames }
import ./geometry { Mark, Nine, one_to_nine }
import ./grid { Grid }
import ./group { Group, groups_among }
import ./solution { Solution }

// The `things` use up the `spots`.
pub data Subset { frame: Frame, things: Group, spots: Group }

pub fn Subset.holds(self, grid: Grid) -> Bool {
  @things.is_in_order()
    and @spots.is_in_order()
    and @things.is_pair() == @spots.is_pair()
    and is_confined(@frame.spots_for(grid, @things.first), @spots)
    and is_confined(@frame.spots_for(grid, @things.second), @spots)
    and is_confined(@frame.spots_for(grid, @things.last()), @spots)
}

// A thing that has no marks is already settled, and takes no part.
fn is_confined(marked: [Nine], spots: Group) -> Bool {
  not marked.is_empty() and marked.all(spot => spots.has(spot))
}

pub fn Subset.aims_at(self, mark: Mark) -> Bool {
  (thing, spot) = @frame.locate(mark) else return false
  @spots.has(spot) and not @things.has(thing)
}

pub fn Subset.marks(self, grid: Grid) -> List<Mark> {
  claim every mark: Mark {
    result.has(mark) == (grid.has(mark) and @is_of_a_thing(mark))
  }

  var marks = List<Mark>()
  things = @things.members()
  for at, thing in things {
    invariant every mark: Mark {
      marks.has(mark)
        == (grid.has(mark) and @frame.locate(mark) is some((owner, _)) and things[..at].has(owner))
    }

    marks.append(@frame.marks_for(grid, thing))
  }

  marks
}

spec fn Subset.is_of_a_thing(self, mark: Mark) -> Bool {
  @frame.locate(mark) is some((thing, _)) and @things.has(thing)
}

pub fn find_subsets(grid: Grid) -> List<Subset> {
  claim every subset: Subset { result.has(subset) == subset.holds(grid) }

  frames = all_frames()
  var found = List<Subset>()
  for at, frame in frames {
    invariant every subset: Subset {
      found.has(subset) == (frames[..at].has(subset.frame) and subset.holds(grid))
    }

    found.append(subsets_in(grid, frame))
  }

  found
}

fn subsets_in(grid: Grid, frame: Frame) -> List<Subset> {
  claim every subset: Subset {
    result.has(subset) == (subset.frame == frame and subset.holds(grid))
  }

  marked = List.filled_by(9, index => frame.spots_for(grid, index + 1))
  groups = groups_among(one_to_nine)
  var found = List<Subset>()
  for at, spots in groups {
    invariant every subset: Subset {
      found.has(subset)
        == (subset.frame == frame and groups[..at].has(subset.spots) and subset.holds(grid))
    }

    found.append(things_confined_to(spots, marked).map(things => Subset { frame, things, spots }))
  }

  found
}

// `marked` has each thing's spots.
fn things_confined_to(spots: Group, marked: [List<Nine>]) -> List<Group> {
  proved require marked.size == 9
  claim every things: Group {
    result.has(things)
      == (things.is_in_order()
        and things.is_pair() == spots.is_pair()
        and is_confined(marked[things.first - 1], spots)
        and is_confined(marked[things.second - 1], spots)
        and is_confined(marked[things.last() - 1], spots))
  }

  confined = one_to_nine.filter(thing => is_confined(marked[thing - 1], spots))
  groups_among(confined).filter(things => things.is_pair() == spots.is_pair())
}

pub proof fn Subset.spares_the_answer(self, grid: Grid, solution: Solution, mark: Mark) {
  require grid.leads_to(solution) and @holds(grid) and @aims_at(mark)
  claim not solution.has(mark)

  (intruder, spot) = @frame.locate(mark) else return
  if not solution.has(mark) { return }

  // Each of the things ends up on one of the group's spots.
  @stays_confined(grid, solution, @things.first)
  @stays_confined(grid, solution, @things.second)  // In a pair, this is also the last.
  @stays_confined(grid, solution, @things.last())

  // They end up on different ones, and so fill them all.
  prove every x: Nine {
    every y: Nine {
      if @frame.true_spot(solution, x) == @frame.true_spot(solution, y) { x == y }
    }
  }

  // So one of them would share the intruder's spot.
  @frame.no_spot_is_shared(solution, intruder, @taker(solution, spot), spot)
}

// The one of the things that ends up on this spot.
spec fn Subset.taker(self, solution: Solution, spot: Nine) -> Nine {
  if @frame.true_spot(solution, @things.first) == spot { return @things.first }
  if @frame.true_spot(solution, @things.second) == spot { @things.second } else { @things.last() }
}

proof fn Subset.stays_confined(self, grid: Grid, solution: Solution, thing: Nine) {
  require grid.leads_to(solution) and is_confined(@frame.spots_for(grid, thing), @spots)
  claim @spots.has(@frame.true_spot(solution, thing))

  @frame.true_spot_is_marked(grid, solution, thing, @frame.spots_for(grid, thing)[0])
}
