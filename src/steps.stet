// A step is the difference between two measured cells that share an edge. One damaged value hardly
// shows in a score, which is a mean, but it makes a steep step.
import ./grids { Grid }
import ./smoothness { Degrees }

// The two cells' values, in hundredths of a degree.
pub data Step { low: i16, high: i16 }

// Rows count from the north, and columns from 0°.
pub spec data Place { row: Int, column: Int }

// Returns none if no two measured cells touch.
pub fn steepest(grid: Grid, missing: [i16]) -> Step? {
  proved require grid.width > 0
  claim match result {
    some(step) => step.is_steepest_in(grid, missing)
    none => every a: Place {
      every b: Place { step_between(a, b, grid, missing) is none }
    }
  }

  var found: Step? = none
  for row in 0..grid.cells.size.ceil_div(grid.width) {
    invariant is_steepest_before(found, Place { row, column: 0 }, grid, missing)

    for column in 0..grid.width {
      invariant is_steepest_before(found, Place { row, column }, grid, missing)

      // A cell's steps to the east and south are also those neighbors' steps back to it.
      spec place = Place { row, column }
      prove step_between(place, place.east(grid.width), grid, missing)
        == step_between(place.east(grid.width), place, grid, missing)
      prove step_between(place, place.south(), grid, missing)
        == step_between(place.south(), place, grid, missing)

      here = measured(grid, row, column, missing) else continue
      east = if column + 1 < grid.width { column + 1 } else { 0 }
      if east != column {
        found = steeper(found, here, measured(grid, row, east, missing))
      }

      found = steeper(found, here, measured(grid, row + 1, column, missing))
    }
  }

  // So the loop has met every step, from one of its ends.
  prove every a: Place {
    every b: Place {
      if step_between(a, b, grid, missing) is some(other) {
        step_between(b, a, grid, missing) == other
          and a.row < grid.cells.size.ceil_div(grid.width)
          and (b == a.east(grid.width)
            or b == a.south()
            or a == b.east(grid.width)
            or a == b.south())
      }
    }
  }

  found
}

fn measured(grid: Grid, row: Int, column: Int, missing: [i16]) -> i16? {
  some(some(value)) = grid.cells.get(row * grid.width + column) else return none
  if missing.has(value) { none } else { value }
}

fn steeper(found: Step?, value: i16, neighbor: i16?) -> Step? {
  other = neighbor else return found
  step = Step { low: min(value, other), high: max(value, other) }
  best = found else return step
  if (step.size(), best.low) > (best.size(), step.low) { step } else { best }
}

// A value counts hundredths of a degree, and Degrees counts millionths.
const millionths_per_hundredth = 10_000

pub fn Step.size(self) -> Degrees {
  Degrees.units(millionths_per_hundredth * (Int(@high) - @low))
}

// Both sides are in millionths of a degree, of which a hundredth has 10,000. This doesn't use
// `size` or its constant, so that it can check them.
pub spec fn Step.exceeds(self, limit: Degrees) -> Bool {
  10_000 * (Int(@high) - @low) > limit.units
}

// No two measured neighbors differ by more than the limit.
pub spec fn are_within(limit: Degrees, grid: Grid, missing: [i16]) -> Bool {
  every a: Place {
    every b: Place {
      if step_between(a, b, grid, missing) is some(step) { not step.exceeds(limit) }
    }
  }
}

// The grid has this step. Every other is smaller, or is as big and has no lower value.
pub spec fn Step.is_steepest_in(self, grid: Grid, missing: [i16]) -> Bool {
  any a: Place {
    any b: Place { step_between(a, b, grid, missing) == self }
  }
    and every a: Place {
      every b: Place {
        if step_between(a, b, grid, missing) is some(other) { @outdoes(other) }
      }
    }
}

// It's the steepest of those that lead east or south from the places before `end`, in map order.
spec fn is_steepest_before(found: Step?, end: Place, grid: Grid, missing: [i16]) -> Bool {
  (found is none or any a: Place {
    any b: Place { step_between(a, b, grid, missing) == found }
  })
    and every a: Place {
      every b: Place {
        if (a.row < end.row or (a.row == end.row and a.column < end.column))
            and (b == a.east(grid.width) or b == a.south())
            and step_between(a, b, grid, missing) is some(other) {
          found is some(step) and step.outdoes(other)
        }
      }
    }
}

spec fn Place.east(self, width: Int) -> Place {
  Place { row: @row, column: if @column + 1 < width { @column + 1 } else { 0 } }
}

spec fn Place.south(self) -> Place { Place { row: @row + 1, column: @column } }

spec fn Step.outdoes(self, other: Step) -> Bool {
  lead = (Int(@high) - @low) - (Int(other.high) - other.low)
  lead > 0 or (lead == 0 and @low <= other.low)
}

// It's none unless the two share an edge, and both are measured.
spec fn step_between(a: Place, b: Place, grid: Grid, missing: [i16]) -> Step? {
  if not a.touches(b, grid.width) { return none }
  first = try a.measurement(grid, missing)
  second = try b.measurement(grid, missing)
  Step { low: min(first, second), high: max(first, second) }
}

// The ends of a row meet at 0°, but the poles don't meet.
spec fn Place.touches(self, other: Place, width: Int) -> Bool {
  down = (@row - other.row).abs()
  across = (@column - other.column).abs()
  down + min(across, width - across) == 1
}

// It's none on land, for a marker, and off the map.
spec fn Place.measurement(self, grid: Grid, missing: [i16]) -> i16? {
  if not 0 <= @column < grid.width { return none }
  some(some(value)) = grid.cells.get(@row * grid.width + @column) else return none
  if missing.has(value) { none } else { value }
}
