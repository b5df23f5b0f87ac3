// A step is the difference between two measured cells that share an edge. One damaged value hardly
// shows in a score, which is a mean, but it makes a steep step.
import ./grids { Grid }
import ./smoothness { Degrees }

// The two cells' values, in hundredths of a degree.
pub data Step { low: i16, high: i16 }

// Rows count from the north, and columns from 0°.
pub spec data Place { row: Int, column: Int }

// No two measured neighbors differ by more than the limit.
pub spec fn are_within(limit: Degrees, grid: Grid, missing: [i16]) -> Bool {
  every a: Place {
    every b: Place {
      if step_between(a, b, grid, missing) is some(step) {
        10_000 * (Int(step.high) - step.low) <= limit.units
      }
    }
  }
}

// It's none unless the two share an edge, and both are measured.
spec fn step_between(a: Place, b: Place, grid: Grid, missing: [i16]) -> Step? {
  if not a.touches(b, grid.width) { return none }
  first = try a.measurement(grid, missing)
  second = try b.measurement(grid, missing)
  Step { low: min(first, second), high: max(first, second) }
}

// The ends of a row meet at 0°, but the poles don't meet.
spec fn Place.touches(self, other: Place, width: Int) -> Bool {
  down = (@row - other.row).abs()
  across = (@column - other.column).abs()
  down + min(across, width - across) == 1
}

// It's none on land, for a marker, and off the map.
spec fn Place.measurement(self, grid: Grid, missing: [i16]) -> i16? {
  if not 0 <= @column < grid.width { return none }
  some(some(value)) = grid.cells.get(@row * grid.width + @column) else return none
  if missing.has(value) { none } else { value }
}
