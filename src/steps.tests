import sim
import ./worlds { Side }

fn steepest_of(width: Size, cells: [i16?], missing: [i16] = []) -> (i16, i16)? {
  steepest(Grid { width, cells }, missing).map(step => (step.low, step.high))
}

// Land separates cells, and so do a corner and a marker.
expect steepest_of(5, [150, 100, none, 3000, none]) == (100, 150)
expect steepest_of(2, [100, none, none, 3000]) is none
expect steepest_of(5, [150, 100, -999, 3000, none], missing: [-999]) == (100, 150)

// East joins west in the same row, but the poles don't join, and no cell joins itself.
expect steepest_of(3, [125, none, 100]) == (100, 125)
expect steepest_of(3, [none, none, 100, 900, none, none]) is none
expect steepest_of(1, [100, none, 900]) is none

// No mean is taken off the steps between two rows.
expect steepest_of(2, [100, 101, 1100, 1101]) == (100, 1100)

// A tie goes to the lowest value, wherever it is.
expect steepest_of(1, [5, 6, none, -1, -2, none, 3, 4]) == (-2, -1)

expect Step { low: -32_768, high: 32_767 }.size() == 655.35

test "the steepest step matches one found by trying every pair of cells" (
  width: Side,
  height: Side,
) {
  cells = List.filled_by(width * height, _ => sim.one_of([none, some(i16(Sim.below(7) - 3))]))
  missing = List.filled_by(each(0..3), _ => i16(Sim.below(7) - 3))
  var pairs = List<(i16, i16)>()
  for a, first in cells {
    for b, second in cells {
      (some(low), some(high)) = (first, second) else continue
      across = (a % width - b % width).abs()
      if (a / width - b / width).abs() + min(across, width - across) != 1 { continue }
      if not missing.has(low) and not missing.has(high) { pairs.push((low, high)) }
    }
  }

  expect steepest_of(width, cells, missing) == pairs.min_by(((low, high)) => (low - high, low))
}
