// Scores how smoothly neighboring ocean cells join. A wrong mask or order shears the rows against
// each other, and puts water from different seas side by side, so it scores higher.
//
// The ocean cools toward the poles however it's read, and by enough to drown those signs. So a step
// from north to south only counts by how far it is from the mean step between its two rows.
import ./masks { Mask, ocean_values }

pub type Degrees = Decimal(6)

// The root mean square of the steps across the joins, or 0 if there are no steps.
pub data Score { degrees: Degrees, has_steps: Bool }

// Every pair of ocean cells that share an edge. A file is scored thousands of times, so the pairs
// are found once and kept in long runs, which are compared as vectors.
pub type Joins { east_west: Pairs, north_south_by_row: List<Pairs> }
type Pairs { runs: List<Run> = [], count: Size = 0 }

// Ocean cell `first + k` joins ocean cell `second + k`, for each k below `size`.
type Run { first: Size, second: Size, size: Size }

// The ocean cells with their markers blanked out. A measured cell has a weight of 1, and a marker
// has a weight and a value of 0. A list of optionals couldn't be compared as vectors.
type Measurements { values: List<i16>, weights: List<i16> }

// Totals of the temperature steps across some joins, in hundredths of a degree.
type StepTotals { count: Int, sum: Int, squares: Int }

pub fn Joins.of(mask: Mask) -> Joins {
  var east_west = Pairs {}, north_south_by_row = List<Pairs>()
  for row in 0..mask.height {
    west = row * mask.width
    east = west + mask.width - 1
    for cell in west..east { east_west.add(mask, cell, cell + 1) }

    // The ends of a row meet at 0°. In a narrower mask they're one cell, or already a pair.
    if mask.width > 2 { east_west.add(mask, east, west) }
    if row > 0 {
      var north_south = Pairs {}
      for cell in west..=east { north_south.add(mask, cell - mask.width, cell) }
      if north_south.count > 0 { north_south_by_row.push(north_south) }
    }
  }

  Joins { east_west, north_south_by_row }
}

// `values` has the ocean cells in map order, in hundredths of a degree. Any that's in `missing` is
// a marker for "not measured", and the steps to and from it are left out.
pub fn Joins.score(self, values: [i16], missing: [i16]) -> Score {
  if missing.is_empty() { return @score_by(pairs => pairs.step_totals(values)) }
  @score_measured(Measurements.of(values, missing))
}

// The score of a grid on this mask.
pub spec fn grid_score(mask: Mask, cells: [i16?], missing: [i16]) -> Score {
  require mask.outlines(cells)

  Joins.of(mask).score(ocean_values(cells), missing)
}

// Two grids whose markers are in the same cells score the same, whichever numbers those are.
pub proof fn markers_score_alike(
  joins: Joins,
  a: [i16],
  a_missing: [i16],
  b: [i16],
  b_missing: [i16],
) {
  require not a_missing.is_empty() and not b_missing.is_empty() and a.size == b.size
  require every at in 0..a.size {
    if a_missing.has(a[at]) {
      b_missing.has(b[at])
    } else {
      a[at] == b[at] and not b_missing.has(b[at])
    }
  }

  claim if joins.score(a, a_missing) returns first and joins.score(b, b_missing) returns second {
    first == second
  }
}

simd fn Measurements.of(stored: [i16], missing: [i16]) -> Measurements {
  claim result.weights == stored.map(value => if missing.has(value) { 0 } else { 1 })
  claim result.values == stored.map(value => if missing.has(value) { 0 } else { value })

  var weights = List.filled(stored.size, i16(1))
  for marker in missing {
    for at in 0..stored.size {
      weights[at] = if stored[at] == marker { 0 } else { weights[at] }
    }
  }

  values = List.filled_by(stored.size, at => if weights[at] == 0 { 0 } else { stored[at] })
  Measurements { values, weights }
}

fn Joins.score_measured(self, measured: Measurements) -> Score {
  @score_by(pairs => pairs.measured_step_totals(measured))
}

fn Joins.score_by(self, totals_across: fn(Pairs) -> StepTotals) -> Score {
  east_west = totals_across(@east_west)
  var squares = F64(east_west.squares), count = east_west.count
  for pairs in @north_south_by_row {
    north_south = totals_across(pairs)
    if north_south.count == 0 { continue }
    squares += north_south.squares_about_mean()
    count += north_south.count
  }

  if count == 0 { return Score { degrees: 0, has_steps: false } }
  degrees = Degrees.from_float((squares / F64(count)).sqrt() / 100.0, :half_even)
    else panic("two values differ by less than 656 degrees")
  Score { degrees, has_steps: true }
}

fn Pairs.add(edit self, mask: Mask, cell: Int, neighbor: Int) {
  if not (mask.is_ocean[cell] and mask.is_ocean[neighbor]) { return }
  first = mask.ocean_before(cell)
  second = mask.ocean_before(neighbor)
  @count += 1
  if edit @runs.last() is some(run)
      and first == run.first + run.size
      and second == run.second + run.size {
    run.size += 1
  } else {
    @runs.push(Run { first, second, size: 1 })
  }
}

// The subtraction is done in integers, so that rounding can't make the result negative.
fn StepTotals.squares_about_mean(self) -> F64 {
  F64(i128(@squares) * @count - i128(@sum) * @sum) / F64(@count)
}

simd fn Pairs.step_totals(self, values: [i16]) -> StepTotals {
  var sum = 0, squares = 0
  for run in @runs {
    first = values[run.first..][..run.size]
    second = values[run.second..][..run.size]
    for at in 0..run.size {
      step = Int(first[at]) - second[at]
      sum += step
      squares += step * step
    }
  }

  StepTotals { count: @count, sum, squares }
}

simd fn Pairs.measured_step_totals(self, measured: Measurements) -> StepTotals {
  var count = 0, sum = 0, squares = 0
  for run in @runs {
    first = measured.values[run.first..][..run.size]
    second = measured.values[run.second..][..run.size]
    first_weights = measured.weights[run.first..][..run.size]
    second_weights = measured.weights[run.second..][..run.size]
    for at in 0..run.size {
      weight = first_weights[at] & second_weights[at]
      step = if weight == 0 { 0 } else { Int(first[at]) - second[at] }
      count += weight
      sum += step
      squares += step * step
    }
  }

  StepTotals { count, sum, squares }
}
