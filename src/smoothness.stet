// Scores how smoothly neighboring ocean cells join. A wrong mask or order shears the rows against
// each other, and puts water from different seas side by side, so it scores higher.
//
// The ocean cools toward the poles however it's read, and by enough to drown those signs. So a step
// from north to south only counts by how far it is from the mean step between its two rows.
import ./masks { Mask, ocean_values }

pub type Degrees = Decimal(6)

// Every pair of ocean cells that share an edge. A file is scored thousands of times, so the pairs
// are found once and kept in long runs, which are compared as vectors.
pub type Joins { east_west: Pairs, north_south_by_row: List<Pairs> }
type Pairs { runs: List<Run> = [], count: Size = 0 }

// Ocean cell `first + k` joins ocean cell `second + k`, for each k below `size`.
type Run { first: Size, second: Size, size: Size }

// Totals of the temperature steps across some joins, in hundredths of a degree.
type Steps { sum: Int, squares: Int }

pub fn Joins.of(mask: Mask) -> Joins {
  var east_west = Pairs {}, north_south_by_row = List<Pairs>()
  for row in 0..mask.height {
    west = row * mask.width
    east = west + mask.width - 1
    for cell in west..east { east_west.add(mask, cell, cell + 1) }

    // The ends of a row meet at 0°. In a narrower mask they're one cell, or already a pair.
    if mask.width > 2 { east_west.add(mask, east, west) }
    if row > 0 {
      var north_south = Pairs {}
      for cell in west..=east { north_south.add(mask, cell - mask.width, cell) }
      if north_south.count > 0 { north_south_by_row.push(north_south) }
    }
  }

  Joins { east_west, north_south_by_row }
}

// Returns the root mean square of the steps across the joins, or 0 if there are no joins. `values`
// has the ocean cells in map order, in hundredths of a degree.
pub fn Joins.score(self, values: [i16]) -> Degrees {
  var squares = F64(@east_west.steps(values).squares), count: Int = @east_west.count
  for pairs in @north_south_by_row {
    squares += pairs.squares_about_mean(values)
    count += pairs.count
  }

  if count == 0 { return 0 }
  Degrees.from_float((squares / F64(count)).sqrt() / 100.0, :half_even)
    else panic("two values differ by less than 656 degrees")
}

// The score of a grid on this mask.
pub spec fn grid_score(mask: Mask, cells: [i16?]) -> Degrees {
  require mask.outlines(cells)

  Joins.of(mask).score(ocean_values(cells))
}

fn Pairs.add(edit self, mask: Mask, cell: Int, neighbor: Int) {
  if not (mask.is_ocean[cell] and mask.is_ocean[neighbor]) { return }
  first = mask.ocean_before(cell)
  second = mask.ocean_before(neighbor)
  @count += 1
  if edit @runs.last() is some(run)
      and first == run.first + run.size
      and second == run.second + run.size {
    run.size += 1
  } else {
    @runs.push(Run { first, second, size: 1 })
  }
}

// The subtraction is done in integers, so that rounding can't make the result negative.
fn Pairs.squares_about_mean(self, values: [i16]) -> F64 {
  steps = @steps(values)
  F64(i128(steps.squares) * @count - i128(steps.sum) * steps.sum) / F64(@count)
}

simd fn Pairs.steps(self, values: [i16]) -> Steps {
  var sum = 0, squares = 0
  for run in @runs {
    first = values[run.first..][..run.size]
    second = values[run.second..][..run.size]
    for at in 0..run.size {
      step = Int(first[at]) - second[at]
      sum += step
      squares += step * step
    }
  }

  Steps { sum, squares }
}
