// Scores how smoothly neighboring ocean cells join. A wrong mask or order shears the rows against
// each other, and puts water from different seas side by side, so it scores higher.
import ./masks { Mask }

pub type Degrees = Decimal(6)

// Every pair of ocean cells that share an edge. A file is scored thousands of times, so the pairs
// are found once and kept in long runs, which are compared as vectors.
pub type Joins { runs: List<Run> = [], count: Size = 0 }

// Ocean cell `first + k` joins ocean cell `second + k`, for each k below `size`.
type Run { first: Size, second: Size, size: Size }

pub fn Joins.of(mask: Mask) -> Joins {
  var joins = Joins {}
  for row in 0..mask.height {
    west = row * mask.width
    east = west + mask.width - 1
    for cell in west..east { joins.add(mask, cell, cell + 1) }

    // The ends of a row meet at 0°. In a narrower mask they're one cell, or already a pair.
    if mask.width > 2 { joins.add(mask, east, west) }
    if row > 0 {
      for cell in west..=east { joins.add(mask, cell - mask.width, cell) }
    }
  }

  joins
}

// Returns the mean temperature difference across the joins, or 0 if there are none. `values` has
// the ocean cells in map order, in hundredths of a degree.
pub fn Joins.score(self, values: [i16]) -> Degrees {
  if @count == 0 { return 0 }
  hundredths = @runs.sum(run => {
    total_difference(values[run.first..][..run.size], values[run.second..][..run.size])
  })

  Degrees.from_ratio(hundredths, 100 * @count, :half_even)
    else panic("two values differ by less than 656 degrees")
}

fn Joins.add(edit self, mask: Mask, cell: Int, neighbor: Int) {
  if not (mask.is_ocean[cell] and mask.is_ocean[neighbor]) { return }
  first = mask.ocean_before(cell)
  second = mask.ocean_before(neighbor)
  @count += 1
  if edit @runs.last() is some(run)
      and first == run.first + run.size
      and second == run.second + run.size {
    run.size += 1
  } else {
    @runs.push(Run { first, second, size: 1 })
  }
}

simd fn total_difference(first: [i16], second: [i16]) -> Int {
  require first.size == second.size

  var total = 0
  for at in 0..first.size { total += (i32(first[at]) - i32(second[at])).abs() }
  total
}
