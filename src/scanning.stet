// The orders in which a writer could have scanned a mask's cells, and how to undo them.
import ./masks { Mask }

pub type RowOrder = southward | northward
pub type RowDirection = eastward | westward

// Each row's scan leaves from the western edge of the column `start`, and goes round the globe.
// So that column comes first in an eastward scan, and last in a westward one.
pub data Order { rows: RowOrder = :southward, direction: RowDirection = :eastward, start: Size = 0 }

pub type Angle = Decimal(6)
pub type Longitude = Angle where -360 <= it <= 360, "must be from -360 to 360"

const full_circle: Angle = 360

// Lists the orders that start at any of these longitudes, or at every column if there are none.
pub fn orders(mask: Mask, starts: [Longitude]) -> List<Order> {
  var found = List<Order>()
  for direction in RowDirection.all {
    columns = if starts.is_empty() {
      List.filled_by(mask.width, column => column)
    } else {
      starts.map(start => nearest_edge(start, mask.width, direction))
    }

    for start in distinct_starts(mask, columns) {
      for rows in RowOrder.all { found.push(Order { rows, direction, start }) }
    }
  }

  found
}

// Returns the degrees east at which each row's scan begins.
pub fn Order.start_longitude(self, mask: Mask) -> Angle {
  (full_circle * @start).div(mask.width, :half_even)
}

// Returns the column whose western edge is nearest. From the very middle of a cell, it picks the
// edge that makes that cell the first one scanned.
fn nearest_edge(longitude: Longitude, width: Int, direction: RowDirection) -> Int {
  rounding: Round = match direction {
    :eastward => :half_down
    :westward => :half_up
  }

  edge = (longitude + full_circle).units.mul_div(width, full_circle.units, rounding)
    else panic("an edge is at most twice the width")
  edge % width
}

// Starts that have only land between them visit the ocean in the same sequence. They're one order,
// which would tie with itself if it were tried twice, so this keeps just the first of them.
fn distinct_starts(mask: Mask, columns: [Int]) -> List<Int> {
  var first_by_shore = Map<Int?, Int>()
  for column in columns {
    _ = first_by_shore.get_or_insert(mask.next_ocean_column(column), column)
  }

  first_by_shore.values()
}

// Takes values that were stored in this order, and returns them in map order.
pub fn Order.undo(self, mask: Mask, stored: [i16]) -> List<i16> {
  proved require stored.size == mask.ocean_count()
  claim is_permutation(result, stored)

  var values = List<i16>()
  values.reserve(stored.size)
  for row in 0..mask.height {
    invariant values.size == mask.ocean_before(row * mask.width) and values.size <= stored.size
    invariant if @rows is :southward { is_permutation(values, stored[..values.size]) }
    invariant if @rows is :northward { is_permutation(values, stored[stored.size - values.size..]) }

    first = mask.ocean_before(row * mask.width)
    end = mask.ocean_before((row + 1) * mask.width)
    stored_row = match @rows {
      :southward => stored[first..end]
      :northward => stored[stored.size - end..stored.size - first]
    }

    west_of_start = mask.ocean_before(row * mask.width + @start) - first
    add_row(edit values, stored_row, @direction, west_of_start)
  }

  values
}

// Adds a row's values from west to east, given how many of them lie west of where its scan began.
simd fn add_row(edit values: List<i16>, row: [i16], direction: RowDirection, west_of_start: Int) {
  claim is_permutation(values, old values + row)

  match direction {
    :eastward => {
      values.extend(row[row.size - west_of_start..])
      values.extend(row[..row.size - west_of_start])
    }
    :westward => {
      values.append(row[..west_of_start].reversed())
      values.append(row[west_of_start..].reversed())
    }
  }
}
