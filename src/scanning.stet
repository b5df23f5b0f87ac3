// The orders in which a writer could have scanned a mask's cells, and how to undo them.
import ./masks { Mask, ocean_values, ocean_in }

part proofs/scanning

pub type RowOrder = southward | northward
pub type RowDirection = eastward | westward

// Each row's scan leaves from the western edge of the column `start`, and goes round the globe.
// So that column comes first in an eastward scan, and last in a westward one.
pub data Order { rows: RowOrder = :southward, direction: RowDirection = :eastward, start: Size = 0 }

pub type Angle = Decimal(6)
pub type Longitude = Angle where -360 <= it <= 360, "must be from -360 to 360"

const full_circle: Angle = 360

// Lists the orders that start at any of these longitudes, or at every column if there are none.
pub fn orders(mask: Mask, starts: [Longitude]) -> List<Order> {
  claim every order in result { order.start < mask.width }

  var found = List<Order>()
  for direction in RowDirection.all {
    columns = if starts.is_empty() {
      List.filled_by(mask.width, column => column)
    } else {
      starts.map(start => nearest_edge(start, mask.width, direction))
    }

    for start in distinct_starts(mask, columns) {
      for rows in RowOrder.all { found.push(Order { rows, direction, start }) }
    }
  }

  found
}

// Returns the degrees east at which each row's scan begins.
pub fn Order.start_longitude(self, mask: Mask) -> Angle {
  (full_circle * @start).div(mask.width, :half_even)
}

// Returns the column whose western edge is nearest. From the very middle of a cell, it picks the
// edge that makes that cell the first one scanned.
fn nearest_edge(longitude: Longitude, width: Int, direction: RowDirection) -> Int {
  rounding: Round = match direction {
    :eastward => :half_down
    :westward => :half_up
  }

  edge = (longitude + full_circle).units.mul_div(width, full_circle.units, rounding)
    else panic("an edge is at most twice the width")
  edge % width
}

// Starts that have only land between them visit the ocean in the same sequence. They're one order,
// which would tie with itself if it were tried twice, so this keeps just the first of them.
fn distinct_starts(mask: Mask, columns: [Int]) -> List<Int> {
  var first_by_shore = Map<Int?, Int>()
  for column in columns {
    _ = first_by_shore.get_or_insert(mask.next_ocean_column(column), column)
  }

  first_by_shore.values()
}

// What a writer stores for these cells, which are in map order, with none on land.
pub spec fn Order.scan(self, cells: [i16?], width: Int) -> [i16] {
  require @start < width
  decreases cells.size

  if cells.size < width { return [] }
  above = @scan(cells[..cells.size - width], width)
  last = @scan_row(cells[cells.size - width..])
  match @rows {
    :southward => above + last
    :northward => last + above
  }
}

pub spec fn Order.scan_row(self, row: [i16?]) -> [i16] {
  require @start < row.size

  from_start = row[@start..] + row[..@start]
  match @direction {
    :eastward => ocean_values(from_start)
    :westward => ocean_values(from_start).reversed()
  }
}

// No shuffle of a grid's values scans to the same file, so the file and the order fix the grid.
pub proof fn only_one_grid_scans_to_a_file(order: Order, a: [i16?], b: [i16?], mask: Mask) {
  require order.start < mask.width and mask.outlines(a) and mask.outlines(b)
  require order.scan(a, mask.width) == order.scan(b, mask.width)
  claim a == b

  scan_is_pack(order, a, mask.is_ocean, mask.width)
  scan_is_pack(order, b, mask.is_ocean, mask.width)
  pack_loses_nothing(
    order,
    mask.is_ocean,
    mask.width,
    mask.height,
    ocean_values(a),
    ocean_values(b),
  )
  same_values_same_cells(a, b, mask.is_ocean)
}

// Takes values that were stored in this order, and returns them in map order.
pub fn Order.undo(self, mask: Mask, stored: [i16]) -> List<i16> {
  proved require stored.size == mask.ocean_count() and @start < mask.width
  claim is_permutation(result, stored)
  claim @pack(mask.is_ocean, mask.width, result) == stored

  var values = List<i16>()
  values.reserve(stored.size)
  for row in 0..mask.height {
    invariant values.size == mask.ocean_before(row * mask.width) and values.size <= stored.size
    invariant if @rows is :southward { is_permutation(values, stored[..values.size]) }
    invariant if @rows is :northward { is_permutation(values, stored[stored.size - values.size..]) }
    invariant @pack(mask.is_ocean[..row * mask.width], mask.width, values) == match @rows {
      :southward => stored[..values.size]
      :northward => stored[stored.size - values.size..]
    }

    first = mask.ocean_before(row * mask.width)
    end = mask.ocean_before((row + 1) * mask.width)
    stored_row = match @rows {
      :southward => stored[first..end]
      :northward => stored[stored.size - end..stored.size - first]
    }

    west_of_start = mask.ocean_before(row * mask.width + @start) - first
    add_row(edit values, stored_row, @direction, west_of_start)
  }

  values
}

// Adds a row's values from west to east, given how many of them lie west of where its scan began.
simd fn add_row(edit values: List<i16>, row: [i16], direction: RowDirection, west_of_start: Int) {
  claim is_permutation(values, old values + row)
  claim 0 <= west_of_start <= row.size and values[..old values.size] == old values
  claim turned(values[old values.size..], direction, west_of_start) == row

  match direction {
    :eastward => {
      values.extend(row[row.size - west_of_start..])
      values.extend(row[..row.size - west_of_start])
    }
    :westward => {
      values.append(row[..west_of_start].reversed())
      values.append(row[west_of_start..].reversed())
    }
  }
}
