// The orders in which a writer could have scanned a mask's cells, and how to undo them.
import ./masks { Mask, ocean_values, ocean_in }

part proofs/scanning

pub type RowOrder = southward | northward
pub type RowDirection = eastward | westward

// Each row's scan leaves from the western edge of the column `start`, and goes round the globe.
// So that column comes first in an eastward scan, and last in a westward one.
pub data Order { rows: RowOrder = :southward, direction: RowDirection = :eastward, start: Size = 0 }

pub type Angle = Decimal(6)
pub type Longitude = Angle where -360 <= it <= 360, "must be from -360 to 360"

const full_circle: Angle = 360

// Lists the orders that start at any of these longitudes, or at every column if there are none.
pub fn orders(mask: Mask, starts: [Longitude]) -> List<Order> {
  // Each order that the user allows is listed, or one that's just like it, and nothing else is.
  claim every order in result { order.is_allowed(mask, starts) }
  claim every order: Order {
    if order.is_allowed(mask, starts) {
      any listed in result { listed.is_like(order, mask) }
    }
  }

  // None is listed twice, or it would tie with itself.
  claim are_all_different(result, mask)

  orders_going(:eastward, mask, starts) + orders_going(:westward, mask, starts)
}

fn orders_going(direction: RowDirection, mask: Mask, starts: [Longitude]) -> List<Order> {
  claim every order in result {
    order.direction == direction and order.is_allowed(mask, starts)
  }

  claim every order: Order {
    if order.direction == direction and order.is_allowed(mask, starts) {
      any listed in result { listed.is_like(order, mask) }
    }
  }

  claim are_all_different(result, mask)

  columns = if starts.is_empty() {
    List.filled_by(mask.width, column => column)
  } else {
    starts.map(start => start_edge(start, mask.width, direction))
  }

  prove every order: Order {
    if order.direction == direction and order.is_allowed(mask, starts) { columns.has(order.start) }
  }

  kept = distinct_starts(mask, columns)
  var found = List<Order>()
  for at, start in kept {
    invariant every order in found { order.direction == direction and kept[..at].has(order.start) }
    invariant every done in kept[..at] {
      found.has(Order { rows: :southward, direction, start: done })
        and found.has(Order { rows: :northward, direction, start: done })
    }

    found.push(Order { rows: :southward, direction, start })
    found.push(Order { rows: :northward, direction, start })
  }

  found
}

pub spec fn are_all_different(listed: [Order], mask: Mask) -> Bool {
  every j in 0..listed.size {
    every i in 0..j { not listed[i].is_like(listed[j], mask) }
  }
}

// It begins at one of the user's longitudes, or anywhere if there are none.
pub spec fn Order.is_allowed(self, mask: Mask, starts: [Longitude]) -> Bool {
  @start < mask.width
    and (starts.is_empty()
      or any start in starts { @start == edge_at(start, mask.width, @direction) })
}

// The two visit the ocean in the same sequence, so they're one reading.
pub spec fn Order.is_like(self, other: Order, mask: Mask) -> Bool {
  @rows == other.rows
    and @direction == other.direction
    and mask.has_only_land_between(@start, other.start)
}

// A longitude that's nearer to a cell's middle than to any edge means that the scan begins with
// that cell. Any other means the nearest edge.
pub spec fn edge_at(longitude: Longitude, width: Int, direction: RowDirection) -> Int {
  require width > 0

  cell = full_circle.units
  east = longitude.units * width
  column = east.floor_div(cell)
  to_west_edge = east - column * cell
  to_east_edge = cell - to_west_edge
  to_middle = (to_west_edge - cell / 2).abs()
  is_west_edge = if to_middle < min(to_west_edge, to_east_edge) {
    direction is :eastward
  } else {
    to_west_edge < to_east_edge
  }

  (if is_west_edge { column } else { column + 1 }).floor_mod(width)
}

// Returns the degrees east at which each row's scan begins.
pub fn Order.start_longitude(self, mask: Mask) -> Angle {
  // It's the western edge of the column `start`, to the nearest millionth of a degree.
  claim 2 * (result.units * mask.width - full_circle.units * @start).abs() <= mask.width

  (full_circle * @start).div(mask.width, :half_even)
}

// Returns the column from whose western edge the scan leaves. That's the last edge that it would
// have crossed by a quarter of a cell beyond the longitude.
fn start_edge(longitude: Longitude, width: Int, direction: RowDirection) -> Int {
  proved require width > 0
  claim result == edge_at(longitude, width, direction) and 0 <= result < width

  cell = full_circle.units
  east = longitude.units * width
  edge = match direction {
    :eastward => (east + cell / 4).floor_div(cell)
    :westward => (east - cell / 4).ceil_div(cell)
  }

  edge.floor_mod(width)
}

// Starts that have only land between them visit the ocean in the same sequence. They're one order,
// which would tie with itself if it were tried twice, so this keeps just the first of them.
fn distinct_starts(mask: Mask, columns: [Int]) -> List<Int> {
  proved require every column in columns { 0 <= column < mask.width }
  claim every kept in result { columns.has(kept) }
  claim every column in columns {
    any kept in result { mask.has_only_land_between(kept, column) }
  }

  claim every j in 0..result.size {
    every i in 0..j { not mask.has_only_land_between(result[i], result[j]) }
  }

  shores = mask.shores()
  var first_by_shore = Map<Int?, Int>()
  for at, column in columns {
    invariant every shore, kept in first_by_shore {
      columns.has(kept) and mask.is_shore(kept, shore)
    }

    invariant every seen in columns[..at] {
      any kept in first_by_shore.values() { mask.has_only_land_between(kept, seen) }
    }

    _ = first_by_shore.get_or_insert(shores[column], column)
  }

  first_by_shore.values()
}

// What a writer stores for these cells, which are in map order, with none on land.
pub spec fn Order.scan(self, cells: [i16?], width: Int) -> [i16] {
  require @start < width
  decreases cells.size

  if cells.size < width { return [] }
  above = @scan(cells[..cells.size - width], width)
  last = @scan_row(cells[cells.size - width..])
  match @rows {
    :southward => above + last
    :northward => last + above
  }
}

pub spec fn Order.scan_row(self, row: [i16?]) -> [i16] {
  require @start < row.size

  from_start = row[@start..] + row[..@start]
  match @direction {
    :eastward => ocean_values(from_start)
    :westward => ocean_values(from_start).reversed()
  }
}

// Trying just one of two like orders loses nothing, since they give the same file for any grid.
pub proof fn like_orders_scan_alike(a: Order, b: Order, cells: [i16?], mask: Mask) {
  require a.start < mask.width and b.start < mask.width and a.is_like(b, mask)
  require mask.outlines(cells)
  claim a.scan(cells, mask.width) == b.scan(cells, mask.width)

  first_rows_scan_alike(a, b, cells, mask, mask.height)
}

// No shuffle of a grid's values scans to the same file, so the file and the order fix the grid.
pub proof fn only_one_grid_scans_to_a_file(order: Order, a: [i16?], b: [i16?], mask: Mask) {
  require order.start < mask.width and mask.outlines(a) and mask.outlines(b)
  require order.scan(a, mask.width) == order.scan(b, mask.width)
  claim a == b

  scan_is_pack(order, a, mask.is_ocean, mask.width)
  scan_is_pack(order, b, mask.is_ocean, mask.width)
  pack_loses_nothing(
    order,
    mask.is_ocean,
    mask.width,
    mask.height,
    ocean_values(a),
    ocean_values(b),
  )
  same_values_same_cells(a, b, mask.is_ocean)
}

// Takes values that were stored in this order, and returns them in map order.
pub fn Order.undo(self, mask: Mask, stored: [i16]) -> List<i16> {
  proved require stored.size == mask.ocean_count() and @start < mask.width
  claim never panics
  claim result.size == stored.size and is_permutation(result, stored)
  claim @pack(mask.is_ocean, mask.width, result) == stored

  var values = List<i16>()
  values.reserve(stored.size)
  for row in 0..mask.height {
    invariant values.size == mask.ocean_before(row * mask.width) and values.size <= stored.size
    invariant if @rows is :southward { is_permutation(values, stored[..values.size]) }
    invariant if @rows is :northward { is_permutation(values, stored[stored.size - values.size..]) }
    invariant @pack(mask.is_ocean[..row * mask.width], mask.width, values) == match @rows {
      :southward => stored[..values.size]
      :northward => stored[stored.size - values.size..]
    }

    first = mask.ocean_before(row * mask.width)
    end = mask.ocean_before((row + 1) * mask.width)
    stored_row = match @rows {
      :southward => stored[first..end]
      :northward => stored[stored.size - end..stored.size - first]
    }

    west_of_start = mask.ocean_before(row * mask.width + @start) - first
    add_row(edit values, stored_row, @direction, west_of_start)
  }

  values
}

// What this order puts in one cell of the map, or none if that's land.
pub spec fn Order.value_at(self, mask: Mask, stored: [i16], cell: Int) -> i16? {
  require stored.size == mask.ocean_count() and @start < mask.width
  require 0 <= cell < mask.is_ocean.size

  if not mask.is_ocean[cell] { return none }
  proof masks.has_place(mask, cell)
  @undo(mask, stored)[mask.ocean_before(cell)]
}

// Adds a row's values from west to east, given how many of them lie west of where its scan began.
simd fn add_row(edit values: List<i16>, row: [i16], direction: RowDirection, west_of_start: Int) {
  proved require values.size + row.size <= 1 << 48  // So that `undo` is known to return.
  claim is_permutation(values, old values + row)
  claim 0 <= west_of_start <= row.size and values[..old values.size] == old values
  claim turned(values[old values.size..], direction, west_of_start) == row

  match direction {
    :eastward => {
      values.extend(row[row.size - west_of_start..])
      values.extend(row[..row.size - west_of_start])
    }
    :westward => {
      values.append(row[..west_of_start].reversed())
      values.append(row[west_of_start..].reversed())
    }
  }
}
