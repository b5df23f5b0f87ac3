// Lemmas that join `Order.scan`, which is what a writer does, to `Order.undo`.
part of scanning

// `Order.scan` for code that has only the ocean's values, in map order.
pub spec fn Order.pack(self, is_ocean: [Bool], width: Int, values: [i16]) -> [i16] {
  require @start < width and values.size == ocean_in(is_ocean)
  decreases is_ocean.size

  if is_ocean.size < width { return [] }
  edge = is_ocean.size - width
  first = ocean_in(is_ocean[..edge])
  above = @pack(is_ocean[..edge], width, values[..first])
  last = turned(values[first..], @direction, ocean_in(is_ocean[edge..edge + @start]))
  match @rows {
    :southward => above + last
    :northward => last + above
  }
}

spec fn turned(row: [i16], direction: RowDirection, west_of_start: Int) -> [i16] {
  require 0 <= west_of_start <= row.size

  from_start = row[west_of_start..] + row[..west_of_start]
  match direction {
    :eastward => from_start
    :westward => from_start.reversed()
  }
}

pub proof fn scan_is_pack(order: Order, cells: [i16?], is_ocean: [Bool], width: Int) {
  require order.start < width and cells.map(cell => cell is not none) == is_ocean
  claim ocean_values(cells).size == ocean_in(is_ocean)
  claim order.scan(cells, width) == order.pack(is_ocean, width, ocean_values(cells))
  decreases cells.size

  if cells.size >= width {
    edge = cells.size - width
    scan_is_pack(order, cells[..edge], is_ocean[..edge], width)
    split_values(cells, is_ocean, edge)
    scan_row_is_turned(order, cells[edge..], is_ocean[edge..])
    prove is_ocean[edge..][..order.start] == is_ocean[edge..edge + order.start]
  }
}

proof fn scan_row_is_turned(order: Order, row: [i16?], is_ocean: [Bool]) {
  require order.start < row.size and row.map(cell => cell is not none) == is_ocean
  claim ocean_in(is_ocean[..order.start]) <= ocean_values(row).size
  claim order.scan_row(row)
    == turned(ocean_values(row), order.direction, ocean_in(is_ocean[..order.start]))

  split_values(row, is_ocean, order.start)
}

proof fn split_values(cells: [i16?], is_ocean: [Bool], at: Int) {
  require 0 <= at <= cells.size and cells.map(cell => cell is not none) == is_ocean
  claim ocean_values(cells) == ocean_values(cells[..at]) + ocean_values(cells[at..])
  claim ocean_values(cells[..at]).size == ocean_in(is_ocean[..at])
}

proof fn pack_loses_nothing(
  order: Order,
  is_ocean: [Bool],
  width: Int,
  height: Int,
  a: [i16],
  b: [i16],
) {
  require order.start < width and is_ocean.size == width * height
  require a.size == ocean_in(is_ocean) and b.size == a.size
  claim order.pack(is_ocean, width, a).size == a.size
  claim if order.pack(is_ocean, width, a) == order.pack(is_ocean, width, b) { a == b }
  decreases is_ocean.size

  if is_ocean.size >= width {
    edge = is_ocean.size - width
    first = ocean_in(is_ocean[..edge])
    pack_loses_nothing(order, is_ocean[..edge], width, height - 1, a[..first], b[..first])
    turning_loses_nothing(
      a[first..],
      b[first..],
      order.direction,
      ocean_in(is_ocean[edge..edge + order.start]),
    )
  }
}

proof fn turning_loses_nothing(a: [i16], b: [i16], direction: RowDirection, west: Int) {
  require 0 <= west <= a.size and a.size == b.size
  claim turned(a, direction, west).size == a.size
  claim if turned(a, direction, west) == turned(b, direction, west) { a == b }
}

proof fn same_values_same_cells(a: [i16?], b: [i16?], is_ocean: [Bool]) {
  require a.map(cell => cell is not none) == is_ocean
    and b.map(cell => cell is not none) == is_ocean
  require ocean_values(a) == ocean_values(b)
  claim a == b
  decreases a.size

  if a.size > 0 {
    last = a.size - 1
    same_values_same_cells(a[..last], b[..last], is_ocean[..last])
  }
}

// Any grid that a like order scans to the same file has these values.
pub proof fn undoes_like_orders(order: Order, mask: Mask, values: [i16]) {
  require order.start < mask.width and values.size == ocean_in(mask.is_ocean)

  spec stored = order.pack(mask.is_ocean, mask.width, values)
  claim every other: Order {
    every cells: List<i16?> {
      if other.start < mask.width
          and order.is_like(other, mask)
          and mask.outlines(cells)
          and other.scan(cells, mask.width) == stored {
        ocean_values(cells) == values
      }
    }
  } by {
    like_orders_scan_alike(order, other, cells, mask)
    scan_is_pack(order, cells, mask.is_ocean, mask.width)
    pack_loses_nothing(order, mask.is_ocean, mask.width, mask.height, ocean_values(cells), values)
  }
}

// No other grid gives the same file, in this order or one like it.
pub proof fn is_only_grid(order: Order, grid: [i16?], mask: Mask) {
  require order.start < mask.width and mask.outlines(grid)
  claim every other: Order {
    every cells: List<i16?> {
      if other.start < mask.width
          and order.is_like(other, mask)
          and mask.outlines(cells)
          and other.scan(cells, mask.width) == order.scan(grid, mask.width) {
        cells == grid
      }
    }
  } by {
    like_orders_scan_alike(order, other, cells, mask)
    only_one_grid_scans_to_a_file(order, cells, grid, mask)
  }
}

pub proof fn scan_has_every_value(order: Order, cells: [i16?], mask: Mask) {
  require order.start < mask.width and mask.outlines(cells)
  claim order.scan(cells, mask.width).size == ocean_in(mask.is_ocean)

  scan_is_pack(order, cells, mask.is_ocean, mask.width)
  pack_loses_nothing(
    order,
    mask.is_ocean,
    mask.width,
    mask.height,
    ocean_values(cells),
    ocean_values(cells),
  )
}

proof fn first_rows_scan_alike(a: Order, b: Order, cells: [i16?], mask: Mask, rows: Int) {
  require a.start < mask.width and b.start < mask.width and a.is_like(b, mask)
  require mask.outlines(cells) and 0 <= rows <= mask.height
  claim a.scan(cells[..rows * mask.width], mask.width)
    == b.scan(cells[..rows * mask.width], mask.width)
  decreases rows

  if rows > 0 {
    first_rows_scan_alike(a, b, cells, mask, rows - 1)
    edge = (rows - 1) * mask.width
    row = cells[edge..rows * mask.width]
    prove every column in 0..mask.width {
      if mask.is_dry(column) { row[column] is none }
    }

    if mask.is_dry_eastward(a.start, b.start) {
      skip_land(row, a.start, b.start)
    } else {
      skip_land(row, b.start, a.start)
    }
  }
}

proof fn skip_land(row: [i16?], from: Int, to: Int) {
  require 0 <= from < row.size and 0 <= to < row.size
  require if from <= to {
    every at in from..to { row[at] is none }
  }

  require if from > to {
    every at in from..row.size { row[at] is none } and every at in 0..to { row[at] is none }
  }

  claim ocean_values(row[from..] + row[..from]) == ocean_values(row[to..] + row[..to])

  if from <= to { prove ocean_values(row[from..to]).is_empty() }
}

// Any grid that a like order scans to this file has just what `value_at` says.
pub proof fn has_values_at(order: Order, other: Order, cells: [i16?], mask: Mask, stored: [i16]) {
  require order.start < mask.width and other.start < mask.width and order.is_like(other, mask)
  require mask.outlines(cells) and other.scan(cells, mask.width) == stored
  require stored.size == mask.ocean_count()
  claim every at, cell in cells { cell == order.value_at(mask, stored, at) } by {
    undoes_like_orders(order, mask, order.undo(mask, stored))
    value_is_in_place(cells, mask, at)
  }
}

proof fn value_is_in_place(cells: [i16?], mask: Mask, at: Int) {
  require mask.outlines(cells) and 0 <= at < cells.size
  claim (cells[at] is not none) == mask.is_ocean[at]
  claim if mask.is_ocean[at] { cells[at] == ocean_values(cells).get(mask.ocean_before(at)) }

  split_values(cells, mask.is_ocean, at)
  prove cells[at..] == [cells[at]] + cells[at + 1..]
}
