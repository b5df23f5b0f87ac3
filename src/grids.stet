// A temperature grid that has its land back.
import ./masks { Mask, ocean_values }
import ./old_reader { Layout, OldReader }
import ./scanning { Order }

// The cells are in map order. Each holds hundredths of a degree, or none on land.
pub data Grid { width: Size, cells: List<i16?> }

pub fn Grid.restore(mask: Mask, order: Order, stored: [i16]) -> Grid {
  proved require stored.size == mask.ocean_count() and order.start < mask.width

  // Every stored value lands unchanged in exactly one ocean cell.
  claim is_permutation(ocean_values(result.cells), stored)
  claim mask.outlines(result.cells) and result.width == mask.width

  // Each is in the cell that it came from, so scanning the grid in this order gives the file again.
  claim order.scan(result.cells, mask.width) == stored

  values = order.undo(mask, stored)
  var cells = List<i16?>(), placed = 0
  for is_ocean in mask.is_ocean {
    invariant placed <= values.size and cells.filter_map(cell => cell) == values[..placed]

    if is_ocean {
      cells.push(values[placed])
      placed += 1
    } else {
      cells.push(none)
    }
  }

  proof scanning.scan_is_pack(order, cells, mask.is_ocean, mask.width)
  Grid { width: mask.width, cells }
}

// Tells the old reader the mask and the order, and returns whether it unpacks the same grid.
pub fn Grid.matches_old_reader(self, mask: Mask, order: Order, stored: [i16]) -> Bool {
  proved require stored.size == mask.ocean_count()

  claim result == @is_confirmed(mask, order, stored)

  layout = old_layout(mask, order)
  old_grid(layout, stored, 0) == @with_land_as(0)
    and old_grid(layout, stored, 1) == @with_land_as(1)
}

// The old reader was told this mask, order and list of values, and gave this grid. Any one filler
// could also be a temperature, but only land takes on both.
pub spec fn Grid.is_confirmed(self, mask: Mask, order: Order, stored: [i16]) -> Bool {
  @was_unpacked(mask, order, stored, 0) and @was_unpacked(mask, order, stored, 1)
}

spec fn Grid.was_unpacked(self, mask: Mask, order: Order, stored: [i16], land: i16) -> Bool {
  any OldReader.unpack(layout, values, filler) returned unpacked {
    layout.is_ocean == mask.is_ocean
      and layout.width == mask.width
      and layout.is_northward == (order.rows is :northward)
      and layout.is_westward == (order.direction is :westward)
      and layout.start == order.start
      and values == stored
      and filler == land
      and unpacked == @cells.map(cell => cell else land)
  }
}

fn Grid.with_land_as(self, filler: i16) -> List<i16> { @cells.map(cell => cell else filler) }

fn old_grid(layout: Layout, stored: [i16], filler: i16) -> List<i16> {
  OldReader.unpack(layout, stored, filler) catch e {
    panic("the old reader refused a layout that fits: {e.message}")
  }
}

pub fn old_layout(mask: Mask, order: Order) -> Layout {
  Layout {
    is_ocean: mask.is_ocean,
    width: mask.width,
    is_northward: order.rows is :northward,
    is_westward: order.direction is :westward,
    start: order.start,
  }
}
