// Masks and orders for the other tests.
import sim
import ./grids
import ./masks { Mask }
import ./old_reader { OldReader }
import ./scanning { Order, RowDirection, RowOrder }

pub type Side = Int where 1 <= it <= 6

pub fn drawn_mask(name: Str, width: Int, height: Int, is_land: fn(Int, Int) -> Bool) -> Mask {
  var map = ""
  for row in 0..height {
    for column in 0..width {
      map.push(if is_land(row, column) { '#' } else { '.' })
    }

    map.push('\n')
  }

  Mask.parse(name, map)
}

pub fn any_mask(width: Side, height: Side) -> Mask {
  drawn_mask("any", width, height, (_, _) => Sim.below(3) == 2)
}

// Swaps two of the mask's cells, which keeps its shape and its ocean count.
pub fn moved_coast(mask: Mask, name: Str = "moved") -> Mask {
  var is_ocean = copy mask.is_ocean
  is_ocean.swap(Sim.below(is_ocean.size), Sim.below(is_ocean.size))
  drawn_mask(name, mask.width, mask.height, (row, column) => {
    not is_ocean[row * mask.width + column]
  })
}

pub fn any_order(mask: Mask) -> Order {
  Order {
    rows: sim.one_of(RowOrder.all),
    direction: sim.one_of(RowDirection.all),
    start: Sim.below(mask.width),
  }
}

// Two continents on a grid of 24 by 12. Moving the second one leaves the ocean count as it was.
pub fn continents(name: Str, drift: Int) -> Mask {
  drawn_mask(name, 24, 12, (row, column) => {
    (1 <= row <= 8 and 2 <= column <= 2 + row / 2)
      or (3 <= row <= 10 and 0 <= column - 12 - drift <= row % 4)
  })
}

// Temperatures for `continents`, which peak at the equator and at one longitude.
pub fn climate() -> List<i16> {
  List.filled_by(24 * 12, cell => {
    i16(2900 - 200 * (2 * (cell / 24) - 11).abs() - 60 * (cell % 24 - 12).abs())
  })
}

// Returns the file that the institute would have written.
pub fn packed_climate(mask: Mask, order: Order) -> List<u8> {
  file_of(OldReader.pack(grids.old_layout(mask, order), climate()))
}

pub fn file_of(values: [i16]) -> List<u8> {
  var contents = List<u8>()
  for value in values { contents.put_le16(u16.wrap(value)) }
  contents
}
