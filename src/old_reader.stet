// The C module in legacy/, which packs and unpacks a grid when it's told the mask and the order.
// old_reader.c answers the port.
import glue

// legacy/oceanpack.h says what these fields mean.
pub data Layout {
  is_ocean: List<Bool>,
  width: Size,
  is_northward: Bool = false,
  is_westward: Bool = false,
  start: Size = 0,
}

// What `unpack` leaves in a land cell.
pub const land: i16 = 0

pub port OldReader {
  pack(layout: Layout, grid: [i16]) readonly -> List<i16> fails glue.LibraryError
  unpack(layout: Layout, values: [i16]) readonly -> List<i16> fails glue.LibraryError
}
