// The C module in legacy/, which packs and unpacks a grid when it's told the mask and the order.
// old_reader.c answers the port.
import glue

// legacy/oceanpack.h says what these fields mean.
pub data Layout {
  is_ocean: List<Bool>,
  width: Size,
  is_northward: Bool = false,
  is_westward: Bool = false,
  start: Size = 0,
}

pub port OldReader {
  pack(layout: Layout, grid: [i16]) readonly -> List<i16> fails glue.LibraryError

  // Unpacks onto a grid that has `filler` in every cell, so that's what is left on land.
  unpack(layout: Layout, values: [i16], filler: i16) readonly -> List<i16> fails glue.LibraryError
}
