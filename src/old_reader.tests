// These tests call the real C code, in its sandbox.
import sim

//  1 2 # 4
//  # 6 7 8
const islands = Layout { is_ocean: [true, true, false, true, false, true, true, true], width: 4 }
const numbered: List<i16> = [1, 2, 3, 4, 5, 6, 7, 8]

test "packing skips land, in each scanning order" {
  expect OldReader.pack(islands, numbered) == [1, 2, 4, 6, 7, 8]
  expect OldReader.pack(Layout { ..islands, is_northward: true }, numbered) == [6, 7, 8, 1, 2, 4]
  expect OldReader.pack(Layout { ..islands, is_westward: true }, numbered) == [4, 2, 1, 8, 7, 6]
  expect OldReader.pack(Layout { ..islands, start: 2 }, numbered) == [4, 1, 2, 7, 8, 6]
  expect OldReader.pack(Layout { ..islands, is_westward: true, start: 2 }, numbered)
    == [2, 1, 4, 6, 8, 7]
}

test "unpacking gives back the ocean cells that were packed" (
  rows: List<[i16?; 5]>,
  is_northward: Bool,
  is_westward: Bool,
  filler: i16,
) {
  var cells = List<i16?>()
  for row in rows { cells.extend(row) }
  is_ocean = cells.map(cell => cell is not none)
  layout = Layout { is_ocean, width: 5, is_northward, is_westward, start: Sim.below(5) }
  grid = cells.map(cell => cell else filler)
  expect OldReader.unpack(layout, OldReader.pack(layout, grid), filler) == grid
}

test "a list that's too short or too long is refused" {
  expect OldReader.unpack(islands, numbered[..each(0, 5, 7)], 0) fails glue.LibraryError { .. }
}

test "a grid of the wrong size is refused" {
  expect OldReader.pack(islands, numbered[..7]) fails glue.LibraryError { .. }
}

test "a layout that makes no sense is refused" {
  (width, start) = each((0, 0), (3, 0), (4, 4))
  layout = Layout { ..islands, width, start }
  expect OldReader.pack(layout, numbered) fails glue.LibraryError { .. }
  expect OldReader.unpack(layout, numbered[..6], 0) fails glue.LibraryError { .. }
}
