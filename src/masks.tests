test "a map is read in map order, however its lines end" {
  mask = Mask.parse("1971", each(".#.\n##.", ".#.\n##.\n", ".#.\r\n##.\r\n"))
  expect (mask.width, mask.height, mask.ocean_count()) == (3, 2, 3)
  expect mask.is_ocean == [true, false, true, false, false, true]
}

expect Mask.parse("m", "") fails :empty
expect Mask.parse("m", "\n..") fails :empty
expect Mask.parse("m", "..\n..\n.") fails :uneven_row(3)
expect Mask.parse("m", "..\n\n..") fails :uneven_row(2)
expect Mask.parse("m", "..\n.é") fails :unknown_symbol(2)
