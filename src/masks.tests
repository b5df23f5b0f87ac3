test "a map is read in map order, however its lines end" {
  mask = Mask.parse("1971", each(".#.\n##.", ".#.\n##.\n", ".#.\r\n##.\r\n"))
  expect (mask.width, mask.height, mask.ocean_count()) == (3, 2, 3)
  expect mask.is_ocean == [true, false, true, false, false, true]
}

expect Mask.parse("m", "") fails :empty
expect Mask.parse("m", "\n..") fails :empty
expect Mask.parse("m", "..\n..\n.") fails :uneven_row(3)
expect Mask.parse("m", "..\n\n..") fails :uneven_row(2)
expect Mask.parse("m", "..\n.é") fails :unknown_symbol(2)

fn names_kept(maps: [(Str, Str)]) -> List<Text> {
  without_copies(maps.map(((name, map)) => Mask.parse(name, map))).map(mask => mask.name)
}

// Copies go by the name whose bytes come first. U+10FE80 stands for the stray byte 0x80.
expect names_kept([("9", ".#"), ("a", "#."), ("10", ".#\r\n")]) == ["10", "a"]
expect names_kept([("é", ".#"), ("\u{10FE80}", ".#")]) == ["\u{10FE80}"]

// One cell makes another mask, and so does another shape.
expect names_kept([("a", ".#.."), ("b", ".#.#"), ("c", ".#\n..")]) == ["a", "b", "c"]
