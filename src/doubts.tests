import sim
import ./old_reader { OldReader }
import ./worlds { Side, any_mask, any_order, moved_coast }

fn doubts(maps: [Text], orders: [Order], stored: [i16]) -> List<Int> {
  known = maps.map(map => Mask.parse("m", map))
  close = List.filled_by(maps.size, at => Reading { mask: at, order: orders[at], score: 0 })
  is_doubtful = doubtful_cells(Grid.restore(known[0], orders[0], stored), close, known, stored)
  List.filled_by(is_doubtful.size, at => at).filter(at => is_doubtful[at])
}

test "an island that moved puts its two places in doubt, and the values that it shifts" {
  expect doubts([".#...", "...#."], [Order {}, Order {}], [1, 2, 3, 4]) == [1, 2, 3]
}

test "the same number agrees, wherever in the file it came from" {
  expect doubts([".#...", "...#."], [Order {}, Order {}], [1, 2, 2, 4]) == [1, 3]
  expect doubts(["....", "...."], [Order {}, Order { direction: :westward }], [7, 1, 2, 7])
    == [1, 2]
}

test "land never agrees with a value" {
  value: i16 = each(0, 1, -1, -32_768, 32_767)
  expect doubts([".#", "#."], [Order {}, Order {}], [value]) == [0, 1]
}

// The old reader leaves the filler on land.
fn unpacked(reading: Reading, known: [Mask], stored: [i16]) -> List<i16> {
  OldReader.unpack(grids.old_layout(known[reading.mask], reading.order), stored, -1)
}

type ReadingCount = Int where 1 <= it <= 40

test "a cell is doubtful just if the old reader's grids differ there" (
  width: Side,
  height: Side,
  count: ReadingCount,
) {
  mask = any_mask(width, height)
  known = [mask, moved_coast(mask), moved_coast(mask)]

  // Most values are alike, or a few readings would put every cell in doubt.
  stored = List.filled_by(mask.ocean_count(), _ => i16(Int(Sim.below(12) == 11)))
  close = List.filled_by(count, _ => {
    Reading { mask: sim.one_of([0, 0, 0, 1, 2]), order: any_order(mask), score: 0 }
  })

  all = close.map(reading => unpacked(reading, known, stored))
  best = Grid.restore(known[close[0].mask], close[0].order, stored)
  expect doubtful_cells(best, close, known, stored)
    == List.filled_by(width * height, cell => all.any(grid => grid[cell] != all[0][cell]))
}
