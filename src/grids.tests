import ./worlds { Side, any_mask, any_order }

test "values go back round the land" {
  mask = Mask.parse("islands", "..#.\n#...")
  order = Order { rows: :northward, direction: :westward, start: 2 }
  expect Grid.restore(mask, order, [6, 8, 7, 2, 1, 4]).cells == [1, 2, none, 4, none, 6, 7, 8]
}

test "whatever the C module packs is restored" (width: Side, height: Side, pool: [i16; 36]) {
  mask = any_mask(width, height)
  order = any_order(mask)
  stored = OldReader.pack(old_layout(mask, order), pool[..width * height])
  grid = Grid.restore(mask, order, stored)
  for at, is_ocean in mask.is_ocean {
    expect grid.cells[at] == if is_ocean { some(pool[at]) } else { none }
  }

  expect grid.matches_old_reader(mask, order, stored)
}

test "a grid that was read another way doesn't match the old reader's" {
  mask = Mask.parse("strait", ".#.")
  grid = Grid.restore(mask, Order {}, [1, 2])
  expect not grid.matches_old_reader(mask, Order { direction: :westward }, [1, 2])
}

test "land doesn't match an ocean cell at any temperature" {
  value: i16 = each(0, 1, -1, -32_768)
  mask = Mask.parse("coast", ".#")
  expect Grid { width: 2, cells: [value, none] }.matches_old_reader(mask, Order {}, [value])
  expect not Grid { width: 2, cells: [none, none] }.matches_old_reader(mask, Order {}, [value])
  expect not Grid { width: 2, cells: [value, value] }.matches_old_reader(mask, Order {}, [value])
}
