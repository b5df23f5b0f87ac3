import ./worlds { drawn_mask }

fn starts_tried(map: Str, starts: [Longitude], direction: RowDirection = :eastward) -> List<Int> {
  orders(Mask.parse("m", map), starts)
    .filter(order => order.rows is :southward and order.direction == direction)
    .map(order => Int(order.start))
}

test "each start is tried in four directions" {
  found = orders(Mask.parse("m", "..."), [])
  expect found.size == 12
  expect found.has(Order {
    rows: each(RowOrder.all),
    direction: each(RowDirection.all),
    start: each(0..3),
  })
}

test "a longitude near an edge means that edge, however it's written" {
  expect starts_tried("....", [180, -180, 170]) == [2]
  expect starts_tried("....", [-90, 359, 0, 360, -360]) == [3, 0]
}

test "a scan from the middle of a cell begins with that cell" {
  expect starts_tried("....", [45, -45], :eastward) == [0, 3]
  expect starts_tried("....", [45, -45], :westward) == [1, 0]
}

test "a start that's just as near to an edge as to a middle means the edge" {
  direction = each(RowDirection.all)
  expect starts_tried("....", [22.5, 157.5, -22.5], direction) == [0, 2]
  expect starts_tried("....", [22.500001, 157.499999, -22.500001], direction)
    == if direction is :eastward { [0, 1, 3] } else { [1, 2, 0] }
}

test "a cell's middle can be rounded either way, on a grid of a third of a degree" {
  start: Longitude = each(0.166666, 0.166667)
  expect starts_tried(".".repeat(1080), [start], :eastward) == [0]
  expect starts_tried(".".repeat(1080), [start], :westward) == [1]
}

test "starts with only land between them are one order" {
  expect starts_tried(".##.##\n.###.#", []) == [0, 1, 4]
  expect starts_tried("###", []) == [0]
}

test "a start's longitude names that start again" {
  mask = Mask.parse("m", ".......")
  order = Order { direction: each(RowDirection.all), start: each(0..7) }
  expect orders(mask, [order.start_longitude(mask)]).has(order)
}

// A test may only take so many steps, and going over the land again for each start exceeds them.
test "orders are listed quickly, however much of the globe is land and wherever the sea is" {
  width = 24_000
  sea_width = each(0, 1, width / 2, width)
  west = each(0, width / 3, width - 1)
  mask = drawn_mask("sea", width, 40, (row, column) => {
    row < 39 or (column - west).floor_mod(width) >= sea_width
  })

  // Each column of sea gives one start, and a globe with no sea has one too.
  expect orders(mask, []).size == 4 * max(sea_width, 1)
}
