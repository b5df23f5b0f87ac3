import ./grids
import ./old_reader { OldReader }
import ./scanning { RowDirection, RowOrder }
import ./worlds { climate, continents }

fn scored(scores: [Degrees]) -> List<Reading> {
  List.filled_by(scores.size, at => Reading { mask: at, order: Order {}, score: scores[at] })
}

test "a gap of exactly the margin is too close" {
  tried = scored([9, 1.25, 7, 1])
  two = BestTwo { best: tried[3], runner_up: tried[1] }
  expect decide(tried, 0.25) == :too_close(two, [two.best, two.runner_up])
  expect decide(tried, 0.249999) == :clear(two)
}

test "a tie is too close even with no margin" {
  expect decide(scored([2, 1, 1]), 0) is :too_close(_, _)
}

test "the close readings reach to the margin, smoothest first, and ties keep their order" {
  tried = scored([1.5, 1, 1.500001, 1.25, 1, 1.25])
  expect decide(tried, 0.5) is :too_close(_, close)
    and close.map(reading => reading.mask) == [1, 4, 3, 5, 0]
  expect decide(tried, Degrees.units(Int.max_value())) is :too_close(_, all) and all.size == 6
}

test "every mask with the right count is tried, and no other" {
  known = ["..#", "...", ".##", "#.\n.#"].map(map => Mask.parse("m", map))
  expect try_all(known, [0], [1, 2], []).map(reading => reading.mask) == [0, 0, 0, 0, 3, 3, 3, 3]
  expect decide(try_all(known, [], [1, 2, 3, 4], []), 0) == :no_mask_fits
}

test "the mask and the order that a file was packed with are found" {
  known = [continents("early", 0), continents("late", 1)]
  mask = each(0..2)
  order = Order { rows: each(RowOrder.all), direction: each(RowDirection.all), start: each(0..24) }
  stored = OldReader.pack(grids.old_layout(known[mask], order), climate())
  expect decide(try_all(known, [], stored, []), 0) is :clear(two)
    and (two.best.mask, two.best.order) == (mask, order)
}

test "an ocean of one temperature can't be decided" {
  mask = continents("early", 0)
  stored = List.filled(mask.ocean_count(), i16(400))
  expect decide(try_all([mask], [], stored, []), 0) is :too_close(_, _)
}
