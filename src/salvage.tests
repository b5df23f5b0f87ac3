import ./old_reader { OldReader }
import ./scanning { Order }

// Reads the values in map order on each of these maps, of which the first is the best.
fn attempt_on(
  maps: [Text],
  stored: [i16],
  threshold: Threshold,
  missing: [i16] = [],
  stepless: Int? = none,
) -> SalvageEnding {
  close = List.filled_by(maps.size, at => {
    Reading { mask: at, order: Order {}, score: 0, has_steps: at != stepless }
  })

  attempt(close, maps.map(map => Mask.parse("m", map)), stored, missing, threshold)
}

const moved_island: List<Text> = ["..#.", ".#.."]

test "the best reading's grid is kept, with the cells that are in doubt" {
  expect attempt_on(moved_island, [1, 2, 3], 50) == :salvaged(
    Share { agreed: 2, measured: 3 },
    Partial {
      best: Grid { width: 4, cells: [1, 2, none, 3] },
      is_doubtful: [false, true, true, false],
    },
  )
}

test "the share isn't rounded, and exactly the threshold is enough" {
  expect attempt_on(moved_island, [1, 2, 3], 66.666666) is :salvaged(_, _)
  expect attempt_on(moved_island, [1, 2, 3], 66.666667)
    == :too_little_agreed(Share { agreed: 2, measured: 3 })
  expect attempt_on(["..#..", ".#..."], [1, 2, 3, 4], 75) is :salvaged(_, _)
  expect attempt_on(["..#..", ".#..."], [1, 2, 3, 4], 75.000001) is :too_little_agreed(_)
}

test "a marker isn't counted, whether it's agreed or doubtful" {
  expect attempt_on(moved_island, [1, 2, 3], 100, missing: [1])
    == :too_little_agreed(Share { agreed: 1, measured: 2 })
  expect attempt_on(moved_island, [1, 2, 3], 100, missing: [2])
    is :salvaged(Share { agreed: 2, measured: 2 }, _)
}

test "two different markers don't agree" {
  expect attempt_on([".#...", "...#."], [1, 8, 9, 4], 100, missing: [8, 9]) is :salvaged(_, partial)
    and partial.is_doubtful[2]
}

test "any close mask of another width or height stops it" {
  other: Text = each("..#.#", "..#.\n####", "..\n#.")
  expect attempt_on(moved_island + [other], [1, 2, 3], 100) == :shapes_differ
}

test "any close reading that has no steps stops it, before their shapes do" {
  expect attempt_on(moved_island + ["..."], [1, 2, 3], 100, stepless: each(0..3)) == :too_few_steps
}

test "the old reader is asked last, and has to match even in a doubtful cell" {
  OldReader.unpack.answer_next([1, 9, 0, 3])
  expect attempt_on(moved_island, [1, 2, 3], 100) is :too_little_agreed(_)
  expect attempt_on(moved_island, [1, 2, 3], 50) == :old_reader_differs
}
