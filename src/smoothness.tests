import ./worlds { Side, any_mask }

fn score_of(map: Str, values: [i16]) -> Degrees { Joins.of(Mask.parse("m", map)).score(values) }

// Land separates cells, and so does a corner.
expect score_of("..#.#", [100, 150, 3000]) == 0.5
expect score_of(".##\n#.#", [100, 3000]) == 0

// East joins west, but the poles don't join.
expect score_of(".#.", [100, 125]) == 0.25
expect score_of(".\n.\n.", [0, 100, 200]) == 1

test "the largest differences add up along a very long row" {
  values =
    List.filled_by(200_000, at => if at % 2 == 0 { i16.min_value() } else { i16.max_value() })
  expect score_of(".".repeat(values.size), values) == 655.35
}

test "the score matches one that tries every pair of cells" (
  width: Side,
  height: Side,
  grid: [i16; 36],
) {
  mask = any_mask(width, height)
  var values = List<i16>(), total = 0, pairs = 0
  for a in 0..width * height {
    if not mask.is_ocean[a] { continue }
    values.push(grid[a])
    for b in 0..a {
      across = (a % width - b % width).abs()
      distance = a / width - b / width + min(across, width - across)
      if mask.is_ocean[b] and distance == 1 {
        total += (Int(grid[a]) - grid[b]).abs()
        pairs += 1
      }
    }
  }

  expected: Degrees? = if pairs == 0 {
    0
  } else {
    Degrees.from_ratio(total, 100 * pairs, :half_even)
  }

  expect Joins.of(mask).score(values) == expected
}
