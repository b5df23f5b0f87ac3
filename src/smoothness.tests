import math
import sim
import ./worlds { Side, any_mask }

fn score_of(map: Str, values: [i16], missing: [i16] = []) -> Degrees {
  Joins.of(Mask.parse("m", map)).score(values, missing).degrees
}

// Land separates cells, and so does a corner.
expect score_of("..#.#", [100, 150, 3000]) == 0.5
expect score_of(".##\n#.#", [100, 3000]) == 0

// East joins west, but the poles don't join.
expect score_of(".#.", [100, 125]) == 0.25
expect score_of(".#.#\n####\n.#.#", [0, 100, 900, 200]) == 0

// Cooling toward a pole isn't rough, but rows that are out of step are.
expect score_of(".#.#\n.#.#", [100, 200, 1100, 1200]) == 0
expect score_of(".#.#\n.#.#", [100, 200, 1200, 1100]) == 1

// The steps to and from a marker are left out, of the mean between two rows too.
expect score_of("....#", [100, 150, -999, 7], missing: [-999]) == 0.5
expect score_of(".#.#.#\n.#.#.#", [100, 200, -999, 1100, 1200, 1300], missing: [-999]) == 0

test "a smooth grid has steps, and one whose measured cells don't touch has none" {
  joins = Joins.of(Mask.parse("m", "..\n.."))
  expect joins.score([5, 5, 0, 1], [0, 1]) == Score { degrees: 0, has_steps: true }
  expect joins.score([5, 0, 1, 9], [0, 1]) == Score { degrees: 0, has_steps: false }
}

test "the largest differences add up along a very long row" {
  values =
    List.filled_by(200_000, at => if at % 2 == 0 { i16.min_value() } else { i16.max_value() })
  expect score_of(".".repeat(values.size), values) == 655.35
  expect score_of(".".repeat(values.size), values, missing: [0]) == 655.35
}

test "the score matches one that tries every pair of cells" (
  width: Side,
  height: Side,
  grid: [i16; 36],
) {
  mask = any_mask(width, height)
  missing = List.filled_by(each(0, 1, 3), _ => sim.one_of(grid))
  var values = List<i16>(), steps = List<F64>(), steps_down_to = Map<Int, List<F64>>()
  for a in 0..width * height {
    if not mask.is_ocean[a] { continue }
    values.push(grid[a])
    for b in 0..a {
      across = (a % width - b % width).abs()
      down = a / width - b / width
      if not mask.is_ocean[b] or down + min(across, width - across) != 1 { continue }
      if missing.has(grid[a]) or missing.has(grid[b]) { continue }
      step = (F64(grid[a]) - F64(grid[b])) / 100.0
      if down == 0 {
        steps.push(step)
      } else {
        steps_down_to.get_or_insert(a / width, []).push(step)
      }
    }
  }

  for _, row in steps_down_to { steps.append(row.map(step => step - mean(row))) }
  expected = if steps.is_empty() { 0.0 } else { mean(steps.map(step => step * step)).sqrt() }

  // A score is rounded to the nearest millionth.
  score = Joins.of(mask).score(values, missing)
  expect F64(score.degrees.units).is_near(expected * 1e6, 0.501)
  expect score.has_steps == not steps.is_empty()
}

fn mean(numbers: [F64]) -> F64 { math.sum(numbers) / F64(numbers.size) }
