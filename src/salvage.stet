// Decides whether a file's close readings agree on enough of it to be worth keeping.
import ./doubts
import ./grids { Grid }
import ./masks { Mask, ocean_values }
import ./outcomes { SalvageEnding }
import ./readings { Reading }

pub type Percentage = Decimal(6)
pub type Threshold = Percentage where 0 < it <= 100, "must be above 0 and at most 100"

// How many of a file's measured values are in cells that aren't doubtful, and how many it has.
pub data Share { agreed: Size, measured: Size }

// The best reading's whole grid, and which of its cells the close readings don't all agree on.
pub data Partial { best: Grid, is_doubtful: List<Bool> }

// `close` begins with the best reading.
pub fn attempt(
  close: [Reading],
  known: [Mask],
  stored: [i16],
  missing: [i16],
  threshold: Threshold,
) -> SalvageEnding {
  proved require close.size > 0 and every reading in close { reading.fits(known, stored) }
  spec first = close[0]
  spec all_have_steps = every reading in close { reading.has_steps }
  spec have_one_shape = every reading in close {
    known[reading.mask].width == known[first.mask].width
      and known[reading.mask].height == known[first.mask].height
  }

  // It's the first ending that applies.
  claim match result {
    :too_few_steps => not all_have_steps
    :shapes_differ => all_have_steps and not have_one_shape
    :too_little_agreed(share) => all_have_steps and have_one_shape and not share.reaches(threshold)
    :old_reader_differs =>
      all_have_steps and have_one_shape and Grid.matches_old_reader returned false
    :salvaged(share, _) => all_have_steps and have_one_shape and share.reaches(threshold)
    :restored(_) | :unsaved => false
  }

  claim if result is :too_little_agreed(share) | :salvaged(share, _) {
    share.measured == stored.count(value => not missing.has(value))
  }

  claim if result is :salvaged(share, partial) { share.agreed == partial.measured_in_view(missing) }

  // The grid is the best reading's, and the old reader gave all of it.
  claim if result is :salvaged(_, partial) {
    partial.best == Grid.restore(known[first.mask], first.order, stored)
      and is_permutation(ocean_values(partial.best.cells), stored)
      and known[first.mask].outlines(partial.best.cells)
      and partial.best.width == known[first.mask].width
      and first.order.scan(partial.best.cells, partial.best.width) == stored
      and partial.best.is_confirmed(known[first.mask], first.order, stored)
  }

  // A cell is doubtful just if a close reading has something else there.
  claim if result is :salvaged(_, partial) {
    partial.is_doubtful.size == partial.best.cells.size
      and every cell, is_doubtful in partial.is_doubtful {
        is_doubtful == any reading in close {
          reading.order.value_at(known[reading.mask], stored, cell) != partial.best.cells[cell]
        }
      }
  }

  if close.any(reading => not reading.has_steps) { return :too_few_steps }
  mask = known[close[0].mask]
  if close.any(reading => not known[reading.mask].has_shape_of(mask)) { return :shapes_differ }

  best = Grid.restore(mask, close[0].order, stored)
  partial = Partial { is_doubtful: doubts.doubtful_cells(best, close, known, stored), best }
  share = Share {
    agreed: partial.agreed_count(missing),
    measured: stored.count(value => not missing.has(value)),
  }

  if share.is_below(threshold) { return :too_little_agreed(share) }
  if not partial.best.matches_old_reader(mask, close[0].order, stored) {
    return :old_reader_differs
  }

  :salvaged(share, partial)
}

fn Partial.agreed_count(self, missing: [i16]) -> Size {
  claim result == @measured_in_view(missing)

  var count = 0
  for at, cell in @best.cells {
    if cell is some(value) and not @is_doubtful[at] and not missing.has(value) { count += 1 }
  }

  count
}

fn Share.is_below(self, threshold: Threshold) -> Bool {
  claim result == not @reaches(threshold)

  i128(@agreed) * Percentage(100).units < i128(@measured) * threshold.units
}

spec fn Partial.measured_in_view(self, missing: [i16]) -> Int {
  range_list(0, @best.cells.size).count(at => @shows_measured(at, missing))
}

spec fn Partial.shows_measured(self, at: Int, missing: [i16]) -> Bool {
  @is_doubtful.get(at) == false
    and @best.cells.get(at) is some(some(value))
    and not missing.has(value)
}

spec fn Share.reaches(self, threshold: Threshold) -> Bool {
  100 * 1_000_000 * @agreed >= threshold.units * @measured
}

// These cells have just what the partial grid shows, wherever it shows anything.
pub spec fn Partial.is_true_of(self, cells: [i16?]) -> Bool {
  cells.size == @best.cells.size
    and cells.size == @is_doubtful.size
    and every at, cell in cells { @is_doubtful[at] or cell == @best.cells[at] }
}
