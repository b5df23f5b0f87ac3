// Decides whether a file's close readings agree on enough of it to be worth keeping.
import ./doubts
import ./grids { Grid }
import ./masks { Mask }
import ./readings { Reading }

pub type Percentage = Decimal(6)
pub type Threshold = Percentage where 0 < it <= 100, "must be above 0 and at most 100"

// How many of a file's measured values are in cells that aren't doubtful, and how many it has.
pub data Share { agreed: Size, measured: Size }

// The best reading's whole grid, and which of its cells the close readings don't all agree on.
pub data Partial { best: Grid, is_doubtful: List<Bool> }

pub type Ending =
  | too_few_steps
  | shapes_differ
  | too_little_agreed(Share)
  | old_reader_differs
  | unsaved
  | salvaged(Share, Partial)

// `close` begins with the best reading.
pub fn attempt(
  close: [Reading],
  known: [Mask],
  stored: [i16],
  missing: [i16],
  threshold: Threshold,
) -> Ending {
  proved require close.size > 0 and every reading in close { reading.fits(known, stored) }

  if close.any(reading => not reading.has_steps) { return :too_few_steps }
  mask = known[close[0].mask]
  if close.any(reading => not known[reading.mask].has_shape_of(mask)) { return :shapes_differ }

  best = Grid.restore(mask, close[0].order, stored)
  partial = Partial { is_doubtful: doubts.doubtful_cells(best, close, known, stored), best }
  share = Share {
    agreed: partial.agreed_count(missing),
    measured: stored.count(value => not missing.has(value)),
  }

  if share.is_below(threshold) { return :too_little_agreed(share) }
  if not partial.best.matches_old_reader(mask, close[0].order, stored) {
    return :old_reader_differs
  }

  :salvaged(share, partial)
}

fn Partial.agreed_count(self, missing: [i16]) -> Size {
  var count = 0
  for at, cell in @best.cells {
    if cell is some(value) and not @is_doubtful[at] and not missing.has(value) { count += 1 }
  }

  count
}

fn Share.is_below(self, threshold: Threshold) -> Bool {
  i128(@agreed) * Percentage(100).units < i128(@measured) * threshold.units
}
