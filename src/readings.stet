// Tries each way of reading a file, and decides whether one of them is clearly the best.
import parallel
import ./masks { Mask }
import ./scanning { Longitude, Order }
import ./smoothness { Degrees, Joins }

pub type Margin = Degrees where it >= 0, "can't be negative"

// `mask` is a position in the list of known masks. The lower the score, the smoother the reading.
pub data Reading { mask: Size, order: Order, score: Degrees }
pub data BestTwo { best: Reading, runner_up: Reading }

pub type Verdict = clear(BestTwo) | too_close(BestTwo) | no_mask_fits

pub fn try_all(known: [Mask], starts: [Longitude], stored: [i16]) -> List<Reading> {
  // A mask is considered only when its ocean cell count equals the file's value count.
  claim every reading in result { reading.fits(known, stored) }

  var found = List<Reading>()
  for at, mask in known {
    if mask.ocean_count() != stored.size { continue }
    joins = Joins.of(mask)
    found.append(parallel.map(scanning.orders(mask, starts), order => {
      Reading { mask: at, order, score: joins.score(order.undo(mask, stored)) }
    }))
  }

  found
}

pub spec fn Reading.fits(self, known: [Mask], stored: [i16]) -> Bool {
  @mask < known.size
    and known[@mask].is_ocean.count(is_ocean => is_ocean) == stored.size
    and @order.start < known[@mask].width
}

pub fn decide(tried: [Reading], margin: Margin) -> Verdict {
  require tried.size != 1  // A mask that fits is read in at least four directions.

  claim match result {
    :clear(two) => two.lead(tried) and two.runner_up.score - two.best.score > margin
    :too_close(two) => two.lead(tried) and two.runner_up.score - two.best.score <= margin
    :no_mask_fits => tried.is_empty()
  }

  // A reading never wins while any other is better, or within the margin of it.
  claim if result is :clear(two) {
    tried.count(reading => reading.score <= two.best.score + margin) == 1
  }

  ranked = tried.sorted_by(reading => reading.score.units)
  [best, runner_up, ..] = ranked else return :no_mask_fits
  two = BestTwo { best, runner_up }
  if two.gap() > margin { :clear(two) } else { :too_close(two) }
}

pub fn BestTwo.gap(self) -> Degrees { @runner_up.score - @best.score }

// Both were tried, nothing beats the best, and the runner-up has the second lowest score.
pub spec fn BestTwo.lead(self, tried: [Reading]) -> Bool {
  tried.has(@best)
    and tried.has(@runner_up)
    and every reading in tried { reading.score >= @best.score }
    and tried.count(reading => reading.score < @runner_up.score) <= 1
    and tried.count(reading => reading.score <= @runner_up.score) >= 2
}
