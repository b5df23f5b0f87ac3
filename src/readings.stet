// Tries each way of reading a file, and decides whether one of them is clearly the best.
import parallel
import ./masks { Mask, ocean_in }
import ./scanning { Longitude, Order }
import ./smoothness { Degrees, Joins, Score, grid_score }

part proofs/readings

pub type Margin = Degrees where it >= 0, "can't be negative"

// `mask` is a position in the list of known masks. The lower the score, the smoother the reading.
// One that has no steps between measured cells scores 0, which says nothing for it.
pub data Reading { mask: Size, order: Order, score: Degrees, has_steps: Bool = true }
pub data BestTwo { best: Reading, runner_up: Reading }

// The close readings are the best and all that score within the margin of it, smoothest first.
pub type Verdict = clear(BestTwo) | too_close(BestTwo, close: List<Reading>) | no_mask_fits

// One way that a file might have been made: from this grid, on this mask, in this order.
pub spec data Origin { mask: Size, order: Order, cells: List<i16?> }

// The user allows the mask and the order, and scanning the grid gives exactly these values.
pub spec fn Origin.explains(self, known: [Mask], starts: [Longitude], stored: [i16]) -> Bool {
  known.get(@mask) is some(mask)
    and @order.is_allowed(mask, starts)
    and mask.outlines(@cells)
    and @order.scan(@cells, mask.width) == stored
}

// Finds the file's best two readings, and says whether the first is clearly the better.
pub fn choose(
  known: [Mask],
  starts: [Longitude],
  stored: [i16],
  missing: [i16],
  margin: Margin,
) -> Verdict {
  claim match result {
    :clear(two) =>
      two.are_best(known, starts, stored, missing) and two.runner_up.score - two.best.score > margin
    :too_close(two, _) => two.are_best(known, starts, stored, missing)
      and two.runner_up.score - two.best.score <= margin
    :no_mask_fits => every mask in known { ocean_in(mask.is_ocean) != stored.size }
  }

  claim if result is :too_close(two, close) {
    two.head(close) and are_close(close, known, starts, stored, missing, margin)
  }

  // Every mask has an allowed order, so one that fits always gives a reading.
  prove every mask in known {
    Order {
      start: if starts.is_empty() { 0 } else { scanning.edge_at(starts[0], mask.width, :eastward) },
    }.is_allowed(mask, starts)
  }

  tried = try_all(known, starts, stored, missing)
  prove every two: BestTwo {
    if two.lead(tried) { two.are_best(known, starts, stored, missing) }
  } by {
    leaders_are_best(two, tried, known, starts, stored, missing)
  }

  decide(tried, margin)
}

// They're two different readings of the file, and however else it might have been made is no
// smoother than the runner-up.
pub spec fn BestTwo.are_best(
  self,
  known: [Mask],
  starts: [Longitude],
  stored: [i16],
  missing: [i16],
) -> Bool {
  @best.is_sound(known, starts, stored, missing)
    and @runner_up.is_sound(known, starts, stored, missing)
    and not @best.stands_for(@runner_up.mask, @runner_up.order, known)
    and @best.score <= @runner_up.score
    and every origin: Origin {
      if origin.explains(known, starts, stored)
          and not @best.stands_for(origin.mask, origin.order, known) {
        grid_score(known[origin.mask], origin.cells, missing).degrees >= @runner_up.score
      }
    }
}

// Each is a reading of the file that's within the margin of the first, and however else the file
// might have been made is further behind.
pub spec fn are_close(
  close: [Reading],
  known: [Mask],
  starts: [Longitude],
  stored: [i16],
  missing: [i16],
  margin: Margin,
) -> Bool {
  close.size > 0
    and every reading in close {
      reading.is_sound(known, starts, stored, missing) and reading.score - close[0].score <= margin
    }
    and every origin: Origin {
      if origin.explains(known, starts, stored)
          and grid_score(known[origin.mask], origin.cells, missing).degrees - close[0].score
            <= margin {
        any reading in close { reading.stands_for(origin.mask, origin.order, known) }
      }
    }
}

// The list begins with these two, and goes on from smoother to rougher.
pub spec fn BestTwo.head(self, close: [Reading]) -> Bool {
  close.size >= 2
    and close[0] == @best
    and close[1] == @runner_up
    and every at in 1..close.size { close[at - 1].score <= close[at].score }
}

pub fn try_all(known: [Mask], starts: [Longitude], stored: [i16], missing: [i16]) -> List<Reading> {
  // A mask is considered only when its ocean cell count equals the file's value count.
  claim every reading in result { reading.fits(known, stored) }

  // Every mask that fits is read in every order that's allowed, once.
  claim every reading in result { reading.is_sound(known, starts, stored, missing) }
  claim covers(result, known.size, known, starts, stored)
  claim are_all_different(result, known)

  var found = List<Reading>()
  for at, mask in known {
    invariant every reading in found {
      reading.mask < at
        and reading.fits(known, stored)
        and reading.is_sound(known, starts, stored, missing)
    }

    // Each mask so far that fits has been read in every allowed order.
    invariant covers(found, at, known, starts, stored)

    if mask.ocean_count() != stored.size { continue }
    found.append(try_mask(known, at, starts, stored, missing))
  }

  found
}

fn try_mask(
  known: [Mask],
  at: Size,
  starts: [Longitude],
  stored: [i16],
  missing: [i16],
) -> List<Reading> {
  proved require at < known.size and known[at].ocean_count() == stored.size
  claim every reading in result {
    reading.mask == at and reading.is_sound(known, starts, stored, missing)
  }

  claim every order: Order {
    if order.is_allowed(known[at], starts) {
      any reading in result { reading.stands_for(at, order, known) }
    }
  }

  claim are_all_different(result, known)

  mask = known[at]
  joins = Joins.of(mask)
  parallel.map(scanning.orders(mask, starts), order => {
    values = order.undo(mask, stored)
    proof scanning.undoes_like_orders(order, mask, values)
    score = joins.score(values, missing)
    Reading { mask: at, order, score: score.degrees, has_steps: score.has_steps }
  })
}

// Of the first `mask_count` masks, each that fits has a reading for every allowed order.
spec fn covers(
  tried: [Reading],
  mask_count: Int,
  known: [Mask],
  starts: [Longitude],
  stored: [i16],
) -> Bool {
  every at, mask in known {
    every order: Order {
      if at < mask_count
          and ocean_in(mask.is_ocean) == stored.size
          and order.is_allowed(mask, starts) {
        any reading in tried { reading.stands_for(at, order, known) }
      }
    }
  }
}

spec fn are_all_different(tried: [Reading], known: [Mask]) -> Bool {
  every j in 0..tried.size {
    every i in 0..j {
      not tried[i].stands_for(tried[j].mask, tried[j].order, known)
    }
  }
}

pub spec fn Reading.stands_for(self, mask: Int, order: Order, known: [Mask]) -> Bool {
  @mask == mask and mask < known.size and @order.is_like(order, known[mask])
}

// The user allows it, and its score is that of the grid that it gives.
pub spec fn Reading.is_sound(
  self,
  known: [Mask],
  starts: [Longitude],
  stored: [i16],
  missing: [i16],
) -> Bool {
  @fits(known, stored) and @order.is_allowed(known[@mask], starts) and every origin: Origin {
    if origin.explains(known, starts, stored) and @stands_for(origin.mask, origin.order, known) {
      @has_score(grid_score(known[@mask], origin.cells, missing))
    }
  }
}

pub spec fn Reading.has_score(self, score: Score) -> Bool {
  @score == score.degrees and @has_steps == score.has_steps
}

pub spec fn Reading.fits(self, known: [Mask], stored: [i16]) -> Bool {
  @mask < known.size
    and known[@mask].is_ocean.count(is_ocean => is_ocean) == stored.size
    and @order.start < known[@mask].width
}

pub fn decide(tried: [Reading], margin: Margin) -> Verdict {
  require tried.size != 1  // A mask that fits is read in at least four directions.

  claim match result {
    :clear(two) => two.lead(tried) and two.runner_up.score - two.best.score > margin
    :too_close(two, _) => two.lead(tried) and two.runner_up.score - two.best.score <= margin
    :no_mask_fits => tried.is_empty()
  }

  // A reading never wins while any other is better, or within the margin of it.
  claim if result is :clear(two) {
    tried.count(reading => reading.score <= two.best.score + margin) == 1
  }

  claim if result is :too_close(two, close) {
    two.head(close)
      and is_permutation(close, tried.filter(reading => reading.score - two.best.score <= margin))
  }

  ranked = tried.sorted_by(reading => reading.score.units)
  [best, runner_up, ..] = ranked else return :no_mask_fits
  two = BestTwo { best, runner_up }
  if two.gap() > margin { return :clear(two) }
  :too_close(two, ranked.filter(reading => reading.score - best.score <= margin))
}

pub fn BestTwo.gap(self) -> Degrees { @runner_up.score - @best.score }

// Both were tried, nothing beats the best, and the runner-up has the second lowest score.
pub spec fn BestTwo.lead(self, tried: [Reading]) -> Bool {
  tried.has(@best)
    and tried.has(@runner_up)
    and (@best != @runner_up or tried.count_of(@best) >= 2)
    and every reading in tried { reading.score >= @best.score }
    and every reading in tried { reading == @best or reading.score >= @runner_up.score }
    and tried.count(reading => reading.score < @runner_up.score) <= 1
    and tried.count(reading => reading.score <= @runner_up.score) >= 2
}
