// What becomes of one file: a restored grid, or a reason why there's none.
import ./grids { Grid }
import ./readings { BestTwo, Reading }
import ./salvage { Partial, Share }
import ./steps { Step }

// The first two are for a file whose best reading is within the user's limits. One that's too close
// to decide only has an ending with `--salvage`.
pub type Outcome =
  | clear(BestTwo, ClearEnding)
  | too_close(BestTwo, close: List<Reading>, SalvageEnding?)
  | too_rough(BestTwo)
  | too_steep(BestTwo, Step)
  | no_mask_fits(value_count: Int)
  | bad_end(BadEnd)
  | unreadable(reason: Text)

// What came of trying to make a grid, or a partial grid, from a file's best reading.
pub type Ending =
  | restored(Grid)
  | salvaged(Share, Partial)
  | too_few_steps
  | shapes_differ
  | too_little_agreed(Share)
  | old_reader_differs
  | unsaved

type ClearEnding = Ending where it is :restored(_) | :too_few_steps | :old_reader_differs | :unsaved
pub type SalvageEnding = Ending where it is not :restored(_)

// Why it isn't known where a file's values end.
pub type BadEnd = odd_size | fits_both_ways | fits_only_with_end_mark

pub fn Outcome.ending(self) -> read Ending? {
  match self {
    :clear(_, ending) => ending
    :too_close(_, _, some(ending)) => ending
    else => none
  }
}

// Returns the outcome for the same readings, once their grid couldn't be saved.
pub fn Outcome.as_unsaved(self) -> Outcome {
  match self {
    :clear(two, _) => :clear(two, :unsaved)
    :too_close(two, close, some(_)) => :too_close(two, close, :unsaved)
    else => panic("only a file that has an ending has anything to save")
  }
}

// Claims use this in place of `ending`, so that a slip in one can't hide in both.
pub spec fn Outcome.claimed_ending(self) -> Ending? {
  match self {
    :clear(_, ending) => ending
    :too_close(_, _, ending) => ending
    else => none
  }
}

// The restored grid, or the whole of the best reading's grid that a partial grid is made from.
pub spec fn Outcome.grid(self) -> Grid? {
  match @claimed_ending() {
    some(:restored(grid)) => grid
    some(:salvaged(_, partial)) => partial.best
    else => none
  }
}

// They're the same verdict on the same readings, whatever their endings are.
pub spec fn Outcome.has_readings_of(self, other: Outcome) -> Bool {
  match (self, other) {
    (:clear(two, _), :clear(other_two, _)) => two == other_two
    (:too_close(two, close, _), :too_close(other_two, other_close, _)) =>
      two == other_two and close == other_close
    else => false
  }
}
