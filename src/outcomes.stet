// What becomes of one file: a restored grid, or a reason why there's none.
import ./grids { Grid }
import ./masks { Mask, ocean_values }
import ./readings { BestTwo, Margin }
import ./scanning { Longitude }

pub data Search { known: List<Mask>, starts: List<Longitude>, margin: Margin }

pub type Outcome =
  | restored(BestTwo, Grid)
  | too_close(BestTwo)
  | no_mask_fits(value_count: Int)
  | odd_size
  | old_reader_differs(BestTwo)
  | unreadable(reason: Text)

pub fn Search.examine(self, contents: [u8]) -> Outcome {
  stored = stored_values(contents) else return :odd_size
  @examine_values(stored)
}

fn Search.examine_values(self, stored: [i16]) -> Outcome {
  // Whoever gets a grid gets all of the file's values, on a mask that fits and that clearly won.
  claim if result is :restored(two, grid) {
    two.best.fits(@known, stored)
      and is_permutation(ocean_values(grid.cells), stored)
      and @known[two.best.mask].outlines(grid.cells)
      and two.runner_up.score - two.best.score > @margin
  }

  // Scanning the grid in the reported order gives the file again.
  claim if result is :restored(two, grid) {
    grid.width == @known[two.best.mask].width
      and two.best.order.scan(grid.cells, grid.width) == stored
  }

  // It's the smoothest of all the readings, and no other is within the margin of it.
  claim if result is :restored(two, _) {
    any readings.try_all(_, _, _) returned tried {
      tried.has(two.best) and tried.count(reading => reading.score <= two.best.score + @margin) == 1
    }
  }

  claim if result is :too_close(two) {
    any readings.try_all(_, _, _) returned tried {
      two.lead(tried) and two.runner_up.score - two.best.score <= @margin
    }
  }

  // The old reader gave that very grid for the winning mask and order.
  claim if result is :restored(two, grid) {
    grid.is_confirmed(@known[two.best.mask], two.best.order, stored)
  }

  match readings.decide(readings.try_all(@known, @starts, stored), @margin) {
    :no_mask_fits => :no_mask_fits(stored.size)
    :too_close(two) => :too_close(two)
    :clear(two) => {
      mask = @known[two.best.mask]
      grid = Grid.restore(mask, two.best.order, stored)
      is_confirmed = grid.matches_old_reader(mask, two.best.order, stored)
      if is_confirmed { :restored(two, grid) } else { :old_reader_differs(two) }
    }
  }
}

// A file is a bare list of little-endian 16-bit numbers. Returns none if it ends inside one.
fn stored_values(contents: [u8]) -> List<i16>? {
  claim (result is none) == (contents.size % 2 == 1)
  claim if result is some(values) {
    2 * values.size == contents.size and every at, value in values {
      Int(value).floor_mod(65_536) == contents[2 * at] + 256 * Int(contents[2 * at + 1])
    }
  }

  if contents.size % 2 != 0 { return none }
  List.filled_by(contents.size / 2, at => i16.wrap(contents.load_le16(2 * at)))
}
