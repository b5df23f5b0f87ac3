// Decides a file's outcome from its bytes, with the user's masks and options.
import ./grids { Grid }
import ./masks { Mask, ocean_in, ocean_values }
import ./outcomes { BadEnd, Outcome }
import ./readings { BestTwo, Margin, Origin, Reading }
import ./salvage { Threshold }
import ./scanning { Longitude, is_only_grid }
import ./smoothness { Degrees, grid_score }
import ./steps { Step }

pub type Limit = Degrees where it >= 0, "can't be negative"

pub data Search {
  known: List<Mask>,
  starts: List<Longitude>,
  margin: Margin,
  missing: List<i16> = [],
  end_mark: i16? = none,
  max_score: Limit? = none,
  max_step: Limit? = none,
  salvage: Threshold? = none,
}

// Works out which of a file's numbers are its values, and judges those.
pub fn Search.examine(self, contents: [u8]) -> Outcome {
  spec numbers = numbers_in(contents)
  spec has_mark = @ends_in_mark(contents)
  spec fits_whole = @is_ocean_count(contents.size / 2)
  spec fits_trimmed = @is_ocean_count(contents.size / 2 - 1)

  // A file is refused for its end in just these cases.
  claim (result is :bad_end(:odd_size)) == (contents.size % 2 == 1)
  claim (result is :bad_end(:fits_both_ways)) == (has_mark and fits_whole and fits_trimmed)
  claim (result is :bad_end(:fits_only_with_end_mark))
    == (has_mark and not @ends_in_marker(contents) and fits_whole and not fits_trimmed)

  // Any other gets what `judge` made of its values, so all of that one's claims are true of it.
  claim result is :bad_end(_)
    or last Search.judge(search, stored) returned outcome
      and search == self
      and stored == @values_in(contents)
      and outcome == result

  // If a mask has a cell for each of the file's numbers, no grid is ever made without the last.
  claim if result.grid() is some(grid) and fits_whole {
    is_permutation(ocean_values(grid.cells), numbers)
  }

  // A last number that equals the end mark is in no grid if some mask fits without it. Whatever the
  // masks are, it's in none unless it's a marker.
  claim if result.grid() is some(grid)
      and has_mark
      and (fits_trimmed or not @ends_in_marker(contents)) {
    is_permutation(ocean_values(grid.cells), numbers[..contents.size / 2 - 1])
  }

  value_count = @count_values(contents.size, contents.last_items(2)) catch e { return :bad_end(e) }
  @judge(first_numbers(contents, value_count))
}

// No mask fits a file that has more bytes than this, with or without an end mark.
pub fn Search.max_bytes(self) -> Int {
  claim result >= 2 and @could_use(result)
  claim every mask in @known { 2 * (ocean_in(mask.is_ocean) + 1) <= result }

  2 * ((@known.map(mask => mask.ocean_count()).max() else 0) + 1)
}

// Returns what `examine` would for a file that's too big for every mask. `end` is its last two
// bytes.
pub fn Search.dismiss(self, size: Size, end: [u8]) -> Outcome {
  proved require end.size == 2 and size > 2
  proved require every mask in @known { 2 * (ocean_in(mask.is_ocean) + 1) < size }
  claim if size % 2 == 1 { result is :bad_end(:odd_size) } else { result is :no_mask_fits(_) }
  claim every contents: List<u8> {
    if contents.size == size and contents[size - 2..] == end and result is :no_mask_fits(count) {
      count == @values_in(contents).size and not @is_ocean_count(count)
    }
  }

  value_count = @count_values(size, end) catch e { return :bad_end(e) }
  :no_mask_fits(value_count)
}

// Returns how many of a file's numbers are values, given its size in bytes and its last two bytes.
fn Search.count_values(self, size: Size, end: [u8]) -> Size {
  proved require end.size == min(size, 2)

  if size % 2 == 1 { fail BadEnd.odd_size }
  count = size / 2
  mark = @end_mark else return count
  if count == 0 or number_at(end, 0) != mark { return count }

  // A file with no end mark can end in the same number, so it's never dropped if a mask fits with
  // it. But a file that has lost a value fits that way too, so it's only kept if it's a marker.
  if not @has_mask_for(count) { return count - 1 }
  if @has_mask_for(count - 1) { fail BadEnd.fits_both_ways }
  if not @missing.has(mark) { fail BadEnd.fits_only_with_end_mark }
  count
}

fn Search.has_mask_for(self, value_count: Int) -> Bool {
  @known.any(mask => mask.ocean_count() == value_count)
}

// A last number that equals the end mark is left out, unless a mask has a cell for it.
spec fn Search.values_in(self, contents: [u8]) -> [i16] {
  numbers = numbers_in(contents)
  if @ends_in_mark(contents) and not @is_ocean_count(numbers.size) {
    numbers[..numbers.size - 1]
  } else {
    numbers
  }
}

spec fn Search.ends_in_mark(self, contents: [u8]) -> Bool {
  contents.size % 2 == 0 and @end_mark is some(mark) and numbers_in(contents).last() == mark
}

spec fn Search.ends_in_marker(self, contents: [u8]) -> Bool {
  numbers_in(contents).last() is some(last) and @missing.has(last)
}

// Some mask has a cell for each number in this many bytes, apart from an end mark.
pub spec fn Search.could_use(self, byte_count: Int) -> Bool {
  byte_count <= 2 or any mask in @known { byte_count <= 2 * (ocean_in(mask.is_ocean) + 1) }
}

// Some mask has exactly this many ocean cells.
spec fn Search.is_ocean_count(self, count: Int) -> Bool {
  any mask in @known { ocean_in(mask.is_ocean) == count }
}

// A file is a bare list of little-endian, signed 16-bit numbers.
pub spec fn numbers_in(contents: [u8]) -> [i16] {
  range_list(0, contents.size / 2)
    .map(at => i16.wrap(Int(contents[2 * at]) + 256 * Int(contents[2 * at + 1])))
}

fn first_numbers(contents: [u8], count: Size) -> List<i16> {
  proved require 2 * count <= contents.size
  claim result == numbers_in(contents)[..count]
  claim result.size == count and every at, number in result {
    Int(number).floor_mod(65_536) == contents[2 * at] + 256 * Int(contents[2 * at + 1])
  }

  List.filled_by(count, at => number_at(contents, at))
}

fn number_at(bytes: [u8], at: Int) -> i16 { i16.wrap(bytes.load_le16(2 * at)) }

// Finds the best readings of a file's values, and restores or salvages the first if it may.
fn Search.judge(self, stored: [i16]) -> Outcome {
  // The verdict. The readings that are reported are the best two, and no file is refused without
  // its reason.
  claim match result {
    :clear(two, ending) => @has_best(two, stored)
      and two.runner_up.score - two.best.score > @margin
      and ending is not :unsaved
    :too_close(two, _, _) =>
      @has_best(two, stored) and two.runner_up.score - two.best.score <= @margin
    :too_rough(two) =>
      @has_best(two, stored) and @max_score is some(limit) and two.best.score > limit
    :too_steep(two, step) => @has_best(two, stored)
      and @max_step is some(limit)
      and step.exceeds(limit)
      and step.is_steepest_in(@grid_of(two.best, stored), @missing)
    :no_mask_fits(count) => count == stored.size and not @is_ocean_count(count)
    :bad_end(_) | :unreadable(_) => false
  }

  // The limits. The score's comes before any other reason, and no restored grid is rougher.
  claim if @max_score is some(limit)
      and result is :clear(two, _) | :too_close(two, _, _) | :too_steep(two, _) {
    two.best.score <= limit
  }

  claim if @max_score is some(limit) and result is :clear(two, :restored(grid)) {
    grid_score(@known[two.best.mask], grid.cells, @missing).degrees <= limit
  }

  // The step's comes next, and no grid or partial grid has a steeper one.
  claim if @max_step is some(limit) and result is :clear(two, _) | :too_close(two, _, _) {
    steps.are_within(limit, @grid_of(two.best, stored), @missing)
  }

  claim if @max_step is some(limit) and result.grid() is some(grid) {
    steps.are_within(limit, grid, @missing)
  }

  // A grid or a partial grid. It has all of the file's values, on a mask that fits, each in the
  // cell that the reported order puts it in. The old reader gave that very grid.
  claim if result is :clear(two, _) | :too_close(two, _, _) and result.grid() is some(grid) {
    mask = @known[two.best.mask]
    two.best.fits(@known, stored)
      and is_permutation(ocean_values(grid.cells), stored)
      and mask.outlines(grid.cells)
      and grid.width == mask.width
      and two.best.order.scan(grid.cells, mask.width) == stored
      and grid.is_confirmed(mask, two.best.order, stored)
  }

  // A clear file. The reported score is its grid's, which never wins just because its markers left
  // nothing to score. Any other mask, order or grid is rougher by more than the margin.
  claim if result is :clear(two, :restored(grid)) {
    score = grid_score(@known[two.best.mask], grid.cells, @missing)
    two.best.has_score(score) and score.has_steps and every origin: Origin {
      if @is_close(origin, two.best, stored) {
        two.best.stands_for(origin.mask, origin.order, @known) and origin.cells == grid.cells
      }
    }
  }

  claim if result is :clear(two, :too_few_steps) { not two.best.has_steps }
  claim if result is :clear(_, :old_reader_differs) { Grid.matches_old_reader returned false }

  // A file that's too close. It gets an ending just with `--salvage`, from all its close readings.
  claim if result is :too_close(_, _, none) { @salvage is none }
  claim if result is :too_close(two, close, some(ending)) {
    @salvage is some(threshold)
      and salvage.attempt(close, @known, stored, @missing, threshold) returned ending
      and two.head(close)
      and readings.are_close(close, @known, @starts, stored, @missing, @margin)
  }

  // Whatever its partial grid shows in a cell is there in every grid that's within the margin.
  claim if result is :too_close(two, _, some(:salvaged(_, partial))) {
    every origin: Origin {
      if @is_close(origin, two.best, stored) {
        @known[origin.mask].width == partial.best.width and partial.is_true_of(origin.cells)
      }
    }
  }

  match readings.choose(@known, @starts, stored, @missing, @margin) {
    :no_mask_fits => :no_mask_fits(stored.size)
    :clear(two) | :too_close(two, _) if @is_over_max_score(two.best.score) => :too_rough(two)
    :clear(two) | :too_close(two, _) if @step_over_max_step(two.best, stored) is some(step) =>
      :too_steep(two, step)
    :too_close(two, close) => {
      threshold = @salvage else return :too_close(two, close, none)
      proof readings.give_their_origins(close, @known, @starts, stored)
      :too_close(two, close, salvage.attempt(close, @known, stored, @missing, threshold))
    }
    :clear(two) if not two.best.has_steps => :clear(two, :too_few_steps)
    :clear(two) => {
      mask = @known[two.best.mask]
      grid = @grid_of(two.best, stored)
      proof is_only_grid(two.best.order, grid.cells, mask)
      spec found = Origin { mask: two.best.mask, order: two.best.order, cells: grid.cells }
      prove found.explains(@known, @starts, stored)
        and two.best.stands_for(found.mask, found.order, @known)
      is_confirmed = grid.matches_old_reader(mask, two.best.order, stored)
      :clear(two, if is_confirmed { :restored(grid) } else { :old_reader_differs })
    }
  }
}

pub spec fn Search.has_best(self, two: BestTwo, stored: [i16]) -> Bool {
  two.are_best(@known, @starts, stored, @missing)
}

// The file could have come from this origin, which scores within the margin of the best reading.
spec fn Search.is_close(self, origin: Origin, best: Reading, stored: [i16]) -> Bool {
  origin.explains(@known, @starts, stored)
    and grid_score(@known[origin.mask], origin.cells, @missing).degrees <= best.score + @margin
}

fn Search.is_over_max_score(self, score: Degrees) -> Bool {
  @max_score is some(limit) and score > limit
}

// Returns the reading's steepest step, if that's over `--max-step`.
fn Search.step_over_max_step(self, reading: Reading, stored: [i16]) -> Step? {
  proved require reading.fits(@known, stored)

  limit = try @max_step
  step = try steps.steepest(@grid_of(reading, stored), @missing)
  if step.size() > limit { step } else { none }
}

fn Search.grid_of(self, reading: Reading, stored: [i16]) -> Grid {
  proved require reading.fits(@known, stored)

  Grid.restore(@known[reading.mask], reading.order, stored)
}
