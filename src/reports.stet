// Writes grids and outcomes as text.
import csv
import ./grids { Grid }
import ./masks { Mask }
import ./outcomes { Ending, Outcome }
import ./readings { BestTwo, Reading }
import ./salvage { Partial, Share }

type Temperature = Decimal(2)

// The lists of all the files so far, of those that have no grid, and of the close readings that
// `--salvage` compared.
pub type Report { all: csv.Writer, undecided: csv.Writer, rivals: csv.Writer }

// The same lists as CSV, for report.csv, undecided.csv and rivals.csv.
pub data ReportTexts { all: Text, undecided: Text, rivals: Text }

const reading_columns: List<Text> = ["mask", "rows", "direction", "start", "score"]

pub fn Report.new() -> Report {
  var all = csv.Writer.for_programs(',', line_ending: :lf)
  var undecided = csv.Writer.for_programs(',', line_ending: :lf)
  var rivals = csv.Writer.for_programs(',', line_ending: :lf)
  first_columns: List<Text> = ["file", "status", "old_reader"]
  all.write_row(first_columns + reading_columns + reading_columns.map(name => "runner_up_{name}"))
  undecided.write_row(["file", "reason"])
  rivals.write_row(first_columns[..1] + reading_columns)
  Report { all, undecided, rivals }
}

pub fn Report.add(edit self, name: Str, outcome: Outcome, known: [Mask]) {
  two: BestTwo? = match outcome {
    :clear(two, _) | :too_close(two, _, _) | :too_rough(two) | :too_steep(two, _) => two
    :no_mask_fits(_) | :bad_end(_) | :unreadable(_) => none
  }

  old_reader = match outcome.ending() {
    some(:restored(_) | :salvaged(_, _) | :unsaved) => "same"
    some(:old_reader_differs) => "differs"
    some(:too_few_steps | :shapes_differ | :too_little_agreed(_)) | none => ""
  }

  first_cells: List<Text> = [name, status(outcome), old_reader]
  @all.write_row(
    first_cells + reading_cells(two?.best, known) + reading_cells(two?.runner_up, known)
  )
  if outcome is not :clear(_, :restored(_)) {
    @undecided.write_row([name, explain(outcome, known)])
  }

  if outcome is :too_close(_, close, some(_)) {
    for reading in close {
      @rivals.write_row(first_cells[..1] + reading_cells(reading, known))
    }
  }
}

pub fn Report.finish(take self) -> ReportTexts {
  ReportTexts {
    all: @all.take_text(),
    undecided: @undecided.take_text(),
    rivals: @rivals.take_text(),
  }
}

pub fn status(outcome: Outcome) -> Str {
  if outcome is :clear(_, :restored(_)) { "restored" } else { "undecided" }
}

pub fn explain(outcome: Outcome, known: [Mask]) -> Text {
  match outcome {
    :clear(two, ending) => describe_ending(ending, two, known)
    :too_close(two, _, none) => describe_gap(two, known)
    :too_close(two, _, some(ending)) =>
      "{describe_gap(two, known)}; {describe_salvage(ending, two, known)}"
    :too_rough(two) => "the best score, {two.best.score}, is over the limit"
    :too_steep(_, step) =>
      "the best reading has {Temperature.units(step.low)} beside {Temperature.units(step.high)}"
    :no_mask_fits(count) => "no mask has exactly {count.with_noun("ocean cell", "ocean cells")}"
    :bad_end(:odd_size) => "the file ends in the middle of a value"
    :bad_end(:fits_both_ways) =>
      "its last number could be an end mark or a value, since masks fit both ways"
    :bad_end(:fits_only_with_end_mark) => "a mask fits only if its end mark is a value"
    :unreadable(reason) => reason
  }
}

// Returns a line for each row, in degrees, with NaN on land.
pub fn grid_csv(grid: Grid) -> Text { cells_csv(grid, _ => true) }

// Returns the best reading's grid, with an empty field for each doubtful cell.
pub fn partial_csv(partial: Partial) -> Text {
  cells_csv(partial.best, at => not partial.is_doubtful[at])
}

// Returns a line for each cell that `partial_csv` leaves empty.
pub fn doubtful_csv(partial: Partial) -> Text {
  var text = "row,column,best\n"
  for at, cell in partial.best.cells {
    if not partial.is_doubtful[at] { continue }
    text.add("{at / partial.best.width + 1},{at % partial.best.width + 1},")
    add_cell(edit text, cell)
    text.push('\n')
  }

  text
}

fn cells_csv(grid: Grid, is_shown: fn(Int) -> Bool) -> Text {
  var text = ""
  for row, cells in grid.cells.chunks(grid.width) {
    for column, cell in cells {
      if column > 0 { text.push(',') }
      if is_shown(row * grid.width + column) { add_cell(edit text, cell) }
    }

    text.push('\n')
  }

  text
}

fn add_cell(edit text: Text, cell: i16?) {
  if cell is some(value) { text.add("{Temperature.units(value)}") } else { text.add("NaN") }
}

fn describe_gap(two: BestTwo, known: [Mask]) -> Text {
  "{describe(two.best, known)} is only {two.gap()} ahead of {describe(two.runner_up, known)}"
}

fn describe_ending(ending: Ending, two: BestTwo, known: [Mask]) -> Text {
  match ending {
    :restored(_) => "{describe(two.best, known)} leads by {two.gap()}"
    :salvaged(share, _) => "salvaged {describe_share(share)}"
    :too_few_steps => "too few measured cells touch"
    :shapes_differ => "the close masks differ in shape"
    :too_little_agreed(share) => "the close readings agree on {describe_share(share)}"
    :old_reader_differs => "the old reader gives another grid for {describe(two.best, known)}"
    :unsaved => "its grid can't be saved"
  }
}

// This follows the gap, which has already named the best reading.
fn describe_salvage(ending: Ending, two: BestTwo, known: [Mask]) -> Text {
  match ending {
    :salvaged(_, _) => describe_ending(ending, two, known)
    :old_reader_differs => "not salvaged: the old reader differs"
    else => "not salvaged: {describe_ending(ending, two, known)}"
  }
}

fn describe_share(share: Share) -> Text {
  "{share.agreed.with_commas()} of {share.measured.with_commas()} measured values"
}

fn describe(reading: Reading, known: [Mask]) -> Text {
  mask = known[reading.mask]
  order = reading.order
  "{mask.name} ({order.rows}, {order.direction} from {start_text(reading, mask)}E)"
}

fn reading_cells(found: Reading?, known: [Mask]) -> List<Text> {
  reading = found else return List.filled(reading_columns.size, "")
  mask = known[reading.mask]
  order = reading.order
  [mask.name, order.rows.name, order.direction.name, start_text(reading, mask), "{reading.score}"]
}

fn start_text(reading: Reading, mask: Mask) -> Text {
  reading.order.start_longitude(mask).text().without_trailing_zeros()
}
