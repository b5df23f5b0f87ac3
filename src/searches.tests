import sim
import ./old_reader { OldReader }
import ./reports { Report, ReportTexts }
import ./scanning { Order, RowDirection, RowOrder }
import ./smoothness { Joins }
import ./worlds {
  Side, any_mask, climate, continents, drawn_mask, file_of, moved_coast, packed_climate,
}

fn search(margin: Margin) -> Search {
  Search { known: [continents("early", 0)], starts: [], margin }
}

expect first_numbers([0x34, 0x12, 0xff, 0xff, 0x00, 0x80], 3) == [0x1234, -1, -32_768]
expect search(0).examine([1, 2, 3]) == :bad_end(:odd_size)
expect search(0).examine([]) == :no_mask_fits(0)

test "a file is restored until the margin reaches its lead" {
  mask = continents("early", 0)
  contents = packed_climate(mask, Order { rows: :northward, start: 12 })
  :clear(two, :restored(grid)) = search(0).examine(contents) else panic("it wasn't restored")
  for at, value in climate() {
    expect grid.cells[at] == if mask.is_ocean[at] { some(value) } else { none }
  }

  expect search(two.gap() - 0.000001).examine(contents) == :clear(two, :restored(grid))
  expect search(two.gap()).examine(contents) is :too_close(same, _, none) and same == two
}

test "a file is restored until its score is over the limit, whatever the margin" {
  contents = packed_climate(continents("early", 0), Order {})
  :clear(two, :restored(grid)) = search(0).examine(contents) else panic("it wasn't restored")
  score = two.best.score
  expect Search { ..search(0), max_score: score }.examine(contents) == :clear(two, :restored(grid))
  expect Search { ..search(99), max_score: score }.examine(contents) is :too_close(same, _, none)
    and same == two
  expect Search { ..search(each(0, 99)), max_score: score - 0.000001 }.examine(contents)
    == :too_rough(two)
}

test "a file is restored until its steepest step is over the limit, whatever the margin" {
  contents = packed_climate(continents("early", 0), Order { direction: :westward, start: 5 })
  :clear(two, :restored(grid)) = search(0).examine(contents) else panic("it wasn't restored")

  // Each row is 4 degrees colder than the one before it, on the way to a pole.
  expect Search { ..search(0), max_step: 4 }.examine(contents) == :clear(two, :restored(grid))
  expect Search { ..search(99), max_step: 4 }.examine(contents) is :too_close(same, _, none)
    and same == two
  expect Search { ..search(each(0, 99)), max_step: 3.999999 }.examine(contents)
    == :too_steep(two, Step { low: -20, high: 380 })
}

test "a file of nothing but markers ties with itself" {
  markers = List.filled(continents("early", 0).ocean_count(), i16(-999))
  expect Search { ..search(0), missing: [-999], max_score: 0 }.examine(file_of(markers))
      is :too_close(two, _, none)
    and two.runner_up.score == 0
}

// Returns the outcome as the user sees it, apart from the grid.
fn reported(search: Search, values: [i16]) -> ReportTexts {
  var report = Report.new()
  report.add("file", search.examine(file_of(values)), search.known)
  report.finish()
}

test "it makes no difference which number stands for not measured" (
  width: Side,
  height: Side,
  pool: [i16?; 36],
  markers: (i16, i16),
  max_score: Limit?,
  max_step: Limit?,
  is_salvaging: Bool,
) {
  mask = any_mask(width, height)

  // A marker's number can't also be a measurement.
  cells = pool[..mask.ocean_count()].map(cell => {
    if cell == markers.0 or cell == markers.1 { none } else { cell }
  })

  threshold: Threshold? = if is_salvaging { 1 } else { none }
  reports = [markers.0, markers.1].map(
    marker => reported(
      Search {
        known: [mask],
        starts: [],
        margin: 0,
        missing: [marker],
        max_score,
        max_step,
        salvage: threshold,
      },
      cells.map(cell => cell else marker),
    )
  )

  expect reports[0] == reports[1]
}

// Salvages among masks whose ocean counts may differ by one, with 3 as a marker.
fn any_search(width: Side, height: Side) -> Search {
  Search {
    known: masks.without_copies([any_mask(width, height), any_mask(width, height)]),
    starts: [],
    margin: Degrees.units(500 * Sim.below(5)),
    missing: [3],
    salvage: 50,
  }
}

fn any_values(count: Size) -> List<i16> { List.filled_by(count, _ => i16(Sim.below(4))) }

test "a file that doesn't end in the end mark gets what it gets without one" (
  width: Side,
  height: Side,
) {
  plain = any_search(width, height)
  values = any_values(plain.known[0].ocean_count() + Sim.below(2))
  end_mark = sim.one_of([i16(0), 1, 2, 3].filter(number => number != values.last()))
  expect Search { ..plain, end_mark }.examine(file_of(values)) == plain.examine(file_of(values))
}

test "a file with an end mark gets what a trimmed copy gets, unless a mask fits it untrimmed" (
  width: Side,
  height: Side,
) {
  plain = any_search(width, height)
  values = any_values(max(plain.known[0].ocean_count() + Sim.below(3) - 1, 0))
  end_mark = i16(Sim.below(4))
  contents = file_of(values + [end_mark])
  trimmed = plain.examine(file_of(values))
  untrimmed = plain.examine(contents)
  expect Search { ..plain, end_mark }.examine(contents) == match (trimmed, untrimmed) {
    (_, :no_mask_fits(_)) => trimmed
    (:no_mask_fits(_), _) => if end_mark == 3 {
      untrimmed
    } else {
      :bad_end(:fits_only_with_end_mark)
    }
    else => :bad_end(:fits_both_ways)
  }
}

test "a file that's too big for every mask gets the reason that it would if it were read" (
  width: Side,
  height: Side,
) {
  marked = Search { ..any_search(width, height), end_mark: sim.one_of([none, some(i16(1)), 256]) }
  contents = List.filled_by(marked.max_bytes() + each(1..=4), _ => u8(Sim.below(2)))
  expect marked.dismiss(contents.size, contents.last_items(2)) == marked.examine(contents)
}

test "a grid is withheld if the old reader's differs in even one cell" {
  mask = continents("early", 0)
  layout = grids.old_layout(mask, Order {})
  stored = OldReader.pack(layout, climate())
  var answers = [OldReader.unpack(layout, stored, 0), OldReader.unpack(layout, stored, 1)]
  wrong = each(0, 1)
  answers[wrong][each(0, mask.is_ocean.size - 1)] += 1
  for answer in answers[..wrong + 1] { OldReader.unpack.answer_next(answer) }
  expect search(0).examine(packed_climate(mask, Order {})) is :clear(_, :old_reader_differs)
}

test "a mask with no neighboring ocean cells is never chosen" {
  known = ["..##\n.###", ".#.#\n#.##"].map(map => Mask.parse("m", map))
  expect Search { known, starts: [], margin: 0 }.examine([1, 0, 2, 0, 9, 0])
    is :too_close(_, _, none)
}

// A test may only take so many steps, which is what this one is about.
test "a small sea on a fine map of the globe doesn't take long" {
  mask = drawn_mask("lake", 14_400, 40, (row, column) => not (row < 2 and 800 <= column < 803))
  contents: List<u8> = [10, 0, 20, 0, 30, 0, 11, 0, 21, 0, 31, 0]
  expect Search { known: [mask], starts: [], margin: 0 }.examine(contents)
      is :too_close(two, _, none)
    and two.best.order == Order {}
}

type Unpacked { score: Degrees, cells: List<i16?> }

// Has the old reader unpack the values on every mask and in every order, with none left out.
fn every_grid(known: [Mask], stored: [i16], missing: [i16]) -> List<Unpacked> {
  var found = List<Unpacked>()
  for mask in known {
    for start in 0..mask.width {
      for rows in RowOrder.all {
        for direction in RowDirection.all {
          layout = grids.old_layout(mask, Order { rows, direction, start })
          cells = OldReader.unpack(layout, stored, -1).map(value => {
            if value == -1 { none } else { some(value) }
          })

          score = Joins.of(mask).score(cells.filter_map(cell => cell), missing).degrees
          found.push(Unpacked { score, cells })
        }
      }
    }
  }

  found
}

test "salvage shows just what all grids within the margin have, and changes nothing else" (
  width: Side,
  height: Side,
) {
  mask = any_mask(width, height)
  plain = Search {
    known: masks.without_copies([mask, moved_coast(mask), moved_coast(mask)]),
    starts: [],
    margin: Degrees.units(500 * Sim.below(5)),
    missing: [3],
    max_score: sim.one_of([none, some(Degrees(0.01))]),
  }

  stored = List.filled_by(mask.ocean_count(), _ => sim.one_of([i16(0), 0, 0, 0, 1, 2, 3]))
  before = plain.examine(file_of(stored))
  outcome = Search { ..plain, salvage: 50 }.examine(file_of(stored))
  :too_close(two, _, none) = before else {
    expect outcome == before
    return
  }

  :too_close(same_two, _, some(ending)) = outcome else panic("it got no ending")
  expect same_two == two
  if ending is :too_few_steps { return }

  all = every_grid(plain.known, stored, plain.missing)
  best = all.min_by(grid => grid.score.units) else panic("the masks fit")
  close = all.filter(grid => grid.score <= best.score + plain.margin)
  is_doubtful =
    List.filled_by(width * height, at => { close.any(grid => grid.cells[at] != best.cells[at]) })

  sure = List.filled_by(width * height, at => if is_doubtful[at] { none } else { best.cells[at] })
  share = salvage.Share {
    agreed: sure.count(cell => cell is not none and cell != 3),
    measured: stored.count(value => value != 3),
  }

  if 2 * share.agreed < share.measured {
    expect ending == :too_little_agreed(share)
  } else {
    expect ending is :salvaged(found, partial)
      and found == share
      and partial.is_doubtful == is_doubtful
      and close.any(grid => grid.score == best.score and grid.cells == partial.best.cells)
  }
}
