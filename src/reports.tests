import ./scanning { Order }
import ./worlds { Side }

expect grid_csv(Grid { width: 2, cells: [2850, none, -5, 0] }) == "28.50,NaN\n-0.05,0.00\n"

test "every value that a file can hold reads back from its text" {
  cells = List.filled_by(65_536, at => some(i16(at - 32_768)))
  lines = grid_csv(Grid { width: 1, cells }).lines().map(line => Text(line))
  expect lines.size == cells.size
  for at, line in lines { expect line.to_float() == F64(at - 32_768) / 100.0 }
}

test "a doubtful cell is empty in the partial grid, and listed in map order" {
  partial = Partial {
    best: Grid { width: 3, cells: [2850, none, -5, none, -999, 0] },
    is_doubtful: [false, true, true, false, false, true],
  }

  expect partial_csv(partial) == "28.50,,\nNaN,-9.99,\n"
  expect doubtful_csv(partial) == "row,column,best\n1,2,NaN\n1,3,-0.05\n2,3,0.00\n"
}

test "the list fills each of a partial grid's gaps once, and gives the whole grid" (
  width: Side,
  height: Side,
  cells: [i16?; 36],
  is_doubtful: [Bool; 36],
) {
  best = Grid { width, cells: cells[..width * height] }
  partial = Partial { best, is_doubtful: is_doubtful[..width * height] }
  var rows = partial_csv(partial).lines().map(line => line.split(',').map(field => Text(field)))
  for line in doubtful_csv(partial).lines()[1..] {
    [row, column, value] = line.split(',').list() else panic("a line has three fields")
    (some(down), some(across)) = (row.to_int(), column.to_int()) else panic("a place is a number")
    expect replace(edit rows[down - 1][across - 1], Text(value)) == ""
  }

  expect rows.map(fields => fields.join(",") + "\n").join("") == grid_csv(best)
}

expect describe_share(Share { agreed: 1024, measured: 1_000_000 })
  == "1,024 of 1,000,000 measured values"

test "each file is reported, and listed as undecided unless it has a grid" {
  known = [Mask.parse("old", "...."), Mask.parse("new", ".".repeat(16))]
  two = BestTwo {
    best: Reading { mask: 1, order: Order { start: 1 }, score: 0.5 },
    runner_up: Reading {
      mask: 0,
      order: Order { rows: :northward, direction: :westward, start: 2 },
      score: 0.75,
    },
  }

  var report = Report.new()
  report.add("a", :clear(two, :restored(Grid { width: 1, cells: [] })), known)
  report.add("b", :too_close(two, [two.best, two.runner_up], none), known)
  report.add("c", :clear(two, :old_reader_differs), known)
  report.add("d,e", :no_mask_fits(7), known)
  report.add("f", :bad_end(:odd_size), known)
  texts = report.finish()
  expect texts.all.lines()[1..] == [
    "a,restored,same,new,southward,eastward,22.5,0.500000,old,northward,westward,180,0.750000",
    "b,undecided,,new,southward,eastward,22.5,0.500000,old,northward,westward,180,0.750000",
    "c,undecided,differs,new,southward,eastward,22.5,0.500000,old,northward,westward,180,0.750000",
    `"d,e",undecided,,,,,,,,,,,`,
    "f,undecided,,,,,,,,,,,",
  ]

  expect texts.rivals == "file,mask,rows,direction,start,score\n"
  expect texts.undecided.lines() == [
    "file,reason",
    `b,"new (southward, eastward from 22.5E) is only 0.250000 ahead of old (northward, westward from 180E)"`,
    `c,"the old reader gives another grid for new (southward, eastward from 22.5E)"`,
    `"d,e",no mask has exactly 7 ocean cells`,
    "f,the file ends in the middle of a value",
  ]
}
