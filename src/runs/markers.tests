// Values that mean "not measured". commands.tests says what "~~" and "é" stand for.
import server/scenarios { CommandResult, read_file, write_file }
import ../main { with_files }
import ../worlds { file_of }
import ./archives/months
import ./commands { coastline, row_of }

test "a marker is left out of the score, and lands unchanged in its cell" with scenarios {
  (marker, written): (i16, Str) =
    each((32_382, "323.82"), (-999, "-9.99"), (0, "0.00"), (-32_768, "-327.68"), (32_767, "327.67"))
  with_files(months.files, () => {
    write_file("jan", concat([file_of([marker]), months.jan[2..]]))
    expect coastline("{months.options} --missing {marker} jan feb") == CommandResult {
      stdout: months.jan_restored.replace("0.017933", "0.018959") + months.feb_restored,
    }

    expect read_file("out/grids/jan.csv") is some(grid)
      and grid.starts_with("{written},123.61,NaN,")
  })
}

test "several markers are left out, and the limit applies to what remains" with scenarios {
  with_files(months.files, () => {
    write_file("feb", `e0\0U0~~m0b0W0P0J0M0éé]0L0F0I0S0[0d0I0B0E0O0W0a0`)
    write_file("junk", months.junk)
    expect coastline(
      "{months.options} --missing -22077 --missing 32382 --max-score 0.058881 feb junk"
    )
      == CommandResult {
        exit_code: 1,
        stdout: months.feb_restored.replace("0.007279", "0.008623") + months.junk_too_rough,
      }
  })
}

test "a reading that leads only because it has no steps gets no grid" with scenarios {
  with_files(months.files, () => {
    write_file("sparse", "~~I0_0~~~~~~~~~~~~~~~~R0~~~~~~~~~~~~~~~~~~~~~~~~~~")
    write_file("one/1971", months.early_map)
    options = "--start 0 --missing 32382 sparse"
    expect coastline("--margin 0.002 {options}", masks: "one")
      == CommandResult { exit_code: 1, stdout: "sparse: undecided: too few measured cells touch\n" }
    expect read_file("out/grids/sparse.csv") is none
    expect row_of("sparse", report: "undecided.csv") == ["too few measured cells touch"]
    expect row_of("sparse")[..2] == ["undecided", ""] and row_of("sparse")[6] == "0.000000"

    // If it doesn't lead by more than the margin, that's the reason.
    expect coastline("--margin 1 {options}", masks: "one", out: "wide").stdout.contains(" is only ")
    expect row_of("sparse") == row_of("sparse", out: "wide")
  })
}
