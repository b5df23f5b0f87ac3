// --max-score and --max-step.
import server/scenarios { CommandResult, read_file, write_file }
import ../main { with_files }
import ./archives/islands
import ./archives/months
import ./commands { coastline, results_of, rivals_header, row_of }

test "a score over the limit is reported, even if the runner-up is close" with scenarios {
  with_files(months.files, () => {
    expect coastline("--margin 1 --max-score 0.060919 jan feb") == CommandResult {
      exit_code: 1,
      stdout: """
        jan: undecided: 1971 (southward, eastward from 0E) is only 0.017933 ahead of 1971 (southward, westward from 315E)
        feb: undecided: the best score, 0.060920, is over the limit

        """,
    }
  })
}

test "a file that's too rough gets no grid, and keeps its readings" with scenarios {
  with_files(months.files, () => {
    write_file("junk", months.junk)
    expect coastline("--margin 0 junk", out: "unlimited").exit_code == 0
    expect coastline("--margin 0 --max-score 0.06092 junk feb")
      == CommandResult { exit_code: 1, stdout: months.junk_too_rough + months.feb_restored }
    expect read_file("out/grids/junk.csv") is none
    expect read_file("out/undecided.csv")
      == "file,reason\njunk,\"the best score, 0.245993, is over the limit\"\n"
    expect row_of("junk")[..2] == ["undecided", ""]
    expect row_of("junk")[2..] == row_of("junk", out: "unlimited")[2..]
  })
}

// `islands.feb`, with the bit that's worth 20.48 degrees flipped in its first value.
const damaged_feb = "38:0S0I0>06060H0P0T0M0F0>0<0B0I0R0Q0F0@0M0X0^0V0"
const damage_found = "the best reading has 123.42 beside 143.87"

test "a file with a step over the limit gets no grid, and keeps its readings" with scenarios {
  with_files(islands.files, () => {
    write_file("damaged", damaged_feb)
    write_file("gap", "30:0S0I0>06060H0P0~~M0F0>0<0B0I0R0Q0F0@0M0X0^0V0")
    expect coastline("{islands.options} --missing 32382 --max-step 4 damaged feb gap")
      == CommandResult {
        exit_code: 1,
        stdout: "damaged: undecided: {damage_found}\n{islands.feb_restored}"
          + "gap: restored: 1971.txt (southward, eastward from 0E) leads by 0.008003\n",
      }

    expect results_of("damaged") == []
    expect read_file("out/undecided.csv") == "file,reason\ndamaged,{damage_found}\n"

    _ = coastline("{islands.options} damaged", out: "other")
    row = row_of("damaged")
    expect row[..2] == ["undecided", ""] and row[2..] == row_of("damaged", out: "other")[2..]
  })
}

test "the step's limit comes after the score's, and before the margin and salvage" with scenarios {
  with_files(islands.files, () => {
    write_file("damaged", damaged_feb)
    limits = "--max-score 1 --max-step 0.11"
    expect coastline("{islands.options} {limits} --salvage 90 feb jan damaged") == CommandResult {
      exit_code: 1,
      stdout: "{islands.feb_restored}jan: undecided: the best reading has 123.55 beside 123.68\n"
        + "damaged: undecided: the best score, 4.456436, is over the limit\n",
    }

    expect results_of("jan") == [] and read_file("out/rivals.csv") == "{rivals_header}\n"
  })
}
