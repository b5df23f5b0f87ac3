// --salvage: partial grids, their lists and rivals.csv. disks.tests has the saves that fail.
import server/scenarios { CommandResult, read_file, write_file }
import ../main { with_files }
import ../old_reader { OldReader }
import ./archives/islands
import ./commands { FaultyReader, coastline, results_of, rivals_header, row_of }

test "a salvaged file stays undecided, and gets a partial grid and a list" with scenarios {
  with_files(islands.files, () => {
    write_file("mar", islands.jan[..46])
    expect coastline("{islands.salvage_options} jan feb mar") == CommandResult {
      exit_code: 1,
      stdout: "{islands.jan_salvaged}{islands.feb_restored}"
        + "mar: undecided: no mask has exactly 23 ocean cells\n",
    }

    expect read_file("out/partial/jan.csv") == islands.jan_partial
    expect read_file("out/doubtful/jan.csv") == islands.jan_list
    expect results_of("jan") == ["partial", "doubtful"]
    expect results_of("feb") == ["grids"] and results_of("mar") == []
    expect row_of("jan")[..2] == ["undecided", "same"]
    expect read_file("out/undecided.csv") is some(list)
      and list.lines()[1] == "jan,\"{islands.jan_gap}; salvaged 23 of 24 measured values\""
  })
}

test "a third reading counts once the margin reaches it, even above the limit" with scenarios {
  with_files(islands.files, () => {
    write_file("masks/1990.txt", islands.third_map)
    expect coastline("--start 0 --margin 0.001124 --salvage 100 jan") == CommandResult {
      exit_code: 1,
      stdout: "jan: undecided: {islands.jan_gap}; not salvaged: "
        + "the close readings agree on 23 of 24 measured values\n",
    }

    row = row_of("jan")
    expect row[..2] == ["undecided", ""] and results_of("jan") == []
    for at, limit in ["", "--max-score {row[6]} "] {
      expect coastline("--start 0 --margin 0.001125 --salvage 90 {limit}jan", out: "out{at}")
        == CommandResult { exit_code: 1, stdout: islands.jan_salvaged.replace("23 of", "22 of") }
    }
  })
}

test "markers aren't counted, and an agreed one is written like any value" with scenarios {
  with_files(islands.files, () => {
    write_file("jan", "30<0R0~~~~:060D0Q0V0P0C0;0=0D0L0U0Q0G0?0L0~~~~X0")
    write_file("feb", "30<0R0~~~~~~60D0Q0V0P0C0;0=0D0L0U0Q0G0?0L0~~~~X0")
    expect coastline("--start 0 --margin 0.003 --missing 32382 --salvage 95 jan feb")
      == CommandResult {
        exit_code: 1,
        stdout: """
          jan: undecided: 1971.txt (southward, eastward from 0E) is only 0.000199 ahead of 1985.txt (southward, eastward from 0E); salvaged 19 of 20 measured values
          feb: undecided: 1985.txt (southward, eastward from 0E) is only 0.000077 ahead of 1971.txt (southward, eastward from 0E); not salvaged: the close readings agree on 18 of 19 measured values

          """,
      }

    expect read_file("out/partial/jan.csv") is some(grid)
      and grid.starts_with("123.39,123.48,NaN,NaN,123.70,323.82,323.82,123.46\n")
  })
}

test "a file that's too rough gets no ending, and one with no steps isn't salvaged" with scenarios {
  with_files(islands.files, () => {
    write_file("noise", "P0]0s030k0O060D0>0_0l0O0`0u0=0y0O010K0d0S0G0a0D0")
    write_file("ice", "~~~~S0~~~~~~~~~~~~~~M0C0>0~~~~~~S0~~~~~~~~~~~~~~")
    expect coastline(
      "--start 0 --margin 0.05 --missing 32382 --max-score 0.1 --salvage 1 noise ice"
    )
      == CommandResult {
        exit_code: 1,
        stdout: """
          noise: undecided: the best score, 0.310642, is over the limit
          ice: undecided: 1971.txt (northward, eastward from 0E) is only 0.035355 ahead of 1985.txt (southward, westward from 0E); not salvaged: too few measured cells touch

          """,
      }

    expect results_of("noise") == [] and results_of("ice") == []
    expect row_of("ice")[1] == ""
  })
}

test "a file isn't salvaged if a close mask has another shape" with scenarios {
  with_files(islands.files, () => {
    write_file("two/1971.txt", islands.map)
    write_file("two/coarse.txt", "......\n".repeat(4))
    expect coastline("--start 0 --margin 0.1 --salvage 1 jan", masks: "two") == CommandResult {
      exit_code: 1,
      stdout: "jan: undecided: 1971.txt (southward, eastward from 0E) is only 0.014214 ahead of "
        + "1971.txt (southward, westward from 0E); not salvaged: the close masks differ in shape\n",
    }

    expect row_of("jan")[1] == "" and results_of("jan") == []
  })
}

test "a file isn't salvaged if the old reader differs" with scenarios, OldReader = FaultyReader {} {
  with_files(islands.files, () => {
    write_file(
      "north",
      [islands.jan[40..], islands.jan[26..40], islands.jan[12..26], islands.jan[..12]].join(""),
    )
    reason =
      "{islands.jan_gap.replace("southward", "northward")}; not salvaged: the old reader differs"
    expect coastline("{islands.salvage_options} north jan") == CommandResult {
      exit_code: 2,
      stdout: "north: undecided: {reason}\n{islands.jan_salvaged}",
    }

    expect row_of("north")[1] == "differs" and results_of("north") == []
  })
}

test "rivals.csv has each close reading of each file that got an ending" with scenarios {
  with_files(islands.files, () => {
    write_file("masks/1990.txt", islands.third_map)
    write_file("flat", "30".repeat(24))
    write_file("mar", islands.jan[..46])
    _ = coastline("--start 0 --margin 0.001125 --salvage 92 jan mar flat feb")
    rivals = read_file("out/rivals.csv") else panic("it wasn't saved")
    expect rivals.lines()[..4] == [
      rivals_header,
      "jan,1971.txt,southward,eastward,0,0.064780",
      "jan,1985.txt,southward,eastward,0,0.064947",
      "jan,1990.txt,southward,eastward,0,0.065905",
    ]

    // All of its readings tie, and the first two are still the ones in the report.
    ties = rivals.lines()[4..]
    row = row_of("flat")
    expect ties.size == 12 and Set.of(ties.map(line => Text(line))).size == 12
    expect ties[0] == "flat,{row[2..7].join(",")}" and ties[1] == "flat,{row[7..].join(",")}"
  })
}

test "rivals.csv is saved with --salvage, even if it's empty, and not without" with scenarios {
  with_files(islands.files, () => {
    expect coastline("{islands.options} jan")
      == CommandResult { exit_code: 1, stdout: "jan: undecided: {islands.jan_gap}\n" }
    expect read_file("out/rivals.csv") is none and results_of("jan") == []
    expect coastline("{islands.salvage_options} feb", out: "other")
      == CommandResult { stdout: islands.feb_restored }
    expect read_file("other/rivals.csv") == "{rivals_header}\n"
  })
}
