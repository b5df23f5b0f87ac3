// The command line: what is refused, and what a start means.
import server/scenarios { CommandResult, read_file, read_file_bytes, run_command, write_file }
import ../main { with_files }
import ./archives/islands
import ./archives/months
import ./archives/sea
import ./commands { coastline, command_line, has_folder, refusal }

test "a bad value names its option, and nothing is written" with scenarios {
  with_files(months.files, () => {
    for (option, value) in [
      ("--max-score", "-1"),
      ("--max-score", "rough"),
      ("--max-score", "0.0000001"),
      ("--max-step", "-1"),
      ("--max-step", "steep"),
      ("--max-step", "0.0000001"),
      ("--missing", "32768"),
      ("--missing", "-32769"),
      ("--missing", "-9.99"),
      ("--end-mark", "32768"),
      ("--end-mark", "-32769"),
      ("--end-mark", "-9.99"),
      ("--salvage", "0"),
      ("--salvage", "-5"),
      ("--salvage", "100.000001"),
      ("--salvage", "0.0000001"),
      ("--salvage", "90%"),
    ] {
      ran = coastline("{months.options} {option} {value} jan")
      expect ran.exit_code == 2 and ran.stdout == "" and ran.stderr.lines()[0].contains(option)
      expect not has_folder("out")
    }
  })
}

test "only --start and --missing may be repeated, even with the same value" with scenarios {
  all = command_line(
    "{islands.salvage_options} --end-mark 32382 --missing 1 --max-score 1 --max-step 4"
  )
  with_files(islands.files, () => {
    write_file("new/1985", islands.moved_map)
    for (option, value) in [
      ("--masks", "masks"),
      ("--masks", "new"),
      ("--margin", "0.002"),
      ("--out", "out"),
      ("--end-mark", "32382"),
      ("--end-mark", "-22077"),
      ("--max-score", "1"),
      ("--max-step", "4"),
      ("--salvage", "90"),
    ] {
      for again in ["{option} {value} feb", "feb {option}={value}"] {
        expect run_command("{all} {again}") == refusal("{option} was given twice (see --help)")
        expect not has_folder("out")
      }
    }

    expect run_command("{all} --start 0 --missing 1 feb")
      == CommandResult { stdout: islands.feb_restored }
  })
}

test "a run that can't be done properly writes nothing" with scenarios {
  with_files(sea.files, () => {
    expect coastline("{sea.options} sea other/sea") == refusal("two of the files are named sea")
    write_file("in/sea", sea.file)
    expect coastline("{sea.options} in/sea", out: "in") == refusal("in isn't empty")
    expect coastline("--margin -1 sea").exit_code == 2
    expect coastline("{sea.options} --start 361 sea").exit_code == 2
    expect not has_folder("out") and not has_folder("in/grids")
    expect read_file("in/report.csv") is none and read_file_bytes("in/sea") == sea.file
  })
}

test "a start near a cell's middle begins with that cell, and any other at an edge" with scenarios {
  with_files(islands.files, () => {
    write_file("mar", "V0^0X0M0<0@0F0Q0R0I0B060>0F0M0T0P0H03060>0I0S0:0")
    expect coastline("--margin 0.002 --start 33.7 feb mar", out: "middle") == CommandResult {
      stdout: "{islands.feb_restored}mar: {islands.backward_restored.replace(" 0E", " 45E")}",
    }

    write_file("mar", islands.backward)
    expect coastline("--margin 0.002 --start 11.25 feb mar", out: "edge")
      == CommandResult { stdout: "{islands.feb_restored}mar: {islands.backward_restored}" }
  })
}

test "a start may be west of 0°" with scenarios {
  with_files(islands.files, () => {
    write_file("flat", "@0".repeat(24))
    write_file("west", "V0^0X0M0Q0R0I0B0<0@0F0M0T0P0H060>0F0I0S0:03060>0")
    expect coastline("--margin 0 --start -90 flat west") == CommandResult {
      exit_code: 1,
      stdout: """
        flat: undecided: 1971.txt (southward, eastward from 270E) is only 0.000000 ahead of 1971.txt (northward, eastward from 270E)
        west: restored: 1971.txt (northward, westward from 270E) leads by 0.007790

        """,
    }
  })
}

test "starts with only land between them are one reading, under the first" with scenarios {
  with_files(
    [
      ("masks/1971", "..##....\n..##....\n.###....\n#.##...#\n"),
      ("strait", "S0I0>06030:0T0M0F0>060?0Z0Q0F0@0<0^0V0J0E0"),
    ],
    () => {
      expect coastline("--margin 0.002 --start 135 --start 90 --start 180 strait")
        == CommandResult {
          stdout: "strait: restored: 1971 (southward, eastward from 135E) leads by 0.003128\n",
        }
    },
  )
}
