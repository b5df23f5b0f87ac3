// Files that may close with an end mark. It is usually "~~", which is 32382 (see commands.tests).
import server/scenarios { CommandResult, read_file, write_file }
import ../main { with_files }
import ../worlds { file_of }
import ./archives/islands
import ./commands { coastline, results_of, row_of }

const end_marked = "{islands.options} --end-mark 32382"
const mark_needed = "a mask fits only if its end mark is a value"

test "files with and without an end mark are read in one run" with scenarios {
  with_files(islands.files, () => {
    write_file("feb", "{islands.feb}~~")
    write_file("mar", islands.backward)
    expect coastline("{end_marked} feb mar")
      == CommandResult { stdout: "{islands.feb_restored}mar: {islands.backward_restored}" }
    grid = read_file("out/grids/feb.csv") else panic("it has no grid")
    expect grid.ends_with("\nNaN,NaN,123.65,123.76,123.82,123.74,NaN,NaN\n")
    expect read_file("out/grids/mar.csv") == grid

    expect coastline("{islands.options} feb mar", out: "other") == CommandResult {
      exit_code: 1,
      stdout: "feb: undecided: no mask has exactly 25 ocean cells\n"
        + "mar: {islands.backward_restored}",
    }
  })
}

test "an end mark can be any stored number, and isn't scored" with scenarios {
  mark: i16 = each(-22_077, 0, -32_768, 32_767)
  with_files(islands.files, () => {
    write_file("mar", concat([islands.backward, file_of([mark])]))
    expect coastline("{islands.options} --max-score 0.1 --end-mark {mark} mar")
      == CommandResult { stdout: "mar: {islands.backward_restored}" }
  })
}

test "the end mark's number can be a marker earlier in the file" with scenarios {
  with_files(islands.files, () => {
    write_file("feb", "{islands.feb[..6]}~~{islands.feb[8..]}~~")
    expect coastline("{end_marked} --missing 32382 feb")
      == CommandResult { stdout: islands.feb_restored.replace("0.007790", "0.008799") }
    expect read_file("out/grids/feb.csv") is some(grid) and grid.count("323.82") == 1
  })
}

test "a salvage doesn't count or write the end mark" with scenarios {
  with_files(islands.files, () => {
    write_file("jan", "{islands.jan}~~")
    expect coastline("{end_marked} --salvage 90 jan")
      == CommandResult { exit_code: 1, stdout: islands.jan_salvaged }
    expect read_file("out/partial/jan.csv") == islands.jan_partial
    expect read_file("out/doubtful/jan.csv") == islands.jan_list
  })
}

test "a file has one end mark at most, which its reason doesn't count" with scenarios {
  with_files(islands.files, () => {
    write_file("short", "{islands.feb[..40]}~~")
    write_file("other", "{islands.feb}é")
    write_file("twice", "{islands.feb}~~~~")
    write_file("odd", "{islands.feb}0~~")
    write_file("bare", "~~")
    write_file("empty", "")
    expect coastline("{end_marked} short other twice odd bare empty") == CommandResult {
      exit_code: 1,
      stdout: """
        short: undecided: no mask has exactly 20 ocean cells
        other: undecided: no mask has exactly 25 ocean cells
        twice: undecided: no mask has exactly 25 ocean cells
        odd: undecided: the file ends in the middle of a value
        bare: undecided: no mask has exactly 0 ocean cells
        empty: undecided: no mask has exactly 0 ocean cells

        """,
    }
  })
}

test "a last temperature that equals the end mark is only kept without the option" with scenarios {
  with_files(islands.files, () => {
    expect coastline("{islands.options} --end-mark 12374 feb", out: "other")
      == CommandResult { exit_code: 1, stdout: "feb: undecided: {mark_needed}\n" }
    expect coastline("{islands.options} feb") == CommandResult { stdout: islands.feb_restored }
    expect read_file("out/grids/feb.csv") is some(grid) and grid.ends_with(",123.74,NaN,NaN\n")
  })
}

test "a file that has lost a value doesn't get its end mark as a temperature" with scenarios {
  with_files(islands.files, () => {
    write_file("lost", "30:0S0I0>06060H0P0T0F0>0<0B0I0R0Q0F0@0M0X0^0V0~~")
    write_file("feb", "{islands.feb}~~")
    expect coastline("{end_marked} --missing -22077 lost feb") == CommandResult {
      exit_code: 1,
      stdout: "lost: undecided: {mark_needed}\n{islands.feb_restored}",
    }

    expect results_of("lost") == []
    expect row_of("lost", report: "undecided.csv") == [mark_needed]
    expect row_of("lost") == ["undecided"] + List<Text>.filled(11, "")
  })
}

test "a last marker is kept, whether or not it has the end mark's number" with scenarios {
  with_files(islands.files, () => {
    write_file("feb", "{islands.feb[..46]}~~")
    write_file("in/feb", "{islands.feb[..46]}é")
    ran = coastline("{end_marked} --missing 32382 feb")
    expect ran.exit_code == 0
    expect ran == coastline("{end_marked} --missing -22077 in/feb", out: "other")
    expect read_file("out/report.csv") == read_file("other/report.csv")
  })
}

test "a last number that's both the end mark and a marker is what the masks need" with scenarios {
  with_files(islands.files, () => {
    write_file("ice", "{islands.feb[..46]}~~")
    write_file("feb", "{islands.feb}~~")
    expect coastline("{end_marked} --missing 32382 ice feb") == CommandResult {
      stdout: "ice: restored: 1971.txt (southward, eastward from 0E) leads by 0.008193\n"
        + islands.feb_restored,
    }
  })
}

test "a file that masks fit with and without its last number is undecided" with scenarios {
  reason = "its last number could be an end mark or a value, since masks fit both ways"
  with_files(islands.files, () => {
    write_file("masks/1990.txt", islands.map.replace("##....##", "##.....#"))
    write_file("mar", "{islands.feb}~~")
    expect coastline("{end_marked} --salvage 1 mar feb")
      == CommandResult { exit_code: 1, stdout: "mar: undecided: {reason}\n{islands.feb_restored}" }
    expect results_of("mar") == []
    expect read_file("out/undecided.csv") == "file,reason\nmar,\"{reason}\"\n"
    expect row_of("mar") == ["undecided"] + List<Text>.filled(11, "")

    // That's so even if the number is a marker.
    expect coastline("{end_marked} --missing 32382 mar", out: "other")
      == CommandResult { exit_code: 1, stdout: "mar: undecided: {reason}\n" }
    expect coastline("{end_marked} --missing 32382 --salvage 1 mar feb", out: "salvaged")
      == CommandResult { exit_code: 1, stdout: "mar: undecided: {reason}\n{islands.feb_restored}" }
  })
}
