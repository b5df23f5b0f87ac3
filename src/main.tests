// Runs the real main on a simulated machine, for its main job. runs/ has the tests of each other
// subject, and runs/commands.tests explains what they all share.
import server/scenarios { CommandResult, check_concurrent, read_file, read_file_bytes, write_file }
import ./old_reader { OldReader }
import ./worlds { file_of }
import ./runs/archives/islands
import ./runs/archives/months
import ./runs/archives/sea
import ./runs/commands { FaultyReader, coastline, command_line, results_of, row_of }

pub fn with_files(files: [(Str, [u8])], scene: fn()) {
  scenarios.run(main, autostart: false, files: files, scene)
}

const report_header = "file,status,old_reader,mask,rows,direction,start,score,"
  + "runner_up_mask,runner_up_rows,runner_up_direction,runner_up_start,runner_up_score"

test "a file is restored, and its mask and order are reported" with scenarios {
  with_files(sea.files, () => {
    ran = coastline("{sea.options} sea")
    expect ran.exit_code == 0 and ran.stderr == ""
    expect ran.stdout.starts_with("sea: restored: 1971 (northward, westward from 180E) leads by ")
    expect read_file("out/grids/sea.csv") == sea.grid
    expect read_file("out/undecided.csv") == "file,reason\n"
    expect read_file("out/report.csv") == "{report_header}\nsea,restored,same,{sea.readings}\n"
  })
}

test "undecided files are listed and get no grid, and the rest are restored" with scenarios {
  with_files(sea.files, () => {
    expect coastline("{sea.options} --start -180 flat cut sea").exit_code == 1
    expect read_file("out/undecided.csv") == """
      file,reason
      flat,"1971 (southward, eastward from 180E) is only 0.000000 ahead of 1971 (northward, eastward from 180E)"
      cut,no mask has exactly 2 ocean cells

      """
    expect read_file("out/grids/flat.csv") is none and read_file("out/grids/cut.csv") is none
    expect read_file("out/grids/sea.csv") == sea.grid
  })
}

test "a wide margin leaves a file undecided" with scenarios {
  with_files(sea.files, () => {
    expect coastline("--margin 5 sea").exit_code == 1
    expect read_file("out/grids/sea.csv") is none
  })
}

test "a score over the limit is reported, even if the runner-up is close" with scenarios {
  with_files(months.files, () => {
    expect coastline("--margin 1 --max-score 0.060919 jan feb") == CommandResult {
      exit_code: 1,
      stdout: """
        jan: undecided: 1971 (southward, eastward from 0E) is only 0.017933 ahead of 1971 (southward, westward from 315E)
        feb: undecided: the best score, 0.060920, is over the limit

        """,
    }
  })
}

test "a file that's too rough gets no grid, and keeps its readings" with scenarios {
  with_files(months.files, () => {
    write_file("junk", months.junk)
    expect coastline("--margin 0 junk", out: "unlimited").exit_code == 0
    expect coastline("--margin 0 --max-score 0.06092 junk feb")
      == CommandResult { exit_code: 1, stdout: months.junk_too_rough + months.feb_restored }
    expect read_file("out/grids/junk.csv") is none
    expect read_file("out/undecided.csv")
      == "file,reason\njunk,\"the best score, 0.245993, is over the limit\"\n"
    expect row_of("junk")[..2] == ["undecided", ""]
    expect row_of("junk")[2..] == row_of("junk", out: "unlimited")[2..]
  })
}

test "a marker is left out of the score, and lands unchanged in its cell" with scenarios {
  (marker, written): (i16, Str) =
    each((32_382, "323.82"), (-999, "-9.99"), (0, "0.00"), (-32_768, "-327.68"), (32_767, "327.67"))
  with_files(months.files, () => {
    write_file("jan", concat([file_of([marker]), months.jan[2..]]))
    expect coastline("{months.options} --missing {marker} jan feb") == CommandResult {
      stdout: months.jan_restored.replace("0.017933", "0.018959") + months.feb_restored,
    }

    expect read_file("out/grids/jan.csv") is some(grid)
      and grid.starts_with("{written},123.61,NaN,")
  })
}

test "several markers are left out, and the limit applies to what remains" with scenarios {
  with_files(months.files, () => {
    write_file("feb", `e0\0U0~~m0b0W0P0J0M0éé]0L0F0I0S0[0d0I0B0E0O0W0a0`)
    write_file("junk", months.junk)
    expect coastline(
      "{months.options} --missing -22077 --missing 32382 --max-score 0.058881 feb junk"
    )
      == CommandResult {
        exit_code: 1,
        stdout: months.feb_restored.replace("0.007279", "0.008623") + months.junk_too_rough,
      }
  })
}

test "a reading that leads only because it has no steps gets no grid" with scenarios {
  with_files(months.files, () => {
    write_file("sparse", "~~I0_0~~~~~~~~~~~~~~~~R0~~~~~~~~~~~~~~~~~~~~~~~~~~")
    write_file("one/1971", months.early_map)
    options = "--start 0 --missing 32382 sparse"
    expect coastline("--margin 0.002 {options}", masks: "one")
      == CommandResult { exit_code: 1, stdout: "sparse: undecided: too few measured cells touch\n" }
    expect read_file("out/grids/sparse.csv") is none
    expect row_of("sparse", report: "undecided.csv") == ["too few measured cells touch"]
    expect row_of("sparse")[..2] == ["undecided", ""] and row_of("sparse")[6] == "0.000000"

    // If it doesn't lead by more than the margin, that's the reason.
    expect coastline("--margin 1 {options}", masks: "one", out: "wide").stdout.contains(" is only ")
    expect row_of("sparse") == row_of("sparse", out: "wide")
  })
}

test "a grid that differs from the old reader's isn't written, and the others are"
    with scenarios, OldReader = FaultyReader {} {
  with_files(sea.files, () => {
    write_file("south", file_of([
      100, 200, 300, -100, 1100, 1200, 1300, 1250, 900, 2200, 2300, 2250,
    ]))
    reason = "the old reader gives another grid for 1971 (northward, westward from 180E)"
    ran = coastline("{sea.options} sea south cut")
    expect ran.exit_code == 2 and ran.stdout.starts_with("sea: undecided: {reason}\n")
    expect read_file("out/grids/sea.csv") is none and read_file("out/grids/south.csv") == sea.grid
    expect read_file("out/undecided.csv")
      == "file,reason\nsea,\"{reason}\"\ncut,no mask has exactly 2 ocean cells\n"
    expect read_file("out/report.csv") is some(report)
      and report.lines()[1] == "sea,undecided,differs,{sea.readings}"
  })
}

test "a name that's too long for a grid doesn't stop the other files" with scenarios {
  with_files(months.files, () => {
    long = "a".repeat(252)
    write_file(long, months.jan)
    expect coastline("{months.options} {long} feb jan") == CommandResult {
      exit_code: 2,
      stdout: "{long}: undecided: its grid can't be saved\n"
        + months.feb_restored
        + months.jan_restored,
      stderr: "coastline: \"out/grids/{long}.csv\": the path or the operation is invalid\n",
    }

    expect read_file("out/undecided.csv") == "file,reason\n{long},its grid can't be saved\n"
    expect row_of(long)[..2] == ["undecided", "same"] and row_of(long)[2..] == row_of("jan")[2..]
    expect read_file("out/grids/feb.csv") is not none
  })
}

// Runs the command once for each call that it makes to the disk, with that call failing and as many
// of the next as `more`. `check` gets each run's output folder and result.
fn fail_each_disk_call(arguments: Str, more: Int, check: fn(Str, CommandResult)) {
  var call = 0
  loop {
    scenarios.main_host().edit_disk(disk => { disk.failing_calls = [call] + List.filled(more, 0) })
    ran = coastline(arguments, out: "out{call}")
    if scenarios.main_host().edit_disk(disk => disk.failing_calls.size > more) { return }
    check("out{call}", ran)
    call += 1
  }
}

test "whichever call to the disk fails, a grid's trouble is only its own" with scenarios {
  with_files(months.files, () => {
    expect coastline("{months.options} jan feb").exit_code == 0
    var unsaved = 0
    fail_each_disk_call("{months.options} jan feb", more: 0, (out, ran) => {
      if read_file("{out}/report.csv") is none {
        // Only the masks, the output folder and the reports are needed by every file.
        expect ran.exit_code == 2 and not ran.stderr.contains("{out}/grids/")
        return
      }

      for name in ["jan", "feb"] {
        row = row_of(name, out)
        grid = read_file("{out}/grids/{name}.csv")
        expect grid == if row[0] == "restored" { read_file("out/grids/{name}.csv") } else { none }
        if ran.stderr.contains("{out}/grids/{name}.csv") {
          unsaved += 1
          expect row_of(name, out, "undecided.csv") == ["its grid can't be saved"]
          expect row[..2] == ["undecided", "same"] and ran.exit_code == 2
          expect row[2..] == row_of(name)[2..]
        }
      }
    })

    expect unsaved > 0
  })
}

test "a grid that can be neither saved nor removed leaves no report to belie" with scenarios {
  with_files(months.files, () => {
    var stuck = 0
    fail_each_disk_call("{months.options} jan", more: 1, (out, ran) => {
      has_grid = read_file("{out}/grids/jan.csv") is not none
      if read_file("{out}/report.csv") is some(report) {
        expect report.contains("\njan,restored,") == has_grid
      } else {
        expect ran.exit_code == 2
        if has_grid and ran.stdout == "" { stuck += 1 }
      }
    })

    expect stuck > 0
  })
}

test "on a disk that ignores case, a name that's taken never costs a grid" with scenarios {
  with_files(months.files, () => {
    write_file("in/JAN", months.feb)
    scenarios.main_host().edit_disk(disk => { disk.ignores_case = true })
    whole = coastline("{months.options} jan in/JAN")
    expect whole.exit_code == 2
    expect whole.stdout == "{months.jan_restored}JAN: undecided: its grid can't be saved\n"
    grid = read_file("out/grids/jan.csv") else panic("jan lost its grid")
    fail_each_disk_call("{months.options} jan in/JAN", more: 0, (out, ran) => {
      if ran.stdout.starts_with(months.jan_restored) {
        expect read_file("{out}/grids/jan.csv") == grid
      }
    })
  })
}

test "a full disk is reported, and leaves no report" with scenarios {
  with_files(sea.files, () => {
    scenarios.set_disk_fault(:full)
    expect coastline("{sea.options} sea") == CommandResult {
      exit_code: 2,
      stdout: "sea: undecided: its grid can't be saved\n",
      stderr: """
        coastline: "out/grids/sea.csv": the disk is full
        coastline: "out/undecided.csv": the disk is full

        """,
    }

    expect read_file("out/report.csv") is none
  })
}

test "whatever fails, my files are kept, and a folder with a report is complete" with scenarios {
  with_files(sea.files, () => {
    mine = ["sea", "flat", "masks/1971", "masks/1985"]
    originals = mine.map(path => read_file_bytes(path))
    expect coastline("--margin 0 sea flat", out: "whole").exit_code == 1

    ran = simulate(() => coastline("{sea.options} sea flat"))
    expect mine.map(path => read_file_bytes(path)) == originals
    expect read_file("out/grids/flat.csv") is none
    if read_file("out/grids/sea.csv") is some(grid) { expect grid == sea.grid }
    if read_file("out/report.csv") is some(report) {
      expect report.contains("\nsea,restored,") == (read_file("out/grids/sea.csv") is not none)
      expect read_file("out/undecided.csv") is some(list) and list.contains("\nflat,")
    }

    expect ran.exit_code != 0
    if ran.exit_code == 1 {
      for name in ["report.csv", "undecided.csv", "grids/sea.csv"] {
        expect read_file("out/{name}") == read_file("whole/{name}")
      }
    }
  })
}

test "two runs never mix their results in one folder" with scenarios {
  with_files(sea.files, () => {
    check_concurrent(command_line("{sea.options} sea"), command_line("{sea.options} flat"))
  })
}

test "a salvaged file stays undecided, and gets a partial grid and a list" with scenarios {
  with_files(islands.files, () => {
    write_file("mar", islands.jan[..46])
    expect coastline("{islands.salvage_options} jan feb mar") == CommandResult {
      exit_code: 1,
      stdout: "{islands.jan_salvaged}{islands.feb_restored}"
        + "mar: undecided: no mask has exactly 23 ocean cells\n",
    }

    expect read_file("out/partial/jan.csv") == islands.jan_partial
    expect read_file("out/doubtful/jan.csv") == islands.jan_list
    expect results_of("jan") == ["partial", "doubtful"]
    expect results_of("feb") == ["grids"] and results_of("mar") == []
    expect row_of("jan")[..2] == ["undecided", "same"]
    expect read_file("out/undecided.csv") is some(list)
      and list.lines()[1] == "jan,\"{islands.jan_gap}; salvaged 23 of 24 measured values\""
  })
}

test "a third reading counts once the margin reaches it, even above the limit" with scenarios {
  with_files(islands.files, () => {
    write_file("masks/1990.txt", islands.third_map)
    expect coastline("--start 0 --margin 0.001124 --salvage 100 jan") == CommandResult {
      exit_code: 1,
      stdout: "jan: undecided: {islands.jan_gap}; not salvaged: "
        + "the close readings agree on 23 of 24 measured values\n",
    }

    row = row_of("jan")
    expect row[..2] == ["undecided", ""] and results_of("jan") == []
    for at, limit in ["", "--max-score {row[6]} "] {
      expect coastline("--start 0 --margin 0.001125 --salvage 90 {limit}jan", out: "out{at}")
        == CommandResult { exit_code: 1, stdout: islands.jan_salvaged.replace("23 of", "22 of") }
    }
  })
}

test "markers aren't counted, and an agreed one is written like any value" with scenarios {
  with_files(islands.files, () => {
    write_file("jan", "30<0R0~~~~:060D0Q0V0P0C0;0=0D0L0U0Q0G0?0L0~~~~X0")
    write_file("feb", "30<0R0~~~~~~60D0Q0V0P0C0;0=0D0L0U0Q0G0?0L0~~~~X0")
    expect coastline("--start 0 --margin 0.003 --missing 32382 --salvage 95 jan feb")
      == CommandResult {
        exit_code: 1,
        stdout: """
          jan: undecided: 1971.txt (southward, eastward from 0E) is only 0.000199 ahead of 1985.txt (southward, eastward from 0E); salvaged 19 of 20 measured values
          feb: undecided: 1985.txt (southward, eastward from 0E) is only 0.000077 ahead of 1971.txt (southward, eastward from 0E); not salvaged: the close readings agree on 18 of 19 measured values

          """,
      }

    expect read_file("out/partial/jan.csv") is some(grid)
      and grid.starts_with("123.39,123.48,NaN,NaN,123.70,323.82,323.82,123.46\n")
  })
}

test "a file that's too rough gets no ending, and one with no steps isn't salvaged" with scenarios {
  with_files(islands.files, () => {
    write_file("noise", "P0]0s030k0O060D0>0_0l0O0`0u0=0y0O010K0d0S0G0a0D0")
    write_file("ice", "~~~~S0~~~~~~~~~~~~~~M0C0>0~~~~~~S0~~~~~~~~~~~~~~")
    expect coastline(
      "--start 0 --margin 0.05 --missing 32382 --max-score 0.1 --salvage 1 noise ice"
    )
      == CommandResult {
        exit_code: 1,
        stdout: """
          noise: undecided: the best score, 0.310642, is over the limit
          ice: undecided: 1971.txt (northward, eastward from 0E) is only 0.035355 ahead of 1985.txt (southward, westward from 0E); not salvaged: too few measured cells touch

          """,
      }

    expect results_of("noise") == [] and results_of("ice") == []
    expect row_of("ice")[1] == ""
  })
}

test "a file isn't salvaged if a close mask has another shape" with scenarios {
  with_files(islands.files, () => {
    write_file("two/1971.txt", islands.map)
    write_file("two/coarse.txt", "......\n".repeat(4))
    expect coastline("--start 0 --margin 0.1 --salvage 1 jan", masks: "two") == CommandResult {
      exit_code: 1,
      stdout: "jan: undecided: 1971.txt (southward, eastward from 0E) is only 0.014214 ahead of "
        + "1971.txt (southward, westward from 0E); not salvaged: the close masks differ in shape\n",
    }

    expect row_of("jan")[1] == "" and results_of("jan") == []
  })
}

test "a file isn't salvaged if the old reader differs" with scenarios, OldReader = FaultyReader {} {
  with_files(islands.files, () => {
    write_file(
      "north",
      [islands.jan[40..], islands.jan[26..40], islands.jan[12..26], islands.jan[..12]].join(""),
    )
    reason =
      "{islands.jan_gap.replace("southward", "northward")}; not salvaged: the old reader differs"
    expect coastline("{islands.salvage_options} north jan") == CommandResult {
      exit_code: 2,
      stdout: "north: undecided: {reason}\n{islands.jan_salvaged}",
    }

    expect row_of("north")[1] == "differs" and results_of("north") == []
  })
}

test "a name that's too long for a partial grid doesn't stop the other files" with scenarios {
  with_files(islands.files, () => {
    long = "n".repeat(252)
    write_file(long, islands.jan)
    expect coastline("{islands.salvage_options} {long} jan") == CommandResult {
      exit_code: 2,
      stdout: "{long}: undecided: {islands.jan_gap}; not salvaged: its grid can't be saved\n"
        + islands.jan_salvaged,
      stderr: "coastline: \"out/doubtful/{long}.csv\": the path or the operation is invalid\n",
    }

    expect row_of(long) == row_of("jan")
  })
}

const rivals_header = "file,mask,rows,direction,start,score"

test "rivals.csv has each close reading of each file that got an ending" with scenarios {
  with_files(islands.files, () => {
    write_file("masks/1990.txt", islands.third_map)
    write_file("flat", "30".repeat(24))
    write_file("mar", islands.jan[..46])
    _ = coastline("--start 0 --margin 0.001125 --salvage 92 jan mar flat feb")
    rivals = read_file("out/rivals.csv") else panic("it wasn't saved")
    expect rivals.lines()[..4] == [
      rivals_header,
      "jan,1971.txt,southward,eastward,0,0.064780",
      "jan,1985.txt,southward,eastward,0,0.064947",
      "jan,1990.txt,southward,eastward,0,0.065905",
    ]

    // All of its readings tie, and the first two are still the ones in the report.
    ties = rivals.lines()[4..]
    row = row_of("flat")
    expect ties.size == 12 and Set.of(ties.map(line => Text(line))).size == 12
    expect ties[0] == "flat,{row[2..7].join(",")}" and ties[1] == "flat,{row[7..].join(",")}"
  })
}

test "rivals.csv is saved with --salvage, even if it's empty, and not without" with scenarios {
  with_files(islands.files, () => {
    expect coastline("{islands.options} jan")
      == CommandResult { exit_code: 1, stdout: "jan: undecided: {islands.jan_gap}\n" }
    expect read_file("out/rivals.csv") is none and results_of("jan") == []
    expect coastline("{islands.salvage_options} feb", out: "other")
      == CommandResult { stdout: islands.feb_restored }
    expect read_file("other/rivals.csv") == "{rivals_header}\n"
  })
}

// Checks what has to be true of jan's results, however the run ended.
fn check_salvage(out: Str) {
  list = read_file("{out}/doubtful/jan.csv")
  grid = read_file("{out}/partial/jan.csv")
  expect list is none or list == islands.jan_list
  expect grid is none or (grid == islands.jan_partial and list == islands.jan_list)
  expect read_file("{out}/grids/jan.csv") is none
  if read_file("{out}/report.csv") is not none {
    expect read_file("{out}/undecided.csv") is some(reasons)
      and reasons.contains("; salvaged ") == (grid is not none)
    expect read_file("{out}/rivals.csv") is some(rivals)
      and rivals.contains("\njan,") == (row_of("jan", out)[1] == "same")
  }
}

test "whichever call to the disk fails, a salvage's trouble is only its own" with scenarios {
  with_files(islands.files, () => {
    var causes = ""
    fail_each_disk_call("{islands.salvage_options} jan feb", more: 0, (out, ran) => {
      check_salvage(out)
      if ran.stderr.contains("{out}/rivals.csv") {
        expect ran.exit_code == 2 and read_file("{out}/report.csv") is none
      }

      if ran.stderr.contains("{out}/partial") or ran.stderr.contains("{out}/doubtful") {
        causes += ran.stderr
        expect ran.exit_code == 2 and results_of("jan", out) == []
        expect ran.stdout
          == "jan: undecided: {islands.jan_gap}; not salvaged: its grid can't be saved\n"
            + islands.feb_restored
        expect row_of("jan", out)[..2] == ["undecided", "same"]
      }
    })

    for path in ["partial", "doubtful", "partial/jan.csv", "doubtful/jan.csv"] {
      expect causes.contains("/{path}\":")
    }
  })
}

test "if the cleanup fails too, only a stuck partial grid ends the run" with scenarios {
  with_files(islands.files, () => {
    var stuck_grids = 0, stuck_lists = 0
    fail_each_disk_call("{islands.salvage_options} jan", more: 1, (out, ran) => {
      check_salvage(out)
      if results_of("jan", out) == ["doubtful"] {
        stuck_lists += 1
        expect ran.exit_code == 2 and read_file("{out}/report.csv") is not none
      } else if results_of("jan", out) == ["partial", "doubtful"] and ran.stdout == "" {
        stuck_grids += 1
        expect ran.exit_code == 2 and read_file("{out}/report.csv") is none
      }
    })

    expect stuck_grids > 0 and stuck_lists > 0
  })
}

test "on a disk that ignores case, a name that's taken never costs a salvage" with scenarios {
  with_files(islands.files, () => {
    write_file("in/JAN", islands.jan.replace("X0", "Y0"))
    scenarios.main_host().edit_disk(disk => { disk.ignores_case = true })
    whole = coastline("{islands.salvage_options} jan in/JAN")
    expect whole.exit_code == 2 and whole.stdout.ends_with("its grid can't be saved\n")
    expect results_of("jan") == ["partial", "doubtful"]
    fail_each_disk_call("{islands.salvage_options} jan in/JAN", more: 0, (out, ran) => {
      if ran.stdout.starts_with(islands.jan_salvaged) { check_salvage(out) }
    })
  })
}

test "a kill, a power cut or a failing disk never leaves a partial grid without its list"
    with scenarios {
  with_files(islands.files, () => {
    ran = simulate(() => coastline("{islands.salvage_options} jan"))
    check_salvage("out")
    expect ran.exit_code != 0
    if ran.exit_code == 1 {
      expect ran.stdout == islands.jan_salvaged and results_of("jan").size == 2
    }
  })
}

test "two runs never mix their salvage in one folder" with scenarios {
  with_files(islands.files, () => {
    write_file("in/jan", "30".repeat(24))
    command = command_line(islands.salvage_options)
    check_concurrent("{command} jan", "{command} in/jan")
  })
}

const end_marked = "{islands.options} --end-mark 32382"
const mark_needed = "a mask fits only if its end mark is a value"

test "files with and without an end mark are read in one run" with scenarios {
  with_files(islands.files, () => {
    write_file("feb", "{islands.feb}~~")
    write_file("mar", islands.backward)
    expect coastline("{end_marked} feb mar")
      == CommandResult { stdout: "{islands.feb_restored}mar: {islands.backward_restored}" }
    grid = read_file("out/grids/feb.csv") else panic("it has no grid")
    expect grid.ends_with("\nNaN,NaN,123.65,123.76,123.82,123.74,NaN,NaN\n")
    expect read_file("out/grids/mar.csv") == grid

    expect coastline("{islands.options} feb mar", out: "other") == CommandResult {
      exit_code: 1,
      stdout: "feb: undecided: no mask has exactly 25 ocean cells\n"
        + "mar: {islands.backward_restored}",
    }
  })
}

test "an end mark can be any stored number, and isn't scored" with scenarios {
  mark: i16 = each(-22_077, 0, -32_768, 32_767)
  with_files(islands.files, () => {
    write_file("mar", concat([islands.backward, file_of([mark])]))
    expect coastline("{islands.options} --max-score 0.1 --end-mark {mark} mar")
      == CommandResult { stdout: "mar: {islands.backward_restored}" }
  })
}

test "the end mark's number can be a marker earlier in the file" with scenarios {
  with_files(islands.files, () => {
    write_file("feb", "{islands.feb[..6]}~~{islands.feb[8..]}~~")
    expect coastline("{end_marked} --missing 32382 feb")
      == CommandResult { stdout: islands.feb_restored.replace("0.007790", "0.008799") }
    expect read_file("out/grids/feb.csv") is some(grid) and grid.count("323.82") == 1
  })
}

test "a salvage doesn't count or write the end mark" with scenarios {
  with_files(islands.files, () => {
    write_file("jan", "{islands.jan}~~")
    expect coastline("{end_marked} --salvage 90 jan")
      == CommandResult { exit_code: 1, stdout: islands.jan_salvaged }
    expect read_file("out/partial/jan.csv") == islands.jan_partial
    expect read_file("out/doubtful/jan.csv") == islands.jan_list
  })
}

test "a file has one end mark at most, which its reason doesn't count" with scenarios {
  with_files(islands.files, () => {
    write_file("short", "{islands.feb[..40]}~~")
    write_file("other", "{islands.feb}é")
    write_file("twice", "{islands.feb}~~~~")
    write_file("odd", "{islands.feb}0~~")
    write_file("bare", "~~")
    write_file("empty", "")
    expect coastline("{end_marked} short other twice odd bare empty") == CommandResult {
      exit_code: 1,
      stdout: """
        short: undecided: no mask has exactly 20 ocean cells
        other: undecided: no mask has exactly 25 ocean cells
        twice: undecided: no mask has exactly 25 ocean cells
        odd: undecided: the file ends in the middle of a value
        bare: undecided: no mask has exactly 0 ocean cells
        empty: undecided: no mask has exactly 0 ocean cells

        """,
    }
  })
}

test "a last temperature that equals the end mark is only kept without the option" with scenarios {
  with_files(islands.files, () => {
    expect coastline("{islands.options} --end-mark 12374 feb", out: "other")
      == CommandResult { exit_code: 1, stdout: "feb: undecided: {mark_needed}\n" }
    expect coastline("{islands.options} feb") == CommandResult { stdout: islands.feb_restored }
    expect read_file("out/grids/feb.csv") is some(grid) and grid.ends_with(",123.74,NaN,NaN\n")
  })
}

test "a last marker is kept, whether or not it has the end mark's number" with scenarios {
  with_files(islands.files, () => {
    write_file("feb", "{islands.feb[..46]}~~")
    write_file("in/feb", "{islands.feb[..46]}é")
    ran = coastline("{end_marked} --missing 32382 feb")
    expect ran.exit_code == 0
    expect ran == coastline("{end_marked} --missing -22077 in/feb", out: "other")
    expect read_file("out/report.csv") == read_file("other/report.csv")
  })
}

test "a file that masks fit with and without its last number is undecided" with scenarios {
  reason = "its last number could be an end mark or a value, since masks fit both ways"
  with_files(islands.files, () => {
    write_file("masks/1990.txt", islands.map.replace("##....##", "##.....#"))
    write_file("mar", "{islands.feb}~~")
    expect coastline("{end_marked} --salvage 1 mar feb")
      == CommandResult { exit_code: 1, stdout: "mar: undecided: {reason}\n{islands.feb_restored}" }
    expect results_of("mar") == []
    expect read_file("out/undecided.csv") == "file,reason\nmar,\"{reason}\"\n"
    expect row_of("mar") == ["undecided"] + List<Text>.filled(11, "")

    // That's so even if the number is a marker.
    expect coastline("{end_marked} --missing 32382 mar", out: "other")
      == CommandResult { exit_code: 1, stdout: "mar: undecided: {reason}\n" }
  })
}

// `islands.feb`, with the bit that's worth 20.48 degrees flipped in its first value.
const damaged_feb = "38:0S0I0>06060H0P0T0M0F0>0<0B0I0R0Q0F0@0M0X0^0V0"
const damage_found = "the best reading has 123.42 beside 143.87"

test "a file with a step over the limit gets no grid, and keeps its readings" with scenarios {
  with_files(islands.files, () => {
    write_file("damaged", damaged_feb)
    write_file("gap", "30:0S0I0>06060H0P0~~M0F0>0<0B0I0R0Q0F0@0M0X0^0V0")
    expect coastline("{islands.options} --missing 32382 --max-step 4 damaged feb gap")
      == CommandResult {
        exit_code: 1,
        stdout: "damaged: undecided: {damage_found}\n{islands.feb_restored}"
          + "gap: restored: 1971.txt (southward, eastward from 0E) leads by 0.008003\n",
      }

    expect results_of("damaged") == []
    expect read_file("out/undecided.csv") == "file,reason\ndamaged,{damage_found}\n"

    _ = coastline("{islands.options} damaged", out: "other")
    row = row_of("damaged")
    expect row[..2] == ["undecided", ""] and row[2..] == row_of("damaged", out: "other")[2..]
  })
}

test "the step's limit comes after the score's, and before the margin and salvage" with scenarios {
  with_files(islands.files, () => {
    write_file("damaged", damaged_feb)
    limits = "--max-score 1 --max-step 0.11"
    expect coastline("{islands.options} {limits} --salvage 90 feb jan damaged") == CommandResult {
      exit_code: 1,
      stdout: "{islands.feb_restored}jan: undecided: the best reading has 123.55 beside 123.68\n"
        + "damaged: undecided: the best score, 4.456436, is over the limit\n",
    }

    expect results_of("jan") == [] and read_file("out/rivals.csv") == "{rivals_header}\n"
  })
}

test "a file that has lost a value doesn't get its end mark as a temperature" with scenarios {
  with_files(islands.files, () => {
    write_file("lost", "30:0S0I0>06060H0P0T0F0>0<0B0I0R0Q0F0@0M0X0^0V0~~")
    write_file("feb", "{islands.feb}~~")
    expect coastline("{end_marked} --missing -22077 lost feb") == CommandResult {
      exit_code: 1,
      stdout: "lost: undecided: {mark_needed}\n{islands.feb_restored}",
    }

    expect results_of("lost") == []
    expect row_of("lost", report: "undecided.csv") == [mark_needed]
    expect row_of("lost") == ["undecided"] + List<Text>.filled(11, "")
  })
}

test "a last number that's both the end mark and a marker is what the masks need" with scenarios {
  with_files(islands.files, () => {
    write_file("ice", "{islands.feb[..46]}~~")
    write_file("feb", "{islands.feb}~~")
    expect coastline("{end_marked} --missing 32382 ice feb") == CommandResult {
      stdout: "ice: restored: 1971.txt (southward, eastward from 0E) leads by 0.008193\n"
        + islands.feb_restored,
    }
  })
}

test "whichever call to the disk fails, a big file's trouble is only its own" with scenarios {
  with_files(islands.files, () => {
    write_file("big", "0".repeat(100))
    var unread = 0
    fail_each_disk_call("{islands.options} big feb", more: 0, (out, ran) => {
      if ran.stdout.starts_with("big: undecided: big: ") {
        unread += 1
        expect ran.exit_code == 2 and ran.stdout.ends_with(islands.feb_restored)
        expect read_file("{out}/report.csv") is not none
      } else if ran.stdout != "" {
        expect ran.stdout.starts_with("big: undecided: no mask has exactly 50 ocean cells\n")
      }
    })

    expect unread > 0
  })
}
