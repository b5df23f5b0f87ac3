// Saves and reads that fail, kills, power cuts, and two runs at once. A plain run comes first, and
// then a salvage.
import server/scenarios { CommandResult, check_concurrent, read_file, read_file_bytes, write_file }
import ../main { with_files }
import ./archives/islands
import ./archives/months
import ./archives/sea
import ./commands { coastline, command_line, results_of, row_of }

// Runs the command once for each call that it makes to the disk, with that call failing and as many
// of the next as `more`. `check` gets each run's output folder and result.
fn fail_each_disk_call(arguments: Str, more: Int, check: fn(Str, CommandResult)) {
  var call = 0
  loop {
    scenarios.main_host().edit_disk(disk => { disk.failing_calls = [call] + List.filled(more, 0) })
    ran = coastline(arguments, out: "out{call}")
    if scenarios.main_host().edit_disk(disk => disk.failing_calls.size > more) { return }
    check("out{call}", ran)
    call += 1
  }
}

test "whichever call to the disk fails, a big file's trouble is only its own" with scenarios {
  with_files(islands.files, () => {
    write_file("big", "0".repeat(100))
    var unread = 0
    fail_each_disk_call("{islands.options} big feb", more: 0, (out, ran) => {
      if ran.stdout.starts_with("big: undecided: big: ") {
        unread += 1
        expect ran.exit_code == 2 and ran.stdout.ends_with(islands.feb_restored)
        expect read_file("{out}/report.csv") is not none
      } else if ran.stdout != "" {
        expect ran.stdout.starts_with("big: undecided: no mask has exactly 50 ocean cells\n")
      }
    })

    expect unread > 0
  })
}

test "a name that's too long for a grid doesn't stop the other files" with scenarios {
  with_files(months.files, () => {
    long = "a".repeat(252)
    write_file(long, months.jan)
    expect coastline("{months.options} {long} feb jan") == CommandResult {
      exit_code: 2,
      stdout: "{long}: undecided: its grid can't be saved\n"
        + months.feb_restored
        + months.jan_restored,
      stderr: "coastline: \"out/grids/{long}.csv\": the path or the operation is invalid\n",
    }

    expect read_file("out/undecided.csv") == "file,reason\n{long},its grid can't be saved\n"
    expect row_of(long)[..2] == ["undecided", "same"] and row_of(long)[2..] == row_of("jan")[2..]
    expect read_file("out/grids/feb.csv") is not none
  })
}

test "whichever call to the disk fails, a grid's trouble is only its own" with scenarios {
  with_files(months.files, () => {
    expect coastline("{months.options} jan feb").exit_code == 0
    var unsaved = 0
    fail_each_disk_call("{months.options} jan feb", more: 0, (out, ran) => {
      if read_file("{out}/report.csv") is none {
        // Only the masks, the output folder and the reports are needed by every file.
        expect ran.exit_code == 2 and not ran.stderr.contains("{out}/grids/")
        return
      }

      for name in ["jan", "feb"] {
        row = row_of(name, out)
        grid = read_file("{out}/grids/{name}.csv")
        expect grid == if row[0] == "restored" { read_file("out/grids/{name}.csv") } else { none }
        if ran.stderr.contains("{out}/grids/{name}.csv") {
          unsaved += 1
          expect row_of(name, out, "undecided.csv") == ["its grid can't be saved"]
          expect row[..2] == ["undecided", "same"] and ran.exit_code == 2
          expect row[2..] == row_of(name)[2..]
        }
      }
    })

    expect unsaved > 0
  })
}

test "a grid that can be neither saved nor removed leaves no report to belie" with scenarios {
  with_files(months.files, () => {
    var stuck = 0
    fail_each_disk_call("{months.options} jan", more: 1, (out, ran) => {
      has_grid = read_file("{out}/grids/jan.csv") is not none
      if read_file("{out}/report.csv") is some(report) {
        expect report.contains("\njan,restored,") == has_grid
      } else {
        expect ran.exit_code == 2
        if has_grid and ran.stdout == "" { stuck += 1 }
      }
    })

    expect stuck > 0
  })
}

test "on a disk that ignores case, a name that's taken never costs a grid" with scenarios {
  with_files(months.files, () => {
    write_file("in/JAN", months.feb)
    scenarios.main_host().edit_disk(disk => { disk.ignores_case = true })
    whole = coastline("{months.options} jan in/JAN")
    expect whole.exit_code == 2
    expect whole.stdout == "{months.jan_restored}JAN: undecided: its grid can't be saved\n"
    grid = read_file("out/grids/jan.csv") else panic("jan lost its grid")
    fail_each_disk_call("{months.options} jan in/JAN", more: 0, (out, ran) => {
      if ran.stdout.starts_with(months.jan_restored) {
        expect read_file("{out}/grids/jan.csv") == grid
      }
    })
  })
}

test "a full disk is reported, and leaves no report" with scenarios {
  with_files(sea.files, () => {
    scenarios.set_disk_fault(:full)
    expect coastline("{sea.options} sea") == CommandResult {
      exit_code: 2,
      stdout: "sea: undecided: its grid can't be saved\n",
      stderr: """
        coastline: "out/grids/sea.csv": the disk is full
        coastline: "out/undecided.csv": the disk is full

        """,
    }

    expect read_file("out/report.csv") is none
  })
}

test "whatever fails, my files are kept, and a folder with a report is complete" with scenarios {
  with_files(sea.files, () => {
    mine = ["sea", "flat", "masks/1971", "masks/1985"]
    originals = mine.map(path => read_file_bytes(path))
    expect coastline("--margin 0 sea flat", out: "whole").exit_code == 1

    ran = simulate(() => coastline("{sea.options} sea flat"))
    expect mine.map(path => read_file_bytes(path)) == originals
    expect read_file("out/grids/flat.csv") is none
    if read_file("out/grids/sea.csv") is some(grid) { expect grid == sea.grid }
    if read_file("out/report.csv") is some(report) {
      expect report.contains("\nsea,restored,") == (read_file("out/grids/sea.csv") is not none)
      expect read_file("out/undecided.csv") is some(list) and list.contains("\nflat,")
    }

    expect ran.exit_code != 0
    if ran.exit_code == 1 {
      for name in ["report.csv", "undecided.csv", "grids/sea.csv"] {
        expect read_file("out/{name}") == read_file("whole/{name}")
      }
    }
  })
}

test "two runs never mix their results in one folder" with scenarios {
  with_files(sea.files, () => {
    check_concurrent(command_line("{sea.options} sea"), command_line("{sea.options} flat"))
  })
}

// Checks what has to be true of jan's results, however the run ended.
fn check_salvage(out: Str) {
  list = read_file("{out}/doubtful/jan.csv")
  grid = read_file("{out}/partial/jan.csv")
  expect list is none or list == islands.jan_list
  expect grid is none or (grid == islands.jan_partial and list == islands.jan_list)
  expect read_file("{out}/grids/jan.csv") is none
  if read_file("{out}/report.csv") is not none {
    expect read_file("{out}/undecided.csv") is some(reasons)
      and reasons.contains("; salvaged ") == (grid is not none)
    expect read_file("{out}/rivals.csv") is some(rivals)
      and rivals.contains("\njan,") == (row_of("jan", out)[1] == "same")
  }
}

test "a name that's too long for a partial grid doesn't stop the other files" with scenarios {
  with_files(islands.files, () => {
    long = "n".repeat(252)
    write_file(long, islands.jan)
    expect coastline("{islands.salvage_options} {long} jan") == CommandResult {
      exit_code: 2,
      stdout: "{long}: undecided: {islands.jan_gap}; not salvaged: its grid can't be saved\n"
        + islands.jan_salvaged,
      stderr: "coastline: \"out/doubtful/{long}.csv\": the path or the operation is invalid\n",
    }

    expect row_of(long) == row_of("jan")
  })
}

test "whichever call to the disk fails, a salvage's trouble is only its own" with scenarios {
  with_files(islands.files, () => {
    var causes = ""
    fail_each_disk_call("{islands.salvage_options} jan feb", more: 0, (out, ran) => {
      check_salvage(out)
      if ran.stderr.contains("{out}/rivals.csv") {
        expect ran.exit_code == 2 and read_file("{out}/report.csv") is none
      }

      if ran.stderr.contains("{out}/partial") or ran.stderr.contains("{out}/doubtful") {
        causes += ran.stderr
        expect ran.exit_code == 2 and results_of("jan", out) == []
        expect ran.stdout
          == "jan: undecided: {islands.jan_gap}; not salvaged: its grid can't be saved\n"
            + islands.feb_restored
        expect row_of("jan", out)[..2] == ["undecided", "same"]
      }
    })

    for path in ["partial", "doubtful", "partial/jan.csv", "doubtful/jan.csv"] {
      expect causes.contains("/{path}\":")
    }
  })
}

test "if the cleanup fails too, only a stuck partial grid ends the run" with scenarios {
  with_files(islands.files, () => {
    var stuck_grids = 0, stuck_lists = 0
    fail_each_disk_call("{islands.salvage_options} jan", more: 1, (out, ran) => {
      check_salvage(out)
      if results_of("jan", out) == ["doubtful"] {
        stuck_lists += 1
        expect ran.exit_code == 2 and read_file("{out}/report.csv") is not none
      } else if results_of("jan", out) == ["partial", "doubtful"] and ran.stdout == "" {
        stuck_grids += 1
        expect ran.exit_code == 2 and read_file("{out}/report.csv") is none
      }
    })

    expect stuck_grids > 0 and stuck_lists > 0
  })
}

test "on a disk that ignores case, a name that's taken never costs a salvage" with scenarios {
  with_files(islands.files, () => {
    write_file("in/JAN", islands.jan.replace("X0", "Y0"))
    scenarios.main_host().edit_disk(disk => { disk.ignores_case = true })
    whole = coastline("{islands.salvage_options} jan in/JAN")
    expect whole.exit_code == 2 and whole.stdout.ends_with("its grid can't be saved\n")
    expect results_of("jan") == ["partial", "doubtful"]
    fail_each_disk_call("{islands.salvage_options} jan in/JAN", more: 0, (out, ran) => {
      if ran.stdout.starts_with(islands.jan_salvaged) { check_salvage(out) }
    })
  })
}

test "a kill, a power cut or a failing disk never leaves a partial grid without its list"
    with scenarios {
  with_files(islands.files, () => {
    ran = simulate(() => coastline("{islands.salvage_options} jan"))
    check_salvage("out")
    expect ran.exit_code != 0
    if ran.exit_code == 1 {
      expect ran.stdout == islands.jan_salvaged and results_of("jan").size == 2
    }
  })
}

test "two runs never mix their salvage in one folder" with scenarios {
  with_files(islands.files, () => {
    write_file("in/jan", "30".repeat(24))
    command = command_line(islands.salvage_options)
    check_concurrent("{command} jan", "{command} in/jan")
  })
}
