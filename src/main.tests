// Runs the real main on a simulated machine, for its main job. runs/ has the tests of each other
// subject, and runs/commands.tests explains what they all share.
import server/scenarios { read_file, write_file }
import ./old_reader { OldReader }
import ./worlds { file_of }
import ./runs/archives/sea
import ./runs/commands { FaultyReader, coastline, report_header }

pub fn with_files(files: [(Str, [u8])], scene: fn()) {
  scenarios.run(main, autostart: false, files: files, scene)
}

test "a file is restored, and its mask and order are reported" with scenarios {
  with_files(sea.files, () => {
    ran = coastline("{sea.options} sea")
    expect ran.exit_code == 0 and ran.stderr == ""
    expect ran.stdout.starts_with("sea: restored: 1971 (northward, westward from 180E) leads by ")
    expect read_file("out/grids/sea.csv") == sea.grid
    expect read_file("out/undecided.csv") == "file,reason\n"
    expect read_file("out/report.csv") == "{report_header}\nsea,restored,same,{sea.readings}\n"
  })
}

test "undecided files are listed and get no grid, and the rest are restored" with scenarios {
  with_files(sea.files, () => {
    expect coastline("{sea.options} --start -180 flat cut sea").exit_code == 1
    expect read_file("out/undecided.csv") == """
      file,reason
      flat,"1971 (southward, eastward from 180E) is only 0.000000 ahead of 1971 (northward, eastward from 180E)"
      cut,no mask has exactly 2 ocean cells

      """
    expect read_file("out/grids/flat.csv") is none and read_file("out/grids/cut.csv") is none
    expect read_file("out/grids/sea.csv") == sea.grid
  })
}

test "a wide margin leaves a file undecided" with scenarios {
  with_files(sea.files, () => {
    expect coastline("--margin 5 sea").exit_code == 1
    expect read_file("out/grids/sea.csv") is none
  })
}

test "a grid that differs from the old reader's isn't written, and the others are"
    with scenarios, OldReader = FaultyReader {} {
  with_files(sea.files, () => {
    write_file("south", file_of([
      100, 200, 300, -100, 1100, 1200, 1300, 1250, 900, 2200, 2300, 2250,
    ]))
    reason = "the old reader gives another grid for 1971 (northward, westward from 180E)"
    ran = coastline("{sea.options} sea south cut")
    expect ran.exit_code == 2 and ran.stdout.starts_with("sea: undecided: {reason}\n")
    expect read_file("out/grids/sea.csv") is none and read_file("out/grids/south.csv") == sea.grid
    expect read_file("out/undecided.csv")
      == "file,reason\nsea,\"{reason}\"\ncut,no mask has exactly 2 ocean cells\n"
    expect read_file("out/report.csv") is some(report)
      and report.lines()[1] == "sea,undecided,differs,{sea.readings}"
  })
}
