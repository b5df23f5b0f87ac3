// Data files that can't be read, or are too big for every mask.
import server/scenarios { CommandResult, read_file, write_file }
import ../main { with_files }
import ./archives/islands
import ./archives/sea
import ./commands { coastline }

test "a file that can't be read is listed, and doesn't stop the others" with scenarios {
  with_files(sea.files, () => {
    expect coastline("{sea.options} in/lost sea").exit_code == 2
    expect read_file("out/undecided.csv") == "file,reason\nlost,in/lost: no such file or folder\n"
    expect read_file("out/grids/sea.csv") == sea.grid
  })
}

test "a folder that's given as a file is reported by its name" with scenarios {
  with_files(sea.files, () => {
    write_file("in/sea", sea.file)
    expect coastline("{sea.options} in/")
      == CommandResult { exit_code: 2, stdout: "in: undecided: in/: it's a folder\n" }
  })
}

test "a file that's too big for every mask is listed, and doesn't stop the others" with scenarios {
  with_files(islands.files, () => {
    write_file("big", "0".repeat(200_000))
    write_file("ended", "0".repeat(200_000) + "~~")
    write_file("odd", "0".repeat(199_999) + "~~")
    expect coastline("{islands.options} --end-mark 32382 big ended odd feb") == CommandResult {
      exit_code: 1,
      stdout: "big: undecided: no mask has exactly 100,000 ocean cells\n"
        + "ended: undecided: no mask has exactly 100,000 ocean cells\n"
        + "odd: undecided: the file ends in the middle of a value\n{islands.feb_restored}",
    }
  })
}

test "a missing file and an empty one are listed, whatever the masks' line ends" with scenarios {
  with_files(islands.files, () => {
    write_file("masks/.notes", "not a mask\n")
    write_file("masks/1971.txt", islands.map.replace("\n", "\r\n"))
    write_file("masks/1985.txt", islands.moved_map.trim_end())
    write_file("empty", "")
    expect coastline("{islands.options} gone empty feb") == CommandResult {
      exit_code: 2,
      stdout: "gone: undecided: gone: no such file or folder\n"
        + "empty: undecided: no mask has exactly 0 ocean cells\n{islands.feb_restored}",
    }
  })
}
