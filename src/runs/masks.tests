// The folder of masks: bad masks, and copies.
import server/scenarios { CommandResult, read_file, write_file }
import ../main { with_files }
import ./archives/months
import ./archives/sea
import ./commands { coastline, has_folder, refusal }

test "a bad mask, or none at all, stops the run" with scenarios {
  with_files(sea.files, () => {
    write_file("bare/.hidden", "")
    expect coastline("{sea.options} sea", masks: "bare")
      == refusal("the --masks folder has no masks")
    write_file("masks/torn", "")
    expect coastline("{sea.options} sea")
      == refusal("mask torn: the mask's first line has no cells")
    write_file("masks/torn", "...\n.o.")
    expect coastline("{sea.options} sea")
      == refusal("mask torn: line 2 has something other than # for land and . for ocean")
    write_file("masks/torn", "...\n..")
    expect coastline("{sea.options} sea") == refusal("mask torn: line 2 isn't as long as the first")
    expect not has_folder("out")
  })
}

test "copies of a mask are one mask, however their lines end" with scenarios {
  with_files(months.files, () => {
    write_file("masks/1972", months.early_map)
    write_file("masks/1984", months.late_map.trim_end())
    expect coastline("{months.options} jan feb")
      == CommandResult { stdout: months.jan_restored + months.feb_restored.replace("1985", "1984") }
  })
}

// The third has the first's cells in rows of another width, and the fourth has one more of land.
const some_maps: List<Text> = [
  months.early_map,
  months.late_map,
  "..##.....#......\n....#...##....#.\n",
  "#.##....\n.#......\n....#...\n##....#.\n",
]

// These are in the order of their bytes. The fourth is the one byte 0x80, which isn't UTF-8.
const some_names: List<Text> = ["10", "9", "Z", "\u{10FE80}", "é"]

type MapChoice = Int where 0 <= it < some_maps.size

test "a run goes as if each mask's copies under later names weren't there" (maps: [MapChoice; 5])
    with scenarios {
  with_files(months.files, () => {
    for at, name in some_names {
      write_file("all/{name}", some_maps[maps[at]])
      if not maps[..at].has(maps[at]) { write_file("firsts/{name}", some_maps[maps[at]]) }
    }

    write_file("short", months.jan[2..])
    expect coastline("{months.options} jan feb short", masks: "all", out: "a")
      == coastline("{months.options} jan feb short", masks: "firsts", out: "b")
    for name in ["report.csv", "grids/jan.csv", "grids/feb.csv", "grids/short.csv"] {
      expect read_file("a/{name}") == read_file("b/{name}")
    }
  })
}
