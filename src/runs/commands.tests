// Helpers for the tests that run the real main on a simulated machine. Each test begins with one of
// the archives in archives/, whose masks are in masks/, and writes to out/ unless it says
// otherwise.
//
// These tests write a data file as text, in which each two bytes are one value, with the low byte
// first. So "30" is 12339, or 123.39 degrees, and "<0" is 9 hundredths warmer, since "<" comes 9
// after "3". "~~" is 32382, and the two bytes of "é" are -22077. Those two are far from any
// temperature here, and serve as markers and end marks.
import glue
import server/scenarios { CommandResult, read_file, run_command }
import ../old_reader { Layout, OldReader }
import ../worlds { file_of }

expect file_of([12_339, 12_348, 32_382, -22_077]) == "30<0~~é".bytes

pub const report_header = "file,status,old_reader,mask,rows,direction,start,score,"
  + "runner_up_mask,runner_up_rows,runner_up_direction,runner_up_start,runner_up_score"

pub const rivals_header = "file,mask,rows,direction,start,score"

pub fn command_line(arguments: Str, masks: Str = "masks", out: Str = "out") -> Text {
  "--masks {masks} --out {out} {arguments}"
}

pub fn coastline(arguments: Str, masks: Str = "masks", out: Str = "out") -> CommandResult {
  run_command(command_line(arguments, masks, out))
}

pub fn refusal(message: Str) -> CommandResult {
  CommandResult { exit_code: 2, stderr: "coastline: {message}\n" }
}

pub fn has_folder(path: Str) -> Bool {
  scenarios.main_host().edit_disk(disk => disk.is_folder(path))
}

// Returns the cells of this file's row in one of the reports, after its name.
pub fn row_of(name: Str, out: Str = "out", report: Str = "report.csv") -> List<Text> {
  text = read_file("{out}/{report}") else panic("the run left no report")
  row = text.lines().first_where(line => line.starts_with("{name},")) else panic("it has no row")
  row.split(',').map(cell => Text(cell))[1..]
}

// Returns the folders that have a result for this file.
pub fn results_of(name: Str, out: Str = "out") -> List<Str> {
  ["grids", "partial", "doubtful"].filter(
    folder => read_file("{out}/{folder}/{name}.csv") is not none
  )
}

// Unpacks as the C code does, but gets the first cell of a northward file wrong.
pub data FaultyReader {}

pub FaultyReader is OldReader {
  forward pack

  fn unpack(self, layout: Layout, values: [i16], filler: i16) -> List<i16> fails glue.LibraryError {
    var grid = OldReader.unpack(layout, values, filler)
    if layout.is_northward { grid[0] += 1 }
    grid
  }
}
