// coastline --masks FOLDER --margin DEGREES --out FOLDER [--start LONGITUDE]... FILE...
import cli
import error
import io
import printf
import system
import ./masks { Mask }
import ./outcomes { Outcome, Search }
import ./readings { Margin }
import ./reports { Report }
import ./scanning { Longitude }

// No file is ever changed or removed, since the only way to write is to save under a new name.
claim never uses files except [files.read, io.make_folders, io.lock, io.save_new]

type Files = List<cli.File> where it.size > 0

// Restores ocean-only temperature grids, working out each file's mask and scanning order.
data Options {
  files: Files,
  masks: cli.File,          // the known coastline masks, one in each file
  margin: Margin,           // leave a file undecided if its best two scores are this close
  out: cli.File,            // where to write, which must be new or empty
  starts: List<Longitude>,  // a known starting longitude, in degrees east (default: every column)
}

Options is cli.Cli {
  files as "FILE",
  masks as "--masks FOLDER",
  margin as "--margin DEGREES",
  out as "--out FOLDER",
  starts as "--start LONGITUDE"
}

const trouble: u8 = 2

fn main() -> u8 {
  options = cli.read<Options>("coastline") catch e { return cli.report(e) }
  run(options) catch e {
    io.report(trouble, "coastline: {system.unquoted_line("{e}")}")
  }
}

fn run(options: Options) -> u8 {
  check_names(options.files)
  search = Search {
    known: load_masks(options.masks.path()),
    starts: options.starts,
    margin: options.margin,
  }

  // An earlier run's grid could pass for this run's, even if its file is now undecided.
  out = options.out.path()
  io.make_folders(out)
  _lock = io.lock("{out}/")
  if not io.list_names(out).is_empty() { fail error.other("{options.out} isn't empty") }
  restore_all(options.files, search, out)
}

fn restore_all(files: [cli.File], search: Search, out: Path) -> u8 {
  io.make_folders("{out}/grids")
  var report = Report.new(), worst: u8 = 0
  for file in files {
    name = base_name(file)
    outcome = search.examine(io.read(file.path())) catch io.Error(e) {
      Outcome.unreadable("{e.unquoted()}")
    }

    if outcome is :restored(_, grid) {
      io.save_new("{out}/grids/{name}.csv", reports.grid_csv(grid))
    }

    report.add(name, outcome, search.known)
    worst = max(worst, exit_code(outcome))
    summary = "{name}: {reports.status(outcome)}: {reports.explain(outcome, search.known)}"
    Console.print(printf.replace_control_chars(summary))
  }

  // The report comes last, so a folder that has one is complete.
  (all, undecided) = report.finish()
  io.save_new("{out}/undecided.csv", undecided)
  io.save_new("{out}/report.csv", all)
  worst
}

fn exit_code(outcome: Outcome) -> u8 {
  match outcome {
    :restored(_, _) => 0
    :too_close(_) | :no_mask_fits(_) | :odd_size => 1
    :old_reader_differs(_) | :unreadable(_) => trouble
  }
}

// A bad mask stops the run, since without it a wrong one could win unopposed.
fn load_masks(folder: Path) -> List<Mask> {
  var known = List<Mask>()
  for name in io.list_names(folder) {
    if name.starts_with(".") { continue }
    text = io.read_text("{folder}/{name}")
    known.push(Mask.parse(name, text) catch e { fail error.other("mask {name}: {e}") })
  }

  if known.is_empty() { fail error.other("the --masks folder has no masks") }
  known
}

// A grid is named after its file, so two files with one name would need the same grid.
fn check_names(files: [cli.File]) {
  var seen = Set<Text>()
  for file in files {
    name = base_name(file)
    if seen.has(name) { fail error.other("two of the files are named {name}") }
    seen.add(name)
  }
}

fn base_name(file: cli.File) -> Text {
  setting = file.setting()
  (before, after) = setting.path_text().trim_suffix("/").cut_last('/')
  after else before
}
