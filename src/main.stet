// coastline --masks FOLDER --margin DEGREES --out FOLDER [--start LONGITUDE]...
//   [--missing VALUE]... [--max-score DEGREES] FILE...
import cli
import error
import io
import printf
import system
import ./masks { Mask }
import ./outcomes { Outcome, ScoreLimit, Search }
import ./readings { Margin }
import ./reports { Report }
import ./scanning { Longitude }

// None of the user's files is ever changed or removed. The only way to write is to save under a new
// name, and the only thing that's removed is what a failed save of a grid left.
claim never uses files except [files.read, io.make_folders, io.lock, io.save_new, io.remove]
claim never uses io.remove except [save_grid]

// A file is only ever examined with the masks and options that the user gave.
claim before Search.examine(search, _) {
  any cli.read<Options>(_, _, _, _, _) returned options {
    search.starts == options.starts
      and search.margin == options.margin
      and search.missing == options.missing
      and search.max_score == options.max_score
      and any load_masks(folder) returned known {
        folder == options.masks.path() and search.known == masks.without_copies(known)
      }
  }
}

// No mask is ever its own rival.
claim before Search.examine(search, _) { masks.are_all_different(search.known) }

claim before restore_all(files, _, _) {
  any cli.read<Options>(_, _, _, _, _) returned options { files == options.files }
}

// Nothing is saved but the grids and the report.
claim never uses io.save_new except [save_grid, save_report]
claim never uses save_grid except [restore_file]

type Files = List<cli.File> where it.size > 0

// Restores ocean-only temperature grids, working out each file's mask and scanning order.
data Options {
  files: Files,
  masks: cli.File,          // the known coastline masks, one in each file
  margin: Margin,           // leave a file undecided if its best two scores are this close
  out: cli.File,            // where to write, which must be new or empty
  starts: List<Longitude>,  // a known starting longitude, in degrees east (default: every column)
  missing: List<i16>,       // a stored number that means "not measured", such as -999
  max_score: ScoreLimit?,   // leave a file undecided if its best score is above this
}

Options is cli.Cli {
  files as "FILE",
  masks as "--masks FOLDER",
  margin as "--margin DEGREES",
  out as "--out FOLDER",
  starts as "--start LONGITUDE",
  missing as "--missing VALUE",
  max_score as "--max-score DEGREES"
}

const trouble: u8 = 2

fn main() -> u8 {
  // Options that can be read always lead to a run, and its exit code is the program's.
  claim after cli.read<Options>(_, _, _, _, _) returned _ { run called }
  claim every run(_) returned code { result == code }
  claim if run failed _ { result == trouble }

  options = cli.read<Options>("coastline") catch e { return cli.report(e) }
  run(options) catch e {
    io.report(trouble, "coastline: {system.unquoted_line("{e}")}")
  }
}

fn run(options: Options) -> u8 {
  // A run can't end well without going through all the files.
  claim if succeeds { last restore_all(_, _, _) returned code and result == code }

  check_names(options.files)
  search = Search {
    known: masks.without_copies(load_masks(options.masks.path())),
    starts: options.starts,
    margin: options.margin,
    missing: options.missing,
    max_score: options.max_score,
  }

  // An earlier run's grid could pass for this run's, even if its file is now undecided.
  out = options.out.path()
  io.make_folders(out)
  _lock = io.lock("{out}/")
  if not io.list_names(out).is_empty() { fail error.other("{options.out} isn't empty") }
  restore_all(options.files, search, out)
}

fn restore_all(files: [cli.File], search: Search, out: Path) -> u8 {
  // Each file is reported with its own outcome, and the report is only saved once it has them all.
  claim before Report.add(_, name, outcome, known) {
    last restore_file(file, _, _) returned found
      and name == base_name(file)
      and outcome == found
      and known == search.known
  }

  claim before restore_file(file, _, _) { files.get(restore_file.calls.size) == file }
  claim before save_report(_, _) { Report.add.calls.size == files.size }

  // The report that's saved is the one that they were all added to.
  claim before save_report(saved, _) {
    Report.new.calls.size == 1
      and (files.is_empty()
        or last Report.add(filled, _, _, _) returned _ and identical(saved, filled))
  }

  claim if succeeds { save_report returned _ }

  // No file's trouble ends the run, unless it leaves a grid that would belie the report.
  claim if fails {
    io.make_folders failed _ or save_report failed _ or io.remove failed _
  }

  // The exit code is 0 only if every file was restored, and 2 if one couldn't be read or saved, or
  // the old reader differed.
  claim if succeeds {
    (result == 0) == every restore_file(_, _, _) returned outcome { outcome is :restored(_, _) }
  }

  claim if succeeds {
    (result == 2) == any restore_file(_, _, _) returned outcome {
      outcome is :old_reader_differs(_) | :unreadable(_) | :unsaved(_)
    }
  }

  io.make_folders("{out}/grids")
  var report = Report.new(), worst: u8 = 0
  for file in files {
    name = base_name(file)
    outcome = restore_file(file, search, out)
    report.add(name, outcome, search.known)
    worst = max(worst, exit_code(outcome))
    summary = "{name}: {reports.status(outcome)}: {reports.explain(outcome, search.known)}"
    Console.print(printf.replace_control_chars(summary))
  }

  save_report(report, out)
  worst
}

fn restore_file(file: cli.File, search: Search, out: Path) -> Outcome {
  // The outcome is what `examine` made of this file's bytes.
  claim before Search.examine(_, contents) {
    last io.read(path, _) returned bytes and path == file.path() and contents == bytes
  }

  claim if succeeds {
    match result {
      :unreadable(_) => io.read failed _
      :unsaved(two) => save_grid returned false
        and last Search.examine(_, _) returned :restored(found, _)
        and found == two
      else => last Search.examine(_, _) returned outcome and outcome == result
    }
  }

  // A file is only restored once its grid is saved, and nothing else is saved.
  claim before save_grid(path, text) {
    last Search.examine(_, _) returned outcome
      and outcome is :restored(_, grid)
      and text == reports.grid_csv(grid)
      and path == grid_path(file, out)
  }

  claim if succeeds and result is :restored(_, _) { save_grid returned true }

  contents = io.read(file.path()) catch e { return :unreadable("{e.unquoted()}") }
  outcome = search.examine(contents)
  :restored(two, grid) = outcome else return outcome
  if save_grid(grid_path(file, out), reports.grid_csv(grid)) { outcome } else { :unsaved(two) }
}

// Returns false if the grid can't be saved, once it has logged why and made sure that none is left.
fn save_grid(path: Path, text: Str) -> Bool {
  claim before io.save_new(saved, bytes, _) { saved == path and bytes == text }
  claim if succeeds { result == io.save_new returned _ }
  claim if succeeds and not result { io.exists failed _ or io.save_new failed _ }

  // Only the grid's own name is removed, and only if nothing had that name before the save failed.
  claim before io.remove(removed, _) {
    removed == path and io.exists(path) returned false and io.save_new failed _
  }

  var was_free = false
  {
    was_free = not io.exists(path)
    io.save_new(path, text)
  } catch e {
    Log.line("coastline: {system.unquoted_line("{e}")}")

    // A disk can fail after the grid has its name. But if the disk ignores case, a name that was
    // already taken is another file's grid.
    if was_free and e.reason is not :exists {
      io.remove(path) catch stuck {
        if io.exists(path) { fail stuck }
      }
    }

    return false
  }

  true
}

fn grid_path(file: cli.File, out: Path) -> Path { "{out}/grids/{base_name(file)}.csv" }

// The report comes last, so a folder that has one is complete.
fn save_report(take report: Report, out: Path) {
  // Both of this report's lists are saved, and the full one last.
  claim before Report.finish(finished) { identical(finished, report) }
  claim if succeeds {
    last Report.finish(_) returned (all, undecided)
      and io.save_new(_, undecided) returned _
      and last io.save_new(_, text, _) returned _
      and text == all
  }

  (all, undecided) = report.finish()
  io.save_new("{out}/undecided.csv", undecided)
  io.save_new("{out}/report.csv", all)
}

fn exit_code(outcome: Outcome) -> u8 {
  match outcome {
    :restored(_, _) => 0
    :too_rough(_) | :too_close(_) | :too_few_steps(_) | :no_mask_fits(_) | :odd_size => 1
    :old_reader_differs(_) | :unreadable(_) | :unsaved(_) => trouble
  }
}

// A bad mask stops the run, since without it a wrong one could win unopposed.
fn load_masks(folder: Path) -> List<Mask> {
  // No mask is left out, and each is parsed from the file that it's named after.
  claim if succeeds {
    any io.list_names(listed) returned found {
      listed == folder
        and result.map(mask => mask.name) == found.filter(name => not name.starts_with("."))
    }
  }

  claim if succeeds {
    every mask in result {
      any Mask.parse(_, _) returned parsed { parsed == mask }
    }
  }

  claim before Mask.parse(name, text) {
    last io.read_text(path, _) returned found and path == mask_path(folder, name) and text == found
  }

  var known = List<Mask>()
  names = io.list_names(folder)
  for at, name in names {
    invariant known.map(mask => mask.name) == names[..at].filter(done => not done.starts_with("."))

    if name.starts_with(".") { continue }
    text = io.read_text(mask_path(folder, name))
    known.push(Mask.parse(name, text) catch e { fail error.other("mask {name}: {e}") })
  }

  if known.is_empty() { fail error.other("the --masks folder has no masks") }
  known
}

fn mask_path(folder: Path, name: Str) -> Path { "{folder}/{name}" }

// A grid is named after its file, so two files with one name would need the same grid.
fn check_names(files: [cli.File]) {
  var seen = Set<Text>()
  for file in files {
    name = base_name(file)
    if seen.has(name) { fail error.other("two of the files are named {name}") }
    seen.add(name)
  }
}

fn base_name(file: cli.File) -> Text {
  setting = file.setting()
  (before, after) = setting.path_text().trim_suffix("/").cut_last('/')
  after else before
}
