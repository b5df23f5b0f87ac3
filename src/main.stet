// The run: it examines each file in turn, saves its results, and ends with the report.
import cli
import error
import io
import printf
import system
import ./inputs
import ./mask_folder
import ./masks
import ./options { Options }
import ./outcomes { Outcome }
import ./reports { Report }
import ./results
import ./searches { Search }

// None of the user's files is ever changed or removed. The only way to write is to save under a new
// name, and all that's removed is what a failed save left, and the list for a partial grid that
// couldn't be saved.
claim never uses files except [
  files.read,
  io.make_folders,
  io.lock,
  io.save_new,
  io.remove,
  io.sync_parent,
]

claim never uses io.remove except [results.try_save, results.withdraw_list]

// A file is only ever examined with the masks and options that the user gave.
claim before Search.examine(search, _) {
  any cli.read<Options>(_, _, _, _, _) returned options {
    search.starts == options.starts
      and search.margin == options.margin
      and search.missing == options.missing
      and search.end_mark == options.end_mark
      and search.max_score == options.max_score
      and search.max_step == options.max_step
      and search.salvage == options.salvage
      and any mask_folder.load(folder) returned known {
        folder == options.masks.path() and search.known == masks.without_copies(known)
      }
  }
}

// It's only ever dismissed as too big for those same masks, with that end mark.
claim before Search.dismiss(search, _, _) {
  any cli.read<Options>(_, _, _, _, _) returned options {
    search.end_mark == options.end_mark and any mask_folder.load(folder) returned known {
      folder == options.masks.path() and search.known == masks.without_copies(known)
    }
  }
}

// No mask is ever its own rival.
claim before Search.examine(search, _) { masks.are_all_different(search.known) }

claim before restore_all(files, _, _) {
  any cli.read<Options>(_, _, _, _, _) returned options { files == options.files }
}

// Nothing is saved but the files' results and the report.
claim never uses io.save_new except [results.try_save, results.save_report]
claim never uses results.try_save except [results.save]
claim never uses results.save except [restore_file]
claim never uses results.withdraw_list except [results.save_partial]

const trouble: u8 = 2

fn main() -> u8 {
  // Options that can be read always lead to a run, and its exit code is the program's.
  claim after cli.read<Options>(_, _, _, _, _) returned _ { run called }
  claim every run(_) returned code { result == code }
  claim if run failed _ { result == trouble }

  options = cli.read<Options>("coastline", reject_repeats: true) catch e { return cli.report(e) }
  run(options) catch e {
    io.report(trouble, "coastline: {system.unquoted_line("{e}")}")
  }
}

fn run(options: Options) -> u8 {
  // A run can't end well without going through all the files.
  claim if succeeds { last restore_all(_, _, _) returned code and result == code }

  check_names(options.files)
  search = Search {
    known: masks.without_copies(mask_folder.load(options.masks.path())),
    starts: options.starts,
    margin: options.margin,
    missing: options.missing,
    end_mark: options.end_mark,
    max_score: options.max_score,
    max_step: options.max_step,
    salvage: options.salvage,
  }

  out = options.out.path()
  _lock = results.take_folder(out) else fail error.other("{options.out} isn't empty")
  restore_all(options.files, search, out)
}

fn restore_all(files: [cli.File], search: Search, out: Path) -> u8 {
  // Each file is reported with its own outcome, and the report is only saved once it has them all.
  claim before Report.add(_, name, outcome, known) {
    last restore_file(file, _, _) returned found
      and name == base_name(file)
      and outcome == found
      and known == search.known
  }

  claim before restore_file(file, _, _) { files.get(restore_file.calls.size) == file }
  claim before results.save_report(_, _, _) { Report.add.calls.size == files.size }
  claim before results.save_report(_, _, with_rivals) {
    with_rivals == (search.salvage is not none)
  }

  // The report that's saved is the one that they were all added to.
  claim before results.save_report(saved, _, _) {
    Report.new.calls.size == 1
      and (files.is_empty()
        or last Report.add(filled, _, _, _) returned _ and identical(saved, filled))
  }

  claim if succeeds { results.save_report returned _ }

  // No file's trouble ends the run, unless it leaves a grid that would belie the report.
  claim if fails { results.save_report failed _ or restore_file failed _ }

  // The exit code is 0 only if every file was restored, and 2 if one couldn't be read or saved, or
  // the old reader differed.
  claim if succeeds {
    (result == 0)
      == every restore_file(_, _, _) returned outcome { outcome is :clear(_, :restored(_)) }
  }

  claim if succeeds {
    (result == 2) == any restore_file(_, _, _) returned outcome {
      outcome is :unreadable(_) or outcome.claimed_ending() is some(:old_reader_differs | :unsaved)
    }
  }

  var report = Report.new(), worst: u8 = 0
  for file in files {
    name = base_name(file)
    outcome = restore_file(file, search, out)
    report.add(name, outcome, search.known)
    worst = max(worst, exit_code(outcome))
    summary = "{name}: {reports.status(outcome)}: {reports.explain(outcome, search.known)}"
    Console.print(printf.replace_control_chars(summary))
  }

  results.save_report(report, out, with_rivals: search.salvage is not none)
  worst
}

fn restore_file(file: cli.File, search: Search, out: Path) -> Outcome {
  // The outcome is what `examine` made of this file's bytes, or `dismiss` of its size and its end.
  claim before inputs.read(path, _) { path == file.path() }
  claim before Search.examine(_, contents) {
    last inputs.read(_, _) returned :whole(bytes) and contents == bytes
  }

  claim before Search.dismiss(_, size, end) {
    last inputs.read(_, _) returned :oversized(found, bytes) and size == found and end == bytes
  }

  // However big the file is, no more of it is read whole than some mask could use.
  claim before io.read(_, max_bytes) { search.could_use(max_bytes) }
  claim before Search.examine(_, contents) { search.could_use(contents.size) }

  claim if succeeds {
    if result is :unreadable(_) {
      inputs.read failed _
    } else if result.claimed_ending() is some(:unsaved) {
      results.save returned :unsaved
        and last Search.examine(_, _) returned found
        and found.grid() is not none
        and result.has_readings_of(found)
    } else {
      (last Search.examine(_, _) returned outcome and outcome == result)
        or (last Search.dismiss(_, _, _) returned reason and reason == result)
    }
  }

  // A file is only restored or salvaged once its own results are saved, and nothing else is saved.
  claim if succeeds and result.grid() is not none { results.save returned :saved }
  claim before results.save(name, ending, folder) {
    last Search.examine(_, _) returned outcome
      and outcome.claimed_ending() == ending
      and name == base_name(file)
      and folder == out
  }

  // It only fails if it has left a grid or a partial grid that can't be removed.
  claim if fails { results.save returned :stuck(_) }

  input = inputs.read(file.path(), search.max_bytes()) catch e {
    return :unreadable("{e.unquoted()}")
  }

  outcome = match input {
    :whole(contents) => search.examine(contents)
    :oversized(size, end) => search.dismiss(size, end)
  }

  ending = outcome.ending() else return outcome
  match results.save(base_name(file), ending, out) {
    :saved => outcome
    :unsaved => outcome.as_unsaved()
    :stuck(cause) => fail cause
  }
}

fn exit_code(outcome: Outcome) -> u8 {
  match outcome.ending() {
    some(:restored(_)) => 0
    some(:salvaged(_, _) | :too_few_steps | :shapes_differ | :too_little_agreed(_)) => 1
    some(:old_reader_differs | :unsaved) => trouble
    none => if outcome is :unreadable(_) { trouble } else { 1 }
  }
}

// A grid is named after its file, so two files with one name would need the same grid.
fn check_names(files: [cli.File]) {
  var seen = Set<Text>()
  for file in files {
    name = base_name(file)
    if seen.has(name) { fail error.other("two of the files are named {name}") }
    seen.add(name)
  }
}

fn base_name(file: cli.File) -> Text {
  setting = file.setting()
  (before, after) = setting.path_text().trim_suffix("/").cut_last('/')
  after else before
}
