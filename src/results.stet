// Saves a run's results in the output folder, and withdraws what a failed save leaves there. No
// other module can change a file.
import io
import system
import ./outcomes { Ending }
import ./reports { Report }
import ./salvage { Partial }

// How the saving of one file's results ended. Unless they're saved, the cause has been logged.
pub type Saving =
  | saved
  | unsaved          // No grid is left, so a report can still be true.
  | stuck(io.Error)  // What was written may be left, and this is why it couldn't be removed.

// Makes the output folder ready, and keeps other runs out of it until the lock is dropped. Returns
// none if it isn't empty, since an earlier run's grid could pass for this run's.
pub fn take_folder(out: Path) -> io.Lock? {
  io.make_folders(out)
  lock = io.lock("{out}/")
  if not io.list_names(out).is_empty() { return none }
  io.make_folders("{out}/grids")
  lock
}

// Saves the grid or the partial grid of the file that has this name, if its ending has one.
pub fn save(name: Str, ending: Ending, out: Path) -> Saving {
  // Nothing else is saved.
  claim before try_save(path, text) {
    match ending {
      :restored(grid) => path == grid_path(name, out) and text == reports.grid_csv(grid)
      :salvaged(_, partial) => (path == list_path(name, out)
          and text == reports.doubtful_csv(partial))
        or (path == partial_path(name, out) and text == reports.partial_csv(partial))
      else => false
    }
  }

  // The result is that of saving it, and it's only stuck if a grid can't be removed.
  claim match ending {
    :restored(_) => last try_save(_, _) returned saving and saving == result
    :salvaged(_, _) => last save_partial(_, _, _) returned saving and saving == result
    else => result is :saved
  }

  claim if result is :stuck(_) { io.remove failed _ }

  match ending {
    :restored(grid) => try_save(grid_path(name, out), reports.grid_csv(grid))
    :salvaged(_, partial) => save_partial(name, partial, out)
    :too_few_steps | :shapes_differ | :too_little_agreed(_) | :old_reader_differs | :unsaved =>
      :saved
  }
}

// The list comes first and goes last, so that the partial grid is never without it. A list that's
// left by itself belies nothing, so the result is only stuck if the partial grid is.
fn save_partial(name: Str, partial: Partial, out: Path) -> Saving {
  claim before try_save(path, text) {
    (path == list_path(name, out) and text == reports.doubtful_csv(partial))
      or (path == partial_path(name, out)
        and text == reports.partial_csv(partial)
        and try_save(list_path(name, out)) returned :saved)
  }

  // The only list that's withdrawn is the one that was just saved, when its grid couldn't be.
  claim before withdraw_list(withdrawn, unsaved_grid) {
    withdrawn == list_path(name, out)
      and unsaved_grid == partial_path(name, out)
      and try_save(withdrawn) returned :saved
      and try_save(unsaved_grid) returned :unsaved
  }

  claim match result {
    :saved => try_save(partial_path(name, out)) returned :saved and io.remove never called
    :unsaved => io.make_folders failed _ or try_save returned :unsaved | :stuck(_)
    :stuck(_) => try_save(partial_path(name, out)) returned :stuck(_) and io.remove failed _
  }

  {
    io.make_folders("{out}/doubtful")
    io.make_folders("{out}/partial")
  } catch e {
    log_failure(e)
    return :unsaved
  }

  list = list_path(name, out)
  list_saving = try_save(list, reports.doubtful_csv(partial))
  if list_saving is :stuck(e) { log_failure(e) }
  if list_saving is not :saved { return :unsaved }

  grid = partial_path(name, out)
  saving = try_save(grid, reports.partial_csv(partial))
  if saving is :unsaved {
    withdraw_list(list, grid) catch e { log_failure(e) }
  }

  saving
}

// Removes a list that has no partial grid.
fn withdraw_list(list: Path, grid: Path) {
  // Without the sync, a power cut could bring back a grid that was just removed.
  claim before io.remove(removed, _) {
    removed == list and io.exists(grid) returned false and io.sync_parent(grid) returned _
  }

  if io.exists(grid) { return }
  io.sync_parent(grid)
  io.remove(list)
}

// Saves the text under a new name. If that fails, it removes whatever the save left.
fn try_save(path: Path, text: Str) -> Saving {
  claim before io.save_new(saved, bytes, _) { saved == path and bytes == text }
  claim (result is :saved) == io.save_new returned _
  claim if result is not :saved { io.exists failed _ or io.save_new failed _ }
  claim if result is :stuck(_) { io.remove failed _ }

  // Only that name is removed, and only if nothing had that name before the save failed.
  claim before io.remove(removed, _) {
    removed == path and io.exists(path) returned false and io.save_new failed _
  }

  var was_free = false
  {
    was_free = not io.exists(path)
    io.save_new(path, text)
  } catch e {
    log_failure(e)

    // A disk can fail after the text has its name. But if the disk ignores case, a name that was
    // already taken is another file's result.
    if was_free and e.reason is not :exists {
      io.remove(path) catch not_removed {
        is_left = io.exists(path) catch not_known { return :stuck(not_known) }
        if is_left { return :stuck(not_removed) }
      }
    }

    return :unsaved
  }

  :saved
}

fn log_failure(failure: io.Error) { Log.line("coastline: {system.unquoted_line("{failure}")}") }

fn grid_path(name: Str, out: Path) -> Path { "{out}/grids/{name}.csv" }
fn partial_path(name: Str, out: Path) -> Path { "{out}/partial/{name}.csv" }
fn list_path(name: Str, out: Path) -> Path { "{out}/doubtful/{name}.csv" }

// The report comes last, so a folder that has one is complete.
pub fn save_report(take report: Report, out: Path, with_rivals: Bool) {
  // This report's lists are saved, and the full one last.
  claim before Report.finish(finished) { identical(finished, report) }
  claim if succeeds {
    last Report.finish(_) returned texts
      and io.save_new(_, texts.undecided) returned _
      and (not with_rivals or io.save_new(_, texts.rivals) returned _)
      and last io.save_new(_, text, _) returned _
      and text == texts.all
  }

  texts = report.finish()
  io.save_new("{out}/undecided.csv", texts.undecided)
  if with_rivals { io.save_new("{out}/rivals.csv", texts.rivals) }
  io.save_new("{out}/report.csv", texts.all)
}
