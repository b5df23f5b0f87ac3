// Reads the user's folder of masks.
import error
import io
import ./masks { Mask }

// A bad mask stops the run, since without it a wrong one could win unopposed.
pub fn load(folder: Path) -> List<Mask> {
  // No mask is left out, and each is parsed from the file that it's named after.
  claim if succeeds {
    any io.list_names(listed) returned found {
      listed == folder
        and result.map(mask => mask.name) == found.filter(name => not name.starts_with("."))
    }
  }

  claim if succeeds {
    every mask in result {
      any Mask.parse(_, _) returned parsed { parsed == mask }
    }
  }

  claim before Mask.parse(name, text) {
    last io.read_text(path, _) returned found and path == mask_path(folder, name) and text == found
  }

  var known = List<Mask>()
  names = io.list_names(folder)
  for at, name in names {
    invariant known.map(mask => mask.name) == names[..at].filter(done => not done.starts_with("."))

    if name.starts_with(".") { continue }
    text = io.read_text(mask_path(folder, name))
    known.push(Mask.parse(name, text) catch e { fail error.other("mask {name}: {e}") })
  }

  if known.is_empty() { fail error.other("the --masks folder has no masks") }
  known
}

fn mask_path(folder: Path, name: Str) -> Path { "{folder}/{name}" }
