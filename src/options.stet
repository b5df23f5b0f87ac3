// coastline --masks FOLDER --margin DEGREES --out FOLDER [--start LONGITUDE]...
//   [--missing VALUE]... [--end-mark VALUE] [--max-score DEGREES] [--max-step DEGREES]
//   [--salvage PERCENT] FILE...
import cli
import ./readings { Margin }
import ./salvage { Threshold }
import ./scanning { Longitude }
import ./searches { Limit }

type Files = List<cli.File> where it.size > 0

// Restores ocean-only temperature grids, working out each file's mask and scanning order.
pub data Options {
  files: Files,
  masks: cli.File,          // the known coastline masks, one in each file
  margin: Margin,           // leave a file undecided if its best two scores are this close
  out: cli.File,            // where to write, which must be new or empty
  starts: List<Longitude>,  // a known starting longitude, in degrees east (default: every column)
  missing: List<i16>,       // a stored number that means "not measured", such as -999
  end_mark: i16?,           // a stored number that some files have after their last value
  max_score: Limit?,        // leave a file undecided if its best score is above this
  max_step: Limit?,         // leave a file undecided if its best reading has a step above this
  salvage: Threshold?,      // keep what a file's close readings agree on, if it's this much of it
}

pub Options is cli.Cli {
  files as "FILE",
  masks as "--masks FOLDER",
  margin as "--margin DEGREES",
  out as "--out FOLDER",
  starts as "--start LONGITUDE",
  missing as "--missing VALUE",
  end_mark as "--end-mark VALUE",
  max_score as "--max-score DEGREES",
  max_step as "--max-step DEGREES",
  salvage as "--salvage PERCENT"
}
