// Two masks that differ by one island. Both files were written with the first, but jan is too close
// to decide, and feb isn't. commands.tests says how to read the files' text.
pub const map = "..##....\n.#......\n....#...\n##....##\n"
pub const moved_map = "..##....\n..#.....\n....#...\n##....##\n"
pub const jan = "30<0R0L0A0:060D0Q0V0P0C0;0=0D0L0U0Q0G0?0L0V0]0X0"
pub const feb = "30:0S0I0>06060H0P0T0M0F0>0<0B0I0R0Q0F0@0M0X0^0V0"

pub const files: [(Str, [u8])] = [
  ("masks/1971.txt", map),
  ("masks/1985.txt", moved_map),
  ("jan", jan),
  ("feb", feb),
]

// With these options, feb gets this line, and jan this reason.
pub const options = "--start 0 --margin 0.002"
pub const feb_restored = "feb: restored: 1971.txt (southward, eastward from 0E) leads by 0.007790\n"

pub const jan_gap = "1971.txt (southward, eastward from 0E) is only 0.000167 ahead of "
  + "1985.txt (southward, eastward from 0E)"

// With these, jan gets the line, the list and the partial grid below.
pub const salvage_options = options + " --salvage 90"
pub const jan_salvaged = "jan: undecided: {jan_gap}; salvaged 23 of 24 measured values\n"
pub const jan_list = "row,column,best\n2,2,NaN\n2,3,123.56\n"
pub const jan_partial = """
  123.39,123.48,NaN,NaN,123.70,123.64,123.53,123.46
  123.42,,,123.69,123.74,123.68,123.55,123.47
  123.49,123.56,123.64,123.73,NaN,123.69,123.59,123.51
  NaN,NaN,123.64,123.74,123.81,123.76,NaN,NaN

  """

// feb's grid, scanned northward and westward, and what its line says after its name.
pub const backward = "V0^0X0M0@0F0Q0R0I0B0<0>0F0M0T0P0H06060>0I0S0:030"
pub const backward_restored = "restored: 1971.txt (northward, westward from 0E) leads by 0.007790\n"

// A third mask, with another island moved. It scores 0.001125 behind the first on jan.
pub const third_map = "..##....\n.#......\n.....#..\n##....##\n"
