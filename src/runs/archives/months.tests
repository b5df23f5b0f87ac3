// Two masks with the same ocean count, and a file that was written with each. commands.tests says
// how to read the files' text.
pub const early_map = "..##....\n.#......\n....#...\n##....#.\n"
pub const late_map = "..##....\n..#.....\n....#...\n#.....##\n"
pub const jan = "A0I0_0X0N0F0G0S0]0d0[0R0J0K0O0Y0b0a0U0O0[0e0k0e0Q0"
pub const feb = `e0\0U0d0m0b0W0P0J0M0U0a0]0L0F0I0S0[0d0I0B0E0O0W0a0`

pub const files: [(Str, [u8])] = [
  ("masks/1971", early_map),
  ("masks/1985", late_map),
  ("jan", jan),
  ("feb", feb),
]

// With these options, the two files get the lines below.
pub const options = "--margin 0.002"
pub const jan_restored = "jan: restored: 1971 (southward, eastward from 0E) leads by 0.017933\n"
pub const feb_restored = "feb: restored: 1985 (northward, westward from 180E) leads by 0.007279\n"

// Random values that fit the masks, and their line under a `--max-score` that the others pass.
pub const junk = "p0f0p0H0V0T0o0p0b040m0O0c0e0F0^0v0_0;0h0q0=0D0r0b0"
pub const junk_too_rough = "junk: undecided: the best score, 0.245993, is over the limit\n"
