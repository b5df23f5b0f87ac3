// One small sea whose grid is easy to read, a file that ties with itself and one that's cut short.
import ../../worlds { file_of }

// The file "sea" is this grid, scanned northward, with each row going west from 180°.
pub const grid =
  "1.00,2.00,3.00,NaN,NaN,-1.00\n11.00,12.00,13.00,12.50,NaN,9.00\nNaN,22.00,23.00,22.50,NaN,NaN\n"

pub const file: List<u8> =
  file_of([2300, 2200, 2250, 1300, 1200, 1100, 900, 1250, 300, 200, 100, -100])

// Its best two readings, as report.csv has them.
pub const readings = "1971,northward,westward,180,0.918559,1971,northward,eastward,240,1.373105"

const flat: List<u8> = List.filled(file.size, u8(1))

pub const files: [(Str, [u8])] = [
  ("masks/1971", "...##.\n....#.\n#...##\n"),
  ("masks/1985", "...\n"),
  ("masks/.hidden", "not a mask"),
  ("sea", file),
  ("flat", flat),
  ("cut", file[..4]),
]

pub const options = "--margin 0"
