// A coastline mask says which cells of the globe are ocean. Cells are numbered in map order: the
// rows go from north to south, and each runs east from 0° all the way round.
import system

pub type Mask {
  pub readonly name: Text,
  pub readonly width: Size,
  pub readonly height: Size,
  pub readonly is_ocean: List<Bool>,
  running_counts: List<Size>,
}
  claim @width > 0 and @is_ocean.size == @width * @height
  claim are_running_counts(@running_counts, @is_ocean)

pub type InvalidMask = empty | uneven_row(line: Int) | unknown_symbol(line: Int)

pub InvalidMask is Shown {
  fn text(self) -> LogLine {
    match self {
      :empty => "the mask's first line has no cells"
      :uneven_row(line) => "line {line} isn't as long as the first"
      :unknown_symbol(line) => "line {line} has something other than # for land and . for ocean"
    }
  }
}

// Reads a map that has a line for each row, with # for land and . for ocean.
pub fn Mask.parse(name: Str, text: Str) -> Mask {
  // Every well-formed map is accepted, and its ocean is exactly where the dots are.
  spec rows = text.lines()
  claim succeeds
    == (rows.size > 0 and rows[0].size > 0 and every row in rows {
      row.size == rows[0].size and every symbol in row.bytes { symbol is '#' | '.' }
    })

  claim if succeeds {
    result.name == name
      and result.height == rows.size
      and result.width == rows[0].size
      and result.is_ocean == rows.flat_map(row => row.bytes.map(symbol => symbol == '.'))
  }

  lines = text.lines()
  if lines.is_empty() or lines[0].is_empty() { fail InvalidMask.empty }

  width = lines[0].size
  var is_ocean = List<Bool>()
  for row, line in lines {
    if not line.bytes.all(symbol => symbol is '#' | '.') {
      fail InvalidMask.unknown_symbol(row + 1)
    }

    if line.size != width { fail InvalidMask.uneven_row(row + 1) }
    is_ocean.append(line.bytes.map(symbol => symbol == '.'))
  }

  Mask { name, width, height: lines.size, running_counts: count_along(is_ocean), is_ocean }
}

// Keeps one of each set of masks that are alike.
pub fn without_copies(take all: List<Mask>) -> List<Mask> {
  claim are_all_different(result) and every kept in result { (old all).has(kept) }

  // No coastline is lost, and each goes by the first of its names.
  claim every mask in old all {
    any kept in result {
      kept.is_like(mask) and kept.name_bytes() <= mask.name_bytes()
    }
  }

  var distinct = List<Mask>()
  for at, mask in take all {
    // What's kept so far has no copies, and comes from the list.
    invariant are_all_different(distinct) and every kept in distinct { (old all).has(kept) }

    // Each of their coastlines is kept, under the first of its names so far.
    invariant every done in (old all)[..at] {
      any kept in distinct {
        kept.is_like(done) and kept.name_bytes() <= done.name_bytes()
      }
    }

    match distinct.find_where(kept => kept.has_coast_of(mask)) {
      some(twin) => if mask.name_bytes() < distinct[twin].name_bytes() { distinct[twin] = mask }
      none => distinct.push(mask)
    }
  }

  distinct
}

// Most masks differ in their counts, which saves comparing their cells.
fn Mask.has_coast_of(self, other: Mask) -> Bool {
  claim result == @is_like(other)

  @ocean_count() == other.ocean_count() and @width == other.width and @is_ocean == other.is_ocean
}

pub fn Mask.has_shape_of(self, other: Mask) -> Bool {
  @width == other.width and @height == other.height
}

// A name that isn't UTF-8 has stand-in characters, which sort differently from its bytes.
fn Mask.name_bytes(self) -> List<u8> { system.raw_name_bytes(@name) }

pub fn Mask.ocean_count(self) -> Size {
  claim result == @is_ocean.count(is_ocean => is_ocean)

  @ocean_before(@is_ocean.size)
}

// Returns how many ocean cells come before this cell in map order.
pub fn Mask.ocean_before(self, cell: Int) -> Size { @running_counts[cell] }

// Returns each column's shore. Going east from that column and round the globe, it's the first
// that has any ocean in it.
pub fn Mask.shores(self) -> List<Int?> {
  claim result.size == @width and every column, shore in result { @is_shore(column, shore) }

  has_ocean = List.filled_by(@width, column => @has_ocean_in(column))
  var shores = List<Int?>.filled(@width, none), shore: Int? = has_ocean.find(true)
  for column in reverse 0..@width {
    invariant @is_shore(column % @width, shore)
    invariant every done in column..@width { @is_shore(done, shores[done]) }

    if has_ocean[column] { shore = column }
    shores[column] = shore
  }

  shores
}

fn Mask.has_ocean_in(self, column: Int) -> Bool {
  proved require 0 <= column < @width
  claim result == not @is_dry(column)

  for row in 0..@height {
    if @is_ocean[row * @width + column] { return true }
  }

  false
}

// An ocean cell's place among the ocean cells is never past the last of them.
pub proof fn has_place(mask: Mask, cell: Int) {
  require 0 <= cell < mask.is_ocean.size and mask.is_ocean[cell]
  claim mask.ocean_before(cell) < mask.ocean_count()
}

pub spec fn Mask.is_shore(self, from: Int, shore: Int?) -> Bool {
  match shore {
    some(column) => 0 <= column < @width and not @is_dry(column) and @is_dry_eastward(from, column)
    none => @are_dry(0, @width)
  }
}

// The column is land from pole to pole.
pub spec fn Mask.is_dry(self, column: Int) -> Bool {
  every row in 0..@height { @is_ocean.get(row * @width + column) != true }
}

pub spec fn Mask.are_dry(self, first: Int, end: Int) -> Bool {
  every column in first..end { @is_dry(column) }
}

// There's only land on the way east from one column's western edge to another's.
pub spec fn Mask.is_dry_eastward(self, from: Int, to: Int) -> Bool {
  if from <= to { @are_dry(from, to) } else { @are_dry(from, @width) and @are_dry(0, to) }
}

pub spec fn Mask.has_only_land_between(self, a: Int, b: Int) -> Bool {
  @is_dry_eastward(a, b) or @is_dry_eastward(b, a)
}

// They have the same width and height, with land in the same cells, so they're one mask.
pub spec fn Mask.is_like(self, other: Mask) -> Bool {
  @width == other.width and @height == other.height and @is_ocean == other.is_ocean
}

pub spec fn are_all_different(known: [Mask]) -> Bool {
  every j in 0..known.size {
    every i in 0..j { not known[i].is_like(known[j]) }
  }
}

// Every ocean cell has a value, and no land cell does.
pub spec fn Mask.outlines(self, cells: [i16?]) -> Bool {
  cells.map(cell => cell is not none) == @is_ocean
}

pub spec fn ocean_in(is_ocean: [Bool]) -> Int { is_ocean.count(cell => cell) }

// The values of a grid's cells, which hold none on land.
pub spec fn ocean_values(cells: [i16?]) -> [i16] { cells.filter_map(cell => cell) }

spec fn are_running_counts(counts: [Size], cells: [Bool]) -> Bool {
  counts.size == cells.size + 1
    and every at, count in counts { count == cells[..at].count(is_ocean => is_ocean) }
}

fn count_along(cells: [Bool]) -> List<Size> {
  claim are_running_counts(result, cells)

  var counts: List<Size> = [0]
  for at, is_ocean in cells { counts.push(counts[at] + Int(is_ocean)) }

  counts
}
