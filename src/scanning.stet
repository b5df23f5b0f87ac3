// The orders in which a writer could have scanned a mask's cells, and how to undo them.
import ./masks { Mask }

pub type RowOrder = southward | northward
pub type RowDirection = eastward | westward

// Each row's scan leaves from the western edge of the column `start`, and goes round the globe.
// So that column comes first in an eastward scan, and last in a westward one.
pub data Order { rows: RowOrder = :southward, direction: RowDirection = :eastward, start: Size = 0 }

// Takes values that were stored in this order, and returns them in map order.
pub fn Order.undo(self, mask: Mask, stored: [i16]) -> List<i16> {
  proved require stored.size == mask.ocean_count()
  claim is_permutation(result, stored)

  var values = List<i16>()
  values.reserve(stored.size)
  for row in 0..mask.height {
    first = mask.ocean_before(row * mask.width)
    end = mask.ocean_before((row + 1) * mask.width)
    stored_row = match @rows {
      :southward => stored[first..end]
      :northward => stored[stored.size - end..stored.size - first]
    }

    west_of_start = mask.ocean_before(row * mask.width + @start) - first
    add_row(edit values, stored_row, @direction, west_of_start)
  }

  values
}

// Adds a row's values from west to east, given how many of them lie west of where its scan began.
simd fn add_row(edit values: List<i16>, row: [i16], direction: RowDirection, west_of_start: Int) {
  claim is_permutation(values, old values + row)

  match direction {
    :eastward => {
      values.extend(row[row.size - west_of_start..])
      values.extend(row[..row.size - west_of_start])
    }
    :westward => {
      values.append(row[..west_of_start].reversed())
      values.append(row[west_of_start..].reversed())
    }
  }
}
