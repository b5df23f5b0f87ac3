// Finds the cells on which a file's readings don't all agree. Thousands of them may tie, so each is
// compared and dropped in turn, without being laid out as a grid.
import parallel
import ./grids { Grid }
import ./masks { Mask }
import ./readings { Reading }
import ./scanning { Order }

// A mask's orders are compared on all cores, in this many batches. Each costs a byte for each
// value.
const batch_count = 8

// Returns, for each cell, whether any of these readings has something there that `best` doesn't.
pub fn doubtful_cells(best: Grid, close: [Reading], known: [Mask], stored: [i16]) -> List<Bool> {
  proved require every reading in close {
    reading.fits(known, stored) and known[reading.mask].is_ocean.size == best.cells.size
  }

  claim result.size == best.cells.size and every cell, is_marked in result {
    is_marked == any reading in close {
      reading.order.value_at(known[reading.mask], stored, cell) != best.cells[cell]
    }
  }

  var is_doubtful = List.filled(best.cells.size, false)
  for at, mask in known {
    invariant is_doubtful.size == best.cells.size and every cell, is_marked in is_doubtful {
      is_marked == any reading in close {
        reading.mask < at
          and reading.order.value_at(known[reading.mask], stored, cell) != best.cells[cell]
      }
    }

    orders = close.filter(reading => reading.mask == at).map(reading => reading.order)
    if orders.is_empty() { continue }
    mark_all(edit is_doubtful, doubtful_on(mask, orders, best, stored))
  }

  is_doubtful
}

fn doubtful_on(mask: Mask, orders: [Order], best: Grid, stored: [i16]) -> List<Bool> {
  proved require orders.size > 0 and can_undo(orders, mask, stored)
  proved require best.cells.size == mask.is_ocean.size
  claim result.size == best.cells.size and every cell, is_marked in result {
    is_marked == any order in orders { order.value_at(mask, stored, cell) != best.cells[cell] }
  }

  first = orders[0].undo(mask, stored)
  varies = varying_values(first, mask, orders, stored)
  List.filled_by(best.cells.size, cell => {
    if mask.is_ocean[cell] {
      place = mask.ocean_before(cell)
      varies[place] or best.cells[cell] != first[place]
    } else {
      best.cells[cell] is not none
    }
  })
}

// Returns, for each ocean cell, whether any of the orders gives it another value than `first` has.
fn varying_values(first: [i16], mask: Mask, orders: [Order], stored: [i16]) -> List<Bool> {
  proved require orders.size > 0 and can_undo(orders, mask, stored) and first.size == stored.size
  claim are_differences(result, first, mask, orders, stored)

  size = orders.size.ceil_div(batch_count)
  by_batch = parallel.filled_by(orders.size.ceil_div(size), batch => {
    differences_from(
      first,
      mask,
      orders[batch * size..min((batch + 1) * size, orders.size)],
      stored,
    )
  })

  var varies = List.filled(stored.size, false)
  for batch, found in by_batch {
    invariant are_differences(varies, first, mask, orders[..min(batch * size, orders.size)], stored)

    // Each batch takes up where the last one left off.
    spec from = batch * size
    spec to = min((batch + 1) * size, orders.size)
    prove from <= to and orders[..to] == orders[..from] + orders[from..to]
    mark_all(edit varies, found)
  }

  varies
}

fn differences_from(first: [i16], mask: Mask, orders: [Order], stored: [i16]) -> List<Bool> {
  proved require can_undo(orders, mask, stored) and first.size == stored.size
  claim are_differences(result, first, mask, orders, stored)

  var differs = List.filled(first.size, false)
  for order in orders {
    mark_differences(edit differs, first, order.undo(mask, stored))
  }

  differs
}

simd fn mark_differences(edit marks: [Bool], a: [i16], b: [i16]) {
  require a.size == marks.size and b.size == marks.size
  claim every at, is_marked in marks { is_marked == ((old marks)[at] or a[at] != b[at]) }

  for at in 0..marks.size { marks[at] = marks[at] or a[at] != b[at] }
}

fn mark_all(edit marks: [Bool], more: [Bool]) {
  require more.size == marks.size
  claim every at, is_marked in marks { is_marked == ((old marks)[at] or more[at]) }

  for at in 0..marks.size { marks[at] = marks[at] or more[at] }
}

spec fn can_undo(orders: [Order], mask: Mask, stored: [i16]) -> Bool {
  stored.size == mask.ocean_count() and every order in orders { order.start < mask.width }
}

// An ocean cell is marked just if one of the orders gives it another value than `first` has.
spec fn are_differences(
  marks: [Bool],
  first: [i16],
  mask: Mask,
  orders: [Order],
  stored: [i16],
) -> Bool {
  require can_undo(orders, mask, stored) and first.size == stored.size

  marks.size == first.size and every place, is_marked in marks {
    is_marked == any order in orders { order.undo(mask, stored)[place] != first[place] }
  }
}
