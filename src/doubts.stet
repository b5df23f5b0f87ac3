// Finds the cells on which a file's readings don't all agree. Thousands of them may tie, so each is
// compared and dropped in turn, without being laid out as a grid.
import parallel
import ./grids { Grid }
import ./masks { Mask }
import ./readings { Reading }
import ./scanning { Order }

// A mask's orders are compared on all cores, in this many batches. Each costs a byte for each
// value.
const batch_count = 8

// Returns, for each cell, whether any of these readings has something there that `best` doesn't.
pub fn doubtful_cells(best: Grid, close: [Reading], known: [Mask], stored: [i16]) -> List<Bool> {
  var is_doubtful = List.filled(best.cells.size, false)
  for at, mask in known {
    orders = close.filter(reading => reading.mask == at).map(reading => reading.order)
    if orders.is_empty() { continue }
    mark_all(edit is_doubtful, doubtful_on(mask, orders, best, stored))
  }

  is_doubtful
}

fn doubtful_on(mask: Mask, orders: [Order], best: Grid, stored: [i16]) -> List<Bool> {
  first = orders[0].undo(mask, stored)
  varies = varying_values(first, mask, orders, stored)
  List.filled_by(best.cells.size, cell => {
    if mask.is_ocean[cell] {
      place = mask.ocean_before(cell)
      varies[place] or best.cells[cell] != first[place]
    } else {
      best.cells[cell] is not none
    }
  })
}

// Returns, for each ocean cell, whether any of the orders gives it another value than `first` has.
fn varying_values(first: [i16], mask: Mask, orders: [Order], stored: [i16]) -> List<Bool> {
  batches = orders.chunks(orders.size.ceil_div(batch_count)).list()
  var varies = List.filled(stored.size, false)
  for found in parallel.map(batches, batch => differences_from(first, mask, batch, stored)) {
    mark_all(edit varies, found)
  }

  varies
}

fn differences_from(first: [i16], mask: Mask, orders: [Order], stored: [i16]) -> List<Bool> {
  var differs = List.filled(first.size, false)
  for order in orders {
    mark_differences(edit differs, first, order.undo(mask, stored))
  }

  differs
}

simd fn mark_differences(edit marks: [Bool], a: [i16], b: [i16]) {
  require a.size == marks.size and b.size == marks.size

  for at in 0..marks.size { marks[at] = marks[at] or a[at] != b[at] }
}

fn mark_all(edit marks: [Bool], more: [Bool]) {
  require more.size == marks.size

  for at in 0..marks.size { marks[at] = marks[at] or more[at] }
}
