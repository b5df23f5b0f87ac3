// Masks and orders for the other tests.
import sim
import ./masks { Mask }
import ./scanning { Order, RowDirection, RowOrder }

pub type Side = Int where 1 <= it <= 6

pub fn drawn_mask(name: Str, width: Int, height: Int, is_land: fn(Int, Int) -> Bool) -> Mask {
  var map = ""
  for row in 0..height {
    for column in 0..width {
      map.push(if is_land(row, column) { '#' } else { '.' })
    }

    map.push('\n')
  }

  Mask.parse(name, map)
}

pub fn any_mask(width: Side, height: Side) -> Mask {
  drawn_mask("any", width, height, (_, _) => Sim.below(3) == 2)
}

pub fn any_order(mask: Mask) -> Order {
  Order {
    rows: sim.one_of(RowOrder.all),
    direction: sim.one_of(RowDirection.all),
    start: Sim.below(mask.width),
  }
}
