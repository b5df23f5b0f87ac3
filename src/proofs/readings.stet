part of readings

proof fn leaders_are_best(
  two: BestTwo,
  tried: [Reading],
  known: [Mask],
  starts: [Longitude],
  stored: [i16],
) {
  require two.lead(tried) and every reading in tried { reading.is_sound(known, starts, stored) }
  require covers(tried, known.size, known, starts, stored) and are_all_different(tried, known)
  claim two.are_best(known, starts, stored)

  prove two.best.is_sound(known, starts, stored) and two.runner_up.is_sound(known, starts, stored)
  prove two.best.stands_for(two.best.mask, two.best.order, known)

  appears_once(two.best, tried, known)
  prove two.best != two.runner_up
  prove not two.best.stands_for(two.runner_up.mask, two.runner_up.order, known)
  prove every origin: Origin {
    if origin.explains(known, starts, stored) {
      any reading in tried { reading.stands_for(origin.mask, origin.order, known) }
    }
  } by {
    scanning.scan_has_every_value(origin.order, origin.cells, known[origin.mask])
  }
}

proof fn appears_once(reading: Reading, tried: [Reading], known: [Mask]) {
  require are_all_different(tried, known) and reading.mask < known.size
  claim tried.count_of(reading) <= 1
  decreases tried.size

  if tried.size > 0 { appears_once(reading, tried[..tried.size - 1], known) }
}
