// Lemmas that carry the best two of the tried readings over to every origin of the file.
part of readings

proof fn leaders_are_best(
  two: BestTwo,
  tried: [Reading],
  known: [Mask],
  starts: [Longitude],
  stored: [i16],
  missing: [i16],
) {
  require two.lead(tried)
    and every reading in tried { reading.is_sound(known, starts, stored, missing) }
  require covers(tried, known.size, known, starts, stored) and are_all_different(tried, known)
  claim two.are_best(known, starts, stored, missing)

  prove every origin: Origin {
    if origin.explains(known, starts, stored) {
      any reading in tried { reading.stands_for(origin.mask, origin.order, known) }
    }
  } by {
    scanning.scan_has_every_value(origin.order, origin.cells, known[origin.mask])
  }
}
