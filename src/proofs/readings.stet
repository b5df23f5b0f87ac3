// Lemmas that carry the best two of the tried readings over to every origin of the file.
part of readings

proof fn leaders_are_best(
  two: BestTwo,
  tried: [Reading],
  known: [Mask],
  starts: [Longitude],
  stored: [i16],
  missing: [i16],
) {
  require two.lead(tried)
    and every reading in tried { reading.is_sound(known, starts, stored, missing) }
  require covers(tried, known.size, known, starts, stored) and are_all_different(tried, known)
  claim two.are_best(known, starts, stored, missing)

  prove every origin: Origin {
    if origin.explains(known, starts, stored) {
      any reading in tried { reading.stands_for(origin.mask, origin.order, known) }
    }
  } by {
    scanning.scan_has_every_value(origin.order, origin.cells, known[origin.mask])
  }
}

// If one of these readings stands for a way that the file was made, it gives that very grid.
pub proof fn give_their_origins(
  tried: [Reading],
  known: [Mask],
  starts: [Longitude],
  stored: [i16],
) {
  require every reading in tried { reading.fits(known, stored) }
  claim every origin: Origin {
    every reading in tried {
      if origin.explains(known, starts, stored)
          and reading.stands_for(origin.mask, origin.order, known) {
        every at, cell in origin.cells {
          cell == reading.order.value_at(known[reading.mask], stored, at)
        }
      }
    }
  } by {
    scanning.has_values_at(reading.order, origin.order, origin.cells, known[origin.mask], stored)
  }
}
