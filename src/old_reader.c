// The C side of old_reader.stet.
// files: legacy
// cc: -Ilegacy legacy/oceanpack.c
#include "oceanpack.h"
#include "stet.h"

static bool is_rectangle(Layout layout) {
  return layout.width > 0 && layout.is_ocean.size % layout.width == 0;
}

static OceanLayout ocean_layout(Layout layout) {
  return (OceanLayout){
      .is_ocean = layout.is_ocean.data,
      .width = layout.width,
      .height = layout.is_ocean.size / layout.width,
      .is_northward = layout.is_northward,
      .is_westward = layout.is_westward,
      .start = layout.start,
  };
}

static StetOutcome finish(OceanStatus status, I16List result, StetOutcome ok(I16List result)) {
  switch (status) {
    case OCEAN_BAD_START: return stet_fail("the mask has no such column");
    case OCEAN_WRONG_COUNT: return stet_fail("there isn't one value for each ocean cell");
    case OCEAN_OK: break;
  }
  return ok(result);
}

static I16List filled(size_t count, int16_t filler) {
  int16_t *data = stet_allocate(count * sizeof(int16_t));
  for (size_t at = 0; at < count; at++) data[at] = filler;
  return (I16List){.data = data, .size = count};
}

static StetOutcome old_reader_pack(Layout layout, I16Slice grid, StetOutcome ok(I16List result)) {
  if (!is_rectangle(layout)) return stet_fail("the mask isn't a rectangle");
  if (grid.size != layout.is_ocean.size) return stet_fail("the grid isn't the size of the mask");

  OceanLayout ocean = ocean_layout(layout);
  I16List values = filled(ocean_count(&ocean), 0);
  return finish(ocean_pack(&ocean, grid.data, values.data, values.size), values, ok);
}

static StetOutcome old_reader_unpack(Layout layout, I16Slice values, int16_t filler,
                                     StetOutcome ok(I16List result)) {
  if (!is_rectangle(layout)) return stet_fail("the mask isn't a rectangle");

  OceanLayout ocean = ocean_layout(layout);
  I16List grid = filled(layout.is_ocean.size, filler);
  return finish(ocean_unpack(&ocean, values.data, values.size, grid.data), grid, ok);
}
