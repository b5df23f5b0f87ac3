#include "oceanpack.h"

static size_t cell_count(const OceanLayout *layout) { return layout->width * layout->height; }

// Returns the cell, land or ocean, that the scan reaches after passing `step` others.
static size_t cell_at(const OceanLayout *layout, size_t step) {
  size_t row = step / layout->width, offset = step % layout->width;
  if (layout->is_northward) row = layout->height - 1 - row;
  if (layout->is_westward) offset = layout->width - 1 - offset;
  return row * layout->width + (layout->start + offset) % layout->width;
}

static OceanStatus check(const OceanLayout *layout, size_t value_count) {
  if (layout->start >= layout->width) return OCEAN_BAD_START;
  return ocean_count(layout) == value_count ? OCEAN_OK : OCEAN_WRONG_COUNT;
}

size_t ocean_count(const OceanLayout *layout) {
  size_t count = 0;
  for (size_t cell = 0; cell < cell_count(layout); cell++) count += layout->is_ocean[cell];
  return count;
}

OceanStatus ocean_pack(const OceanLayout *layout, const int16_t *grid, int16_t *values,
                       size_t value_count) {
  OceanStatus status = check(layout, value_count);
  if (status != OCEAN_OK) return status;

  for (size_t step = 0; step < cell_count(layout); step++) {
    size_t cell = cell_at(layout, step);
    if (layout->is_ocean[cell]) *values++ = grid[cell];
  }
  return OCEAN_OK;
}

OceanStatus ocean_unpack(const OceanLayout *layout, const int16_t *values, size_t value_count,
                         int16_t *grid) {
  OceanStatus status = check(layout, value_count);
  if (status != OCEAN_OK) return status;

  for (size_t step = 0; step < cell_count(layout); step++) {
    size_t cell = cell_at(layout, step);
    if (layout->is_ocean[cell]) grid[cell] = *values++;
  }
  return OCEAN_OK;
}
