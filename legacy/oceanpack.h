// Packs a temperature grid into a bare list of its ocean cells, and unpacks it again.
// The list doesn't record its mask or its scanning order, so the caller has to know both.
#ifndef OCEANPACK_H
#define OCEANPACK_H

#include <stdbool.h>
#include <stddef.h>
#include <stdint.h>

// Masks and grids have width * height cells, in rows from north to south, each from west to east.
typedef struct {
  const bool *is_ocean;
  size_t width, height;
  bool is_northward;  // The southernmost row is stored first.
  bool is_westward;   // Each row is stored from east to west.
  size_t start;       // Each row's scan leaves from this column's western edge, and wraps round.
} OceanLayout;

typedef enum {
  OCEAN_OK,
  OCEAN_BAD_START,    // The mask has no such column.
  OCEAN_WRONG_COUNT,  // The list doesn't have one value for each ocean cell.
} OceanStatus;

size_t ocean_count(const OceanLayout *layout);

// Copies the grid's ocean cells to values. Nothing is written unless the result is OCEAN_OK.
OceanStatus ocean_pack(const OceanLayout *layout, const int16_t *grid, int16_t *values,
                       size_t value_count);

// Copies values to the grid's ocean cells, and leaves its land cells as they were.
// Nothing is written unless the result is OCEAN_OK.
OceanStatus ocean_unpack(const OceanLayout *layout, const int16_t *values, size_t value_count,
                         int16_t *grid);

#endif
