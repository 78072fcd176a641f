/* The school's old planning module. Lengths are in millimeters. */
#ifndef PLATES_H
#define PLATES_H

#include <stddef.h>
#include <stdint.h>

struct pl_entry {
  int64_t thickness; /* in hundredths of a millimeter */
  size_t exercise;
};

/* Gathers the entries by thickness, thinnest first, and by exercise within a thickness. */
void pl_gather(struct pl_entry *entries, size_t count);

/* Returns where the gathered group that begins at `start` ends. */
size_t pl_group_end(const struct pl_entry *entries, size_t count, size_t start);

/* Strips are cut across the sheet's width, one after another along its length. */
struct pl_shop {
  int32_t sheet_length, sheet_width, blade, hold;
};

/* One exercise's plates. The caller fills in the first two lines. */
struct pl_order {
  size_t exercise;
  int32_t length, width, wanted;
  int32_t depth, pitch; /* a plate's size along the sheet, and along its strip */
  int32_t per_strip, on_sheet;
};

/* Turns each order's plates the way that takes less of the sheet, and sorts the orders, deepest
 * first. Returns an order that can't be cut either way, or NULL. */
const struct pl_order *pl_prepare(const struct pl_shop *shop, struct pl_order *orders, size_t count);

/* Lays out the next sheet of prepared orders, and sets each `on_sheet` to its number of plates
 * there. Returns how many sheets are to be cut like that, or 0 when no plates are wanted. */
int32_t pl_next_sheet(const struct pl_shop *shop, struct pl_order *orders, size_t count);

#endif
