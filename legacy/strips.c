#include <stdlib.h>
#include "plates.h"

static int32_t smaller(int32_t a, int32_t b) { return a < b ? a : b; }

/* How many parts of size `step` come off `extent`, by cuts of length `edge`. */
static int32_t parts(const struct pl_shop *shop, int32_t extent, int32_t step, int32_t edge) {
  if (step == extent) return 1;
  if (step > extent || edge > shop->blade || edge < shop->hold) return 0;
  if (step >= shop->hold) return extent / step;
  return extent > shop->hold ? (extent - shop->hold) / step : 0; /* The clamps keep the end. */
}

static int64_t length_taken(const struct pl_order *order) {
  int64_t strips = ((int64_t)order->wanted + order->per_strip - 1) / order->per_strip;
  return strips * order->depth;
}

static void try_direction(const struct pl_shop *shop, struct pl_order *order, int32_t depth,
                          int32_t pitch) {
  struct pl_order tried = *order;
  tried.depth = depth;
  tried.pitch = pitch;
  tried.per_strip = parts(shop, shop->sheet_width, pitch, depth);
  if (tried.per_strip == 0 || parts(shop, shop->sheet_length, depth, shop->sheet_width) == 0) return;
  if (order->per_strip == 0 || length_taken(&tried) < length_taken(order)) *order = tried;
}

static int deepest_first(const void *left, const void *right) {
  const struct pl_order *a = left, *b = right;
  if (a->depth != b->depth) return a->depth > b->depth ? -1 : 1;
  return (a->exercise > b->exercise) - (a->exercise < b->exercise);
}

const struct pl_order *pl_prepare(const struct pl_shop *shop, struct pl_order *orders, size_t count) {
  for (struct pl_order *order = orders; order < orders + count; order++) {
    order->per_strip = 0;
    try_direction(shop, order, order->length, order->width);
    try_direction(shop, order, order->width, order->length);
    if (order->per_strip == 0) return order;
  }
  if (count > 0) qsort(orders, count, sizeof *orders, deepest_first);
  return NULL;
}

int32_t pl_next_sheet(const struct pl_shop *shop, struct pl_order *orders, size_t count) {
  int32_t room = shop->sheet_length, copies = 0;
  for (struct pl_order *order = orders; order < orders + count; order++) {
    int64_t fit = (int64_t)parts(shop, room, order->depth, shop->sheet_width) * order->per_strip;
    order->on_sheet = fit < order->wanted ? (int32_t)fit : order->wanted;
    if (order->on_sheet == 0) continue;

    room -= ((order->on_sheet - 1) / order->per_strip + 1) * order->depth;
    int32_t repeats = order->wanted / order->on_sheet;
    copies = copies == 0 ? repeats : smaller(copies, repeats);
  }
  for (size_t i = 0; i < count; i++) orders[i].wanted -= copies * orders[i].on_sheet;
  return copies;
}
