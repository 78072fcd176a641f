// The C side of legacy.stet, which only converts between Stet's lists and the old module's arrays.
// files: legacy
// cc: -Ilegacy legacy/gather.c legacy/strips.c
#include "plates.h"
#include "stet.h"

static GroupList legacy_gather(HundredthsList thicknesses) {
  size_t count = thicknesses.size;
  struct pl_entry *entries = stet_allocate(count * sizeof *entries);
  for (size_t i = 0; i < count; i++) entries[i] = (struct pl_entry){thicknesses.data[i].units, i};
  pl_gather(entries, count);

  GroupList groups = {0};
  for (size_t start = 0, end; start < count; start = end) {
    end = pl_group_end(entries, count, start);
    Group group = {.thickness = {entries[start].thickness}};
    for (size_t i = start; i < end; i++) stet_push(&group.members, entries[i].exercise);
    stet_push(&groups, group);
  }
  return groups;
}

static StripList strips_on_sheet(const struct pl_order *orders, size_t count) {
  StripList strips = {0};
  for (const struct pl_order *order = orders; order < orders + count; order++) {
    for (int32_t left = order->on_sheet; left > 0; left -= order->per_strip) {
      Strip strip = {.exercise = order->exercise, .depth = order->depth, .pitch = order->pitch};
      strip.plates = left < order->per_strip ? left : order->per_strip;
      stet_push(&strips, strip);
    }
  }
  return strips;
}

// Mm and Count have the range of a positive int32_t, so nothing is lost in narrowing them.
static StetOutcome legacy_lay_strips(OrderList orders, Rect sheet, Shear shear,
                                     StetOutcome ok(StripSheetList result)) {
  struct pl_shop shop = {sheet.length, sheet.width, shear.blade, shear.hold};
  struct pl_order *work = stet_allocate(orders.size * sizeof *work);
  for (size_t i = 0; i < orders.size; i++) {
    Order order = orders.data[i];
    work[i] = (struct pl_order){
        .exercise = i, .length = order.size.length, .width = order.size.width, .wanted = order.plates};
  }

  const struct pl_order *unfit = pl_prepare(&shop, work, orders.size);
  if (unfit) return fail_with_Unfit((Unfit){.order = unfit->exercise});

  StripSheetList sheets = {0};
  for (int32_t copies; (copies = pl_next_sheet(&shop, work, orders.size)) > 0;) {
    StripSheet next = {.strips = strips_on_sheet(work, orders.size), .copies = copies};
    stet_push(&sheets, next);
  }
  return ok(sheets);
}
