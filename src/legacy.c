// The C side of legacy.stet, which only converts between Stet's lists and the old module's arrays.
// files: legacy
// cc: -Ilegacy legacy/gather.c
#include "plates.h"
#include "stet.h"

static GroupList legacy_gather(HundredthsList thicknesses) {
  size_t count = thicknesses.size;
  struct pl_entry *entries = stet_allocate(count * sizeof *entries);
  for (size_t i = 0; i < count; i++) entries[i] = (struct pl_entry){thicknesses.data[i].units, i};
  pl_gather(entries, count);

  GroupList groups = {0};
  for (size_t start = 0, end; start < count; start = end) {
    end = pl_group_end(entries, count, start);
    Group group = {.thickness = {entries[start].thickness}};
    for (size_t i = start; i < end; i++) stet_push(&group.members, entries[i].exercise);
    stet_push(&groups, group);
  }
  return groups;
}
