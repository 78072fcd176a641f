#include <stdlib.h>
#include "plates.h"

static int thinnest_first(const void *left, const void *right) {
  const struct pl_entry *a = left, *b = right;
  if (a->thickness != b->thickness) return a->thickness < b->thickness ? -1 : 1;
  return (a->exercise > b->exercise) - (a->exercise < b->exercise);
}

void pl_gather(struct pl_entry *entries, size_t count) {
  if (count > 0) qsort(entries, count, sizeof *entries, thinnest_first);
}

size_t pl_group_end(const struct pl_entry *entries, size_t count, size_t start) {
  size_t end = start;
  while (end < count && entries[end].thickness == entries[start].thickness) end++;
  return end;
}
