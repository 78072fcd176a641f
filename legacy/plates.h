/* The school's old planning module. Lengths are in millimeters. */
#ifndef PLATES_H
#define PLATES_H

#include <stddef.h>
#include <stdint.h>

struct pl_entry {
  int64_t thickness; /* in hundredths of a millimeter */
  size_t exercise;
};

/* Gathers the entries by thickness, thinnest first, and by exercise within a thickness. */
void pl_gather(struct pl_entry *entries, size_t count);

/* Returns where the gathered group that begins at `start` ends. */
size_t pl_group_end(const struct pl_entry *entries, size_t count, size_t start);

#endif
