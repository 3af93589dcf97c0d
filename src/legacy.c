// The C side of legacy.stet, which passes each call on to the old module.
// files: legacy
// cc: -Ilegacy legacy/seam.c
#include <stdio.h>
#include <stdlib.h>
#include "seam.h"
#include "stet.h"

static U16List legacy_score(U16Slice left, U16Slice right) {
  U16List scores = {stet_allocate(left.size * sizeof(uint16_t)), left.size};
  seam_score(left.data, right.data, left.size, scores.data);
  return scores;
}

static Trace legacy_trace_seam(U16Slice scores, int64_t width, int64_t height) {
  size_t *splits = stet_allocate(height * sizeof *splits);
  Trace trace = {.cost = seam_trace(scores.data, width, height, splits)};
  if (trace.cost < 0) {
    fputs("the old seam search ran out of memory\n", stderr);
    abort();
  }

  for (int64_t y = 0; y < height; y++) stet_push(&trace.splits, splits[y]);
  return trace;
}
