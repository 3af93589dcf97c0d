#include "seam.h"

#include <stdlib.h>

void seam_score(const uint16_t *left, const uint16_t *right, size_t count, uint16_t *scores) {
  for (size_t i = 0; i < count; i++) {
    scores[i] = left[i] > right[i] ? left[i] - right[i] : right[i] - left[i];
  }
}

/* The cost of running down through a row, with `split` pixels on the left. */
static int64_t down_cost(const uint16_t *row, size_t width, size_t split) {
  return (int64_t)row[split > 0 ? split - 1 : 0] + row[split < width ? split : width - 1];
}

/* The cost of stepping sideways between two rows, past column x. */
static int64_t step_cost(const uint16_t *above, const uint16_t *row, size_t x) {
  return (int64_t)above[x] + row[x];
}

/* Extends the cheapest seam to each split by one row. `moves` gets where each came from,
 * as -1, 0 or 1 columns. On a tie the seam goes straight down. */
static void extend(const uint16_t *row, size_t width, const int64_t *before, int64_t *after,
                   signed char *moves) {
  const uint16_t *above = row - width;
  for (size_t split = 0; split <= width; split++) {
    int64_t best = before[split];
    moves[split] = 0;
    if (split > 0 && before[split - 1] + step_cost(above, row, split - 1) < best) {
      best = before[split - 1] + step_cost(above, row, split - 1);
      moves[split] = -1;
    }
    if (split < width && before[split + 1] + step_cost(above, row, split) < best) {
      best = before[split + 1] + step_cost(above, row, split);
      moves[split] = 1;
    }
    after[split] = best + down_cost(row, width, split);
  }
}

int64_t seam_trace(const uint16_t *scores, size_t width, size_t height, size_t *splits) {
  size_t places = width + 1;
  int64_t *totals = calloc(places, 2 * sizeof *totals);
  signed char *moves = calloc(places, height);
  if (!totals || !moves) {
    free(totals);
    free(moves);
    return -1;
  }

  int64_t *latest = totals, *spare = totals + places;
  for (size_t split = 0; split < places; split++) latest[split] = down_cost(scores, width, split);
  for (size_t y = 1; y < height; y++) {
    int64_t *before = latest;
    extend(scores + y * width, width, before, spare, moves + y * places);
    latest = spare;
    spare = before;
  }

  size_t split = 0;
  for (size_t other = 1; other < places; other++) {
    if (latest[other] < latest[split]) split = other;
  }

  int64_t cost = latest[split];
  for (size_t y = height; y-- > 0;) {
    splits[y] = split;
    split += moves[y * places + split];
  }

  free(totals);
  free(moves);
  return cost;
}
