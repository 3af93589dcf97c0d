/* The crew's old seam search, for two aligned brightness grids of one overlap.
 * Grids are stored row by row, from the top. */
#ifndef SEAM_H
#define SEAM_H

#include <stddef.h>
#include <stdint.h>

/* Sets each of `count` scores to the difference between the two brightnesses. */
void seam_score(const uint16_t *left, const uint16_t *right, size_t count, uint16_t *scores);

/* Traces the cheapest seam that runs downward, moving at most one column between rows.
 *
 * splits[y] is how many pixels of row y come from the left picture, from 0 to width.
 * The seam pays the scores on both sides of each pixel edge that it runs along. On the
 * overlap's border, where there's only one score, it pays that one twice.
 *
 * The width and height must be at least 1. Returns the cost, or -1 if memory ran out. */
int64_t seam_trace(const uint16_t *scores, size_t width, size_t height, size_t *splits);

#endif
