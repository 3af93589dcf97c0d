// Checks the search's evidence that no legal seam costs less than the one it found.
//
// The evidence is a distance for each corner: 0 along the top, the seam's cost along the bottom,
// and changing along an edge by no more than that edge costs. Any seam has to get from the top to
// the bottom, so it pays at least that much. (The changes are a maximum flow across those edges.)
part proofs/certificate

import ./corners { Direction, edge_cost, opposite, slot }
import ./grid { Grid }
import ./overlap { Overlap, Seam, Side, exact_cost, legal, paid, row_cost }

pub fn is_lower_bound(overlap: Overlap, distances: Grid<Int>, bound: Int) -> Bool {
  require distances.width == 2 * overlap.width, distances.height == overlap.height + 1
  claim if result {
    every seam: Seam {
      if legal(overlap, seam) { bound <= exact_cost(overlap, seam) }
    }
  }

  for x in 1..overlap.width {
    if distances.at(x, 0) != 0 or distances.at(x, overlap.height) != bound { return false }
  }

  for y in 0..overlap.height {
    for x in 1..overlap.width {
      if not is_gradual(overlap, distances, x, y, :south) { return false }
      if not is_gradual(overlap, distances, x, y, :east) { return false }
    }
  }

  prove every seam: Seam {
    if legal(overlap, seam) { bound <= exact_cost(overlap, seam) }
  } by {
    seam_pays_bound(overlap, distances, bound, seam)
  }

  true
}

// Whether the distance changes by no more than an edge costs. A closed edge has no limit.
fn is_gradual(
  overlap: Overlap,
  distances: Grid<Int>,
  x: Int,
  y: Int,
  direction: Direction,
) -> Bool {
  limit = edge_cost(overlap, x, y, direction) else return true
  here = distance(overlap, distances, x, y, direction)
  there = distance(overlap, distances, x + direction.dx, y + direction.dy, opposite(direction))
  (here - there).abs() <= limit
}

// The distance where an edge leaves a corner.
pub fn distance(
  overlap: Overlap,
  distances: Grid<Int>,
  x: Int,
  y: Int,
  direction: Direction,
) -> Int {
  distances.at(slot(overlap, x, y, direction), y)
}
