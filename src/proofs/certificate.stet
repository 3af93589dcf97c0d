// Why a legal seam pays at least the checked bound, even one with islands or several strands.
//
// For each line between rows, add up the distances where the seam crosses it, with a plus where it
// changes to the right picture and a minus where it changes back. That sum is 0 at the top and the
// bound at the bottom, and from one line to the next it grows by no more than the row costs.
part of certificate

spec fn is_checked(overlap: Overlap, distances: Grid<Int>, bound: Int) -> Bool {
  distances.width == 2 * overlap.width
    and distances.height == overlap.height + 1
    and every x in 1..overlap.width {
      distances.at(x, 0) == 0 and distances.at(x, overlap.height) == bound
    }
    and every y in 0..overlap.height {
      every x in 1..overlap.width {
        is_gradual(overlap, distances, x, y, :south) and is_gradual(overlap, distances, x, y, :east)
      }
    }
}

spec fn fits(overlap: Overlap, distances: Grid<Int>, seam: Seam) -> Bool {
  seam.width == overlap.width
    and seam.height == overlap.height
    and distances.width == 2 * overlap.width
    and distances.height == overlap.height + 1
}

// The amount, with a plus for a change from left to right and a minus for a change back.
spec fn signed(from: Side, to: Side, amount: Int) -> Int {
  if from == to { 0 } else if to == :right { amount } else { -amount }
}

// The sum for the line above row y, as far as the corner at x.
spec fn crossings(overlap: Overlap, distances: Grid<Int>, seam: Seam, x: Int, y: Int) -> Int {
  require fits(overlap, distances, seam), 0 <= x < overlap.width, 0 <= y <= overlap.height
  decreases x

  if x < 1 or y < 1 { return 0 }
  crossings(overlap, distances, seam, x - 1, y)
    + signed(seam.at(x - 1, y - 1), seam.at(x, y - 1), distance(overlap, distances, x, y, :north))
}

// A strand that runs along the top of the cell (x, y) is counted where it has got to.
spec fn in_transit(overlap: Overlap, distances: Grid<Int>, seam: Seam, x: Int, y: Int) -> Int {
  require fits(overlap, distances, seam), 0 <= x < overlap.width, 0 <= y < overlap.height

  if y < 1 or x + 1 >= overlap.width { return 0 }
  signed(seam.at(x, y - 1), seam.at(x, y), distance(overlap, distances, x + 1, y, :west))
}

// The strands that meet at a corner balance, since none can cross between its halves.
proof fn corner_balances(overlap: Overlap, distances: Grid<Int>, seam: Seam, x: Int, y: Int) {
  require legal(overlap, seam), 1 <= x < overlap.width, 1 <= y < overlap.height
  require fits(overlap, distances, seam)
  claim signed(seam.at(x - 1, y), seam.at(x, y), distance(overlap, distances, x, y, :south))
      - signed(seam.at(x - 1, y - 1), seam.at(x, y - 1), distance(overlap, distances, x, y, :north))
    == signed(seam.at(x, y - 1), seam.at(x, y), distance(overlap, distances, x, y, :east))
      - in_transit(overlap, distances, seam, x - 1, y)
}

proof fn row_pays(overlap: Overlap, distances: Grid<Int>, bound: Int, seam: Seam, x: Int, y: Int) {
  require is_checked(overlap, distances, bound), legal(overlap, seam)
  require 0 <= x < overlap.width, 0 <= y < overlap.height
  claim crossings(overlap, distances, seam, x, y + 1) - crossings(overlap, distances, seam, x, y)
    <= row_cost(overlap, seam, y, x + 1) + in_transit(overlap, distances, seam, x, y)
  decreases x

  if x > 0 {
    row_pays(overlap, distances, bound, seam, x - 1, y)

    // This is the one step that needs features to be whole at their corners.
    if y > 0 { corner_balances(overlap, distances, seam, x, y) }
    prove is_gradual(overlap, distances, x, y, :south)
      and is_gradual(overlap, distances, x, y, :east)
  }
}

proof fn rows_pay(overlap: Overlap, distances: Grid<Int>, bound: Int, seam: Seam, y: Int) {
  require is_checked(overlap, distances, bound), legal(overlap, seam), 0 <= y <= overlap.height
  claim crossings(overlap, distances, seam, overlap.width - 1, y)
    <= range_list(0, y).sum(row => row_cost(overlap, seam, row, seam.width))
  decreases y

  if y > 0 {
    rows_pay(overlap, distances, bound, seam, y - 1)
    row_pays(overlap, distances, bound, seam, overlap.width - 1, y - 1)
  }
}

proof fn bottom_sums_to_bound(
  overlap: Overlap,
  distances: Grid<Int>,
  bound: Int,
  seam: Seam,
  x: Int,
) {
  require is_checked(overlap, distances, bound), legal(overlap, seam), 0 <= x < overlap.width
  claim crossings(overlap, distances, seam, x, overlap.height)
    == signed(:left, seam.at(x, overlap.height - 1), bound)
  decreases x

  if x > 0 { bottom_sums_to_bound(overlap, distances, bound, seam, x - 1) }
}

proof fn seam_pays_bound(overlap: Overlap, distances: Grid<Int>, bound: Int, seam: Seam) {
  require is_checked(overlap, distances, bound), legal(overlap, seam)
  claim bound <= exact_cost(overlap, seam)

  rows_pay(overlap, distances, bound, seam, overlap.height)
  bottom_sums_to_bound(overlap, distances, bound, seam, overlap.width - 1)
}
