// A flow between an overlap's cells, as evidence that no legal seam costs less than some amount.
//
// No link carries more than a seam would pay to cut it. So any seam costs at least what flows out
// of the cells on its left, which have to include the left margin and the cells pinned to the left.
part proofs/flow

import ./grid { Grid }
import ./overlap { Cell, Overlap, Seam, exact_cost, fixed_side, legal, paid, row_cost }

// Each cell is linked to these four neighbors, and the other four are linked to it.
pub table Link | dx: Int | dy: Int | is_edge: Bool {
  west         | -1      | 0       | true
  north        | 0       | -1      | true
  northwest    | -1      | -1      | false
  northeast    | 1       | -1      | false
}

// What flows into each cell along each of its links. It's negative if it goes the other way.
pub type Flow = Grid<[Int; 4]>

// A link carries as much as a seam would pay to part its cells, in either direction. It has no
// limit if they're both marked.
pub fn capacity(one: Cell, other: Cell, link: Link) -> Int? {
  if one.is_marked and other.is_marked { return none }
  if link.is_edge { Int(one.score) + other.score } else { 0 }
}

pub fn is_flow_bound(overlap: Overlap, flow: Flow, bound: Int) -> Bool {
  require flow.width == overlap.width, flow.height == overlap.height
  claim if result {
    every seam: Seam {
      if legal(overlap, seam) { bound <= exact_cost(overlap, seam) }
    }
  }

  var total = 0
  for y in 0..overlap.height {
    invariant total == total_outflow(overlap, flow, y)
    invariant is_checked(overlap, flow, y)

    for x in 0..overlap.width {
      invariant total == total_outflow(overlap, flow, y) + row_outflow(overlap, flow, y, x)
      invariant every column in 0..x { is_within_capacity(overlap, flow, column, y) }

      if not is_within_capacity(overlap, flow, x, y) { return false }
      total += least_outflow(overlap, flow, x, y)
    }
  }

  prove every seam: Seam {
    if legal(overlap, seam) { total <= exact_cost(overlap, seam) }
  } by {
    seam_pays_total(overlap, flow, seam)
  }

  bound <= total
}

fn is_within_capacity(overlap: Overlap, flow: Flow, x: Int, y: Int) -> Bool {
  fits(overlap, flow, x, y, :west)
    and fits(overlap, flow, x, y, :north)
    and fits(overlap, flow, x, y, :northwest)
    and fits(overlap, flow, x, y, :northeast)
}

fn fits(overlap: Overlap, flow: Flow, x: Int, y: Int, link: Link) -> Bool {
  amount = inflow(flow, x, y, link)
  if not overlap.has(x + link.dx, y + link.dy) { return amount == 0 }
  limit = capacity(overlap.at(x, y), overlap.at(x + link.dx, y + link.dy), link) else return true
  -limit <= amount <= limit
}

// The least that a cell adds to the flow out of a legal seam's left, whichever side it's on.
fn least_outflow(overlap: Overlap, flow: Flow, x: Int, y: Int) -> Int {
  outflow = inflow(flow, x + 1, y, :west)
    - inflow(flow, x, y, :west)
    + inflow(flow, x, y + 1, :north)
    - inflow(flow, x, y, :north)
    + inflow(flow, x + 1, y + 1, :northwest)
    - inflow(flow, x, y, :northwest)
    + inflow(flow, x - 1, y + 1, :northeast)
    - inflow(flow, x, y, :northeast)
  match fixed_side(overlap, x, y) {
    some(:left) => outflow
    some(:right) => 0
    none => min(outflow, 0)
  }
}

// Nothing flows beyond the overlap.
fn inflow(flow: Flow, x: Int, y: Int, link: Link) -> Int {
  if flow.has(x, y) { flow.at(x, y)[Int(link)] } else { 0 }
}
