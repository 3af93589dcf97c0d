// Why a legal seam pays at least the checked total.
//
// For each row, add up what flows into it from those cells of the row above that are on the left.
// That sum is 0 at the top and below the bottom. From one row to the next, it grows by at least the
// row's least outflows, less what the row costs.
part of flow

// Whether the rows above `end` are within capacity.
spec fn is_checked(overlap: Overlap, flow: Flow, end: Int) -> Bool {
  flow.width == overlap.width
    and flow.height == overlap.height
    and end <= overlap.height
    and every y in 0..end {
      every x in 0..overlap.width { is_within_capacity(overlap, flow, x, y) }
    }
}

// The least outflows of a row's cells, in the columns before `end`.
spec fn row_outflow(overlap: Overlap, flow: Flow, y: Int, end: Int) -> Int {
  require 0 <= y < overlap.height, 0 <= end <= overlap.width
  decreases end

  if end == 0 {
    0
  } else {
    row_outflow(overlap, flow, y, end - 1) + exact_outflow(overlap, flow, end - 1, y)
  }
}

// The same for all of the rows above `end`.
spec fn total_outflow(overlap: Overlap, flow: Flow, end: Int) -> Int {
  require 0 <= end <= overlap.height
  decreases end

  if end == 0 {
    0
  } else {
    total_outflow(overlap, flow, end - 1) + row_outflow(overlap, flow, end - 1, overlap.width)
  }
}

spec fn exact_outflow(overlap: Overlap, flow: Flow, x: Int, y: Int) -> Int {
  require overlap.has(x, y)

  outflow = along(flow, x + 1, y, :west)
    - along(flow, x, y, :west)
    + along(flow, x, y + 1, :north)
    - along(flow, x, y, :north)
    + along(flow, x + 1, y + 1, :northwest)
    - along(flow, x, y, :northwest)
    + along(flow, x - 1, y + 1, :northeast)
    - along(flow, x, y, :northeast)
  match fixed_side(overlap, x, y) {
    some(:left) => outflow
    some(:right) => 0
    none => min(outflow, 0)
  }
}

spec fn along(flow: Flow, x: Int, y: Int, link: Link) -> Int {
  if 0 <= x < flow.width and 0 <= y < flow.height { inflow(flow, x, y, link) } else { 0 }
}

spec fn is_left(seam: Seam, x: Int, y: Int) -> Bool {
  0 <= x < seam.width and 0 <= y < seam.height and seam.at(x, y) == :left
}

// What flows into a cell along a link, if that comes from the seam's left.
spec fn from_left(flow: Flow, seam: Seam, x: Int, y: Int, link: Link) -> Int {
  if is_left(seam, x + link.dx, y + link.dy) { along(flow, x, y, link) } else { 0 }
}

// The sum for row y, in the columns before `end`.
spec fn from_above(flow: Flow, seam: Seam, y: Int, end: Int) -> Int {
  decreases end

  if end <= 0 { return 0 }
  from_above(flow, seam, y, end - 1)
    + from_left(flow, seam, end - 1, y, :north)
    + from_left(flow, seam, end - 1, y, :northwest)
    + from_left(flow, seam, end - 1, y, :northeast)
}

// What's on the links from row y that cross the left edge of column x.
spec fn in_transit(flow: Flow, seam: Seam, x: Int, y: Int) -> Int {
  from_left(flow, seam, x, y, :west)
    + from_left(flow, seam, x, y + 1, :northwest)
    - from_left(flow, seam, x - 1, y + 1, :northeast)
}

proof fn cell_pays(overlap: Overlap, flow: Flow, seam: Seam, x: Int, y: Int) {
  require is_checked(overlap, flow, overlap.height), legal(overlap, seam), overlap.has(x, y)
  claim exact_outflow(overlap, flow, x, y)
    <= paid(overlap, seam, x, y, x - 1, y)
      + paid(overlap, seam, x, y, x, y - 1)
      + (from_above(flow, seam, y + 1, x + 1) - from_above(flow, seam, y + 1, x))
      - (from_above(flow, seam, y, x + 1) - from_above(flow, seam, y, x))
      + (in_transit(flow, seam, x + 1, y) - in_transit(flow, seam, x, y))
}

proof fn row_pays(overlap: Overlap, flow: Flow, seam: Seam, y: Int, end: Int) {
  require is_checked(overlap, flow, overlap.height), legal(overlap, seam)
  require 0 <= y < overlap.height, 0 <= end <= overlap.width
  claim row_outflow(overlap, flow, y, end)
    <= row_cost(overlap, seam, y, end)
      + from_above(flow, seam, y + 1, end)
      - from_above(flow, seam, y, end)
      + in_transit(flow, seam, end, y)
  decreases end

  if end > 0 {
    row_pays(overlap, flow, seam, y, end - 1)
    cell_pays(overlap, flow, seam, end - 1, y)
  }
}

proof fn nothing_from_outside(flow: Flow, seam: Seam, y: Int, end: Int) {
  require y == 0 or y == flow.height
  claim from_above(flow, seam, y, end) == 0
  decreases end

  if end > 0 { nothing_from_outside(flow, seam, y, end - 1) }
}

proof fn rows_pay(overlap: Overlap, flow: Flow, seam: Seam, end: Int) {
  require is_checked(overlap, flow, overlap.height),
    legal(overlap, seam),
    0 <= end <= overlap.height
  claim total_outflow(overlap, flow, end)
    <= range_list(0, end).sum(y => row_cost(overlap, seam, y, seam.width))
      + from_above(flow, seam, end, overlap.width)
  decreases end

  if end > 0 {
    rows_pay(overlap, flow, seam, end - 1)
    row_pays(overlap, flow, seam, end - 1, overlap.width)
  }
}

proof fn seam_pays_total(overlap: Overlap, flow: Flow, seam: Seam) {
  require is_checked(overlap, flow, overlap.height), legal(overlap, seam)
  claim total_outflow(overlap, flow, overlap.height) <= exact_cost(overlap, seam)

  rows_pay(overlap, flow, seam, overlap.height)
  nothing_from_outside(flow, seam, overlap.height, overlap.width)
}
