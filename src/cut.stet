// Chooses the new seam for an overlap, or says which feature leaves no room for one.
part proofs/cut

import ./certificate { is_lower_bound }
import ./flow { is_flow_bound }
import ./grid { Chain, Grid, Point, is_unbroken, touch }
import ./overlap { Overlap, Seam, cost, exact_cost, is_legal, legal }
import ./pinned_search
import ./search { Found, search }

// `at` is a cell of a feature that runs from one margin to the other.
pub data Blocked { at: Point }

// Whether a chain of marked cells leads from the left margin to a cell.
pub spec fn leads_from_left(overlap: Overlap, points: [Point], cell: Point) -> Bool {
  points.size > 0
    and points[0].x == 0
    and points[points.size - 1] == cell
    and is_unbroken(points)
    and every point in points {
      overlap.has(point.x, point.y) and overlap.at(point.x, point.y).is_marked
    }
}

pub spec fn is_linked_left(overlap: Overlap, cell: Point) -> Bool {
  any chain: Chain { leads_from_left(overlap, chain.points, cell) }
}

pub fn minimum_cut(overlap: Overlap) -> Seam {
  claim if succeeds { legal(overlap, result) }
  claim if succeeds {
    every seam: Seam {
      if legal(overlap, seam) { exact_cost(overlap, result) <= exact_cost(overlap, seam) }
    }
  }

  claim if fails {
    every seam: Seam { not legal(overlap, seam) }
  }

  claim if fails blocked {
    blocked.at.x == overlap.width - 1 and is_linked_left(overlap, blocked.at)
  }

  if blocking_feature(overlap) is some(at) { fail Blocked { at } }
  Found { seam, distances } =
    search(overlap) else panic("no seam was found, though no feature blocks the way")
  if not is_lower_bound(overlap, distances, cost(overlap, seam)) {
    panic("the search couldn't show that its seam is the cheapest")
  }

  // That search takes no notice of pins, but it's much the faster, and often meets them anyway.
  if is_legal(overlap, seam) { seam } else { pinned_cut(overlap, distances) }
}

fn pinned_cut(overlap: Overlap, distances: Grid<Int>) -> Seam {
  found = pinned_search.search(overlap, distances)
  if not is_legal(overlap, found.seam) { panic("the search found a seam that isn't legal") }
  if not is_flow_bound(overlap, found.flow, cost(overlap, found.seam)) {
    panic("the flow doesn't show that its seam is the cheapest")
  }

  found.seam
}

// Whether a cell is marked, and every legal seam takes it from the left picture.
spec fn is_tied_left(overlap: Overlap, cell: Point) -> Bool {
  overlap.has(cell.x, cell.y) and overlap.at(cell.x, cell.y).is_marked and every seam: Seam {
    if legal(overlap, seam) { seam.at(cell.x, cell.y) == :left }
  }
}

// Spreads from the left margin through marked cells, and returns where that reaches the right one.
fn blocking_feature(overlap: Overlap) -> Point? {
  claim if result is not none {
    every seam: Seam { not legal(overlap, seam) }
  }

  claim if result is some(at) { at.x == overlap.width - 1 and is_linked_left(overlap, at) }

  var is_seen = Grid.filled_by(overlap.width, overlap.height, (_, _) => false)
  var pending = List<Point>()
  for y in 0..overlap.height {
    if overlap.at(0, y).is_marked {
      proof chain_starts(overlap, Point { x: 0, y })
      pending.push(Point { x: 0, y })
    }
  }

  loop {
    invariant every point in pending { is_tied_left(overlap, point) }
    invariant every point in pending { is_linked_left(overlap, point) }

    cell = try pending.pop()
    if cell.x == overlap.width - 1 { return cell }
    for y in cell.y - 1..cell.y + 2 {
      for x in cell.x - 1..cell.x + 2 {
        if overlap.has(x, y) and overlap.at(x, y).is_marked and not is_seen.at(x, y) {
          proof chain_grows(overlap, cell, Point { x, y })
          is_seen.set(x, y, true)
          pending.push(Point { x, y })
        }
      }
    }
  }
}
