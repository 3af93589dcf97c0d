// The map that a seam travels on. It goes from corner to corner, along the edges between cells.
// The corner (x, y) is at the top left of the cell (x, y).
import ./overlap { Cell, Overlap }

pub table Direction | dx: Int | dy: Int {
  north             | 0       | -1
  east              | 1       | 0
  south             | 0       | 1
  west              | -1      | 0
}

pub table opposite(direction: Direction) -> Direction {
  :north => :south
  :east  => :west
  :south => :north
  :west  => :east
}

// What it costs to leave a corner in a direction. It's none if that leaves the overlap, runs along
// its top or bottom, or passes between two marked cells.
pub fn edge_cost(overlap: Overlap, x: Int, y: Int, direction: Direction) -> Int? {
  match direction {
    :north => cost_down(overlap, x, y - 1)
    :south => cost_down(overlap, x, y)
    :east => cost_across(overlap, x, y)
    :west => cost_across(overlap, x - 1, y)
  }
}

// The cost of the left edge of the cell (x, y).
fn cost_down(overlap: Overlap, x: Int, y: Int) -> Int? {
  if not (1 <= x < overlap.width and 0 <= y < overlap.height) { return none }
  cost_between(overlap.at(x - 1, y), overlap.at(x, y))
}

// The cost of the top edge of the cell (x, y).
fn cost_across(overlap: Overlap, x: Int, y: Int) -> Int? {
  if not (1 <= x < overlap.width - 1 and 1 <= y < overlap.height) { return none }
  cost_between(overlap.at(x, y - 1), overlap.at(x, y))
}

fn cost_between(one: Cell, other: Cell) -> Int? {
  if one.is_marked and other.is_marked { none } else { Int(one.score) + other.score }
}

// Marked cells that touch diagonally divide their corner into an upper and a lower half. A seam
// may turn in either half, but it would split the feature if it crossed from one to the other.
// So a table of corners has two slots for each, and this returns the column of the slot that an
// edge is attached to. Lower halves come after all the upper ones.
pub fn slot(overlap: Overlap, x: Int, y: Int, direction: Direction) -> Int {
  if y == 0 or y == overlap.height { return x }
  falls = overlap.at(x - 1, y - 1).is_marked and overlap.at(x, y).is_marked
  rises = overlap.at(x - 1, y).is_marked and overlap.at(x, y - 1).is_marked
  is_lower = match direction {
    :north => false
    :south => falls or rises
    :west => falls
    :east => rises and not falls
  }

  if is_lower { overlap.width + x } else { x }
}
