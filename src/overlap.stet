// Where two pictures overlap: which seams are legal there, and what each costs.
import ./grid { Grid, touch }

// `score` is the mismatch between the pictures. A marked pixel is part of a protected feature.
// Between tiers, a feature that only one side holds is pinned to that side, in every one of its
// cells. If an overlap has any pins, so does each feature that reaches a margin.
pub data Cell { score: u16, is_marked: Bool, pin: Side? = none }

// The first and last columns are margins, just outside the overlap. Only the left picture reaches
// the first, and only the right picture the last. They show which features run out of the overlap.
pub type Overlap = Grid<Cell> where it.width >= 2 and it.height >= 1

pub type Side = left | right

// A seam of any shape, given as the picture that each cell comes from.
pub type Seam = Grid<Side>

// The side that a cell has to come from, if it has no choice.
pub fn fixed_side(overlap: Overlap, x: Int, y: Int) -> Side? {
  if x == 0 { :left } else if x == overlap.width - 1 { :right } else { overlap.at(x, y).pin }
}

// A legal seam gives each margin to its own picture and each pinned cell to its own side, and parts
// no marked cells that touch.
pub spec fn legal(overlap: Overlap, seam: Seam) -> Bool {
  seam.width == overlap.width
    and seam.height == overlap.height
    and every y in 0..seam.height {
      seam.at(0, y) == :left and seam.at(seam.width - 1, y) == :right
    }
    and every y in 0..seam.height {
      every x in 0..seam.width {
        overlap.at(x, y).pin is none or overlap.at(x, y).pin == seam.at(x, y)
      }
    }
    and every y in 0..seam.height {
      every x in 0..seam.width {
        every other_y in 0..seam.height {
          every other_x in 0..seam.width {
            if touch(x, y, other_x, other_y)
                and overlap.at(x, y).is_marked
                and overlap.at(other_x, other_y).is_marked {
              seam.at(x, y) == seam.at(other_x, other_y)
            }
          }
        }
      }
    }
}

pub fn is_legal(overlap: Overlap, seam: Seam) -> Bool {
  claim result == legal(overlap, seam)

  if seam.width != overlap.width or seam.height != overlap.height { return false }
  for y in 0..seam.height {
    if seam.at(0, y) != :left or seam.at(seam.width - 1, y) != :right { return false }
    for x in 0..seam.width {
      if overlap.at(x, y).pin is some(side) and seam.at(x, y) != side { return false }
      if splits(overlap, seam, x, y, x + 1, y)
          or splits(overlap, seam, x, y, x - 1, y + 1)
          or splits(overlap, seam, x, y, x, y + 1)
          or splits(overlap, seam, x, y, x + 1, y + 1) {
        return false
      }
    }
  }

  true
}

// Whether two cells are both marked, and yet come from different pictures.
fn splits(overlap: Overlap, seam: Seam, x: Int, y: Int, other_x: Int, other_y: Int) -> Bool {
  overlap.at(x, y).is_marked
    and overlap.has(other_x, other_y)
    and overlap.at(other_x, other_y).is_marked
    and seam.at(x, y) != seam.at(other_x, other_y)
}

// A seam pays the scores on both sides of each pixel edge that it runs along.
pub spec fn exact_cost(overlap: Overlap, seam: Seam) -> Int {
  range_list(0, seam.height).sum(y => row_cost(overlap, seam, y, seam.width))
}

// What a seam pays for the left and top edges of a row's cells, in the columns before `end`.
pub spec fn row_cost(overlap: Overlap, seam: Seam, y: Int, end: Int) -> Int {
  range_list(0, end)
    .sum(x => paid(overlap, seam, x, y, x - 1, y) + paid(overlap, seam, x, y, x, y - 1))
}

pub spec fn paid(overlap: Overlap, seam: Seam, x: Int, y: Int, other_x: Int, other_y: Int) -> Int {
  if not (0 <= other_x <= x < min(seam.width, overlap.width)) { return 0 }
  if not (0 <= other_y <= y < min(seam.height, overlap.height)) { return 0 }
  if seam.at(x, y) == seam.at(other_x, other_y) { return 0 }
  overlap.at(x, y).score + overlap.at(other_x, other_y).score
}

pub fn cost(overlap: Overlap, seam: Seam) -> Int {
  require seam.width == overlap.width, seam.height == overlap.height
  claim result == exact_cost(overlap, seam)

  var total = 0
  for y in 0..seam.height {
    spec above = total
    for x in 0..seam.width {
      invariant total == above + row_cost(overlap, seam, y, x)

      side = seam.at(x, y)
      score = Int(overlap.at(x, y).score)
      if x > 0 and seam.at(x - 1, y) != side { total += score + overlap.at(x - 1, y).score }
      if y > 0 and seam.at(x, y - 1) != side { total += score + overlap.at(x, y - 1).score }
    }
  }

  total
}
