// Chooses the new seam for an overlap, or says which feature leaves no room for one.
import ./grid { Grid, Point }
import ./overlap { Overlap, Seam, is_legal, legal }
import ./search { search }

// `at` is a cell of a feature that runs from one margin to the other.
pub data Blocked { at: Point }

pub fn minimum_cut(overlap: Overlap) -> Seam {
  claim if succeeds { legal(overlap, result) }

  if blocking_feature(overlap) is some(at) { fail Blocked { at } }
  seam = search(overlap) else panic("no seam was found, though no feature blocks the way")
  if not is_legal(overlap, seam) { panic("the search found a seam that isn't legal") }
  seam
}

// Spreads from the left margin through marked cells, and returns where that reaches the right one.
fn blocking_feature(overlap: Overlap) -> Point? {
  var is_seen = Grid.filled_by(overlap.width, overlap.height, (_, _) => false)
  var pending = List<Point>()
  for y in 0..overlap.height {
    if overlap.at(0, y).is_marked { pending.push(Point { x: 0, y }) }
  }

  loop {
    cell = try pending.pop()
    if cell.x == overlap.width - 1 { return cell }
    for y in cell.y - 1..cell.y + 2 {
      for x in cell.x - 1..cell.x + 2 {
        if overlap.has(x, y) and overlap.at(x, y).is_marked and not is_seen.at(x, y) {
          is_seen.set(x, y, true)
          pending.push(Point { x, y })
        }
      }
    }
  }
}
