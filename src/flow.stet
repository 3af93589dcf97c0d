// A flow between an overlap's cells, from those that have to be left to those that have to be
// right.
import ./grid { Grid }
import ./overlap { Cell, Overlap }

// Each cell is linked to these four neighbors, and the other four are linked to it.
pub table Link | dx: Int | dy: Int | is_edge: Bool {
  west         | -1      | 0       | true
  north        | 0       | -1      | true
  northwest    | -1      | -1      | false
  northeast    | 1       | -1      | false
}

// What flows into each cell along each of its links. It's negative if it goes the other way.
pub type Flow = Grid<[Int; 4]>

// A link carries as much as a seam would pay to part its cells, in either direction. It has no
// limit if they're both marked.
pub fn capacity(one: Cell, other: Cell, link: Link) -> Int? {
  if one.is_marked and other.is_marked { return none }
  if link.is_edge { Int(one.score) + other.score } else { 0 }
}
