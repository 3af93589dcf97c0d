// Puts the old C module's scores and seams in terms of an Overlap.
import ./grid { Grid }
import ./legacy { Legacy, Trace }
import ./overlap { Cell, Overlap, Seam, Side, cost, exact_cost }

// Scores two aligned brightness grids. `marks` has a column more on each side, for the margins.
// A margin has no mismatch of its own, so it repeats the score beside it, as the old module does.
pub fn score(left: Grid<u16>, right: Grid<u16>, marks: Grid<Bool>) -> Overlap {
  require left.width > 0, left.height > 0, right.width == left.width, right.height == left.height
  require marks.width == left.width + 2, marks.height == left.height
  claim result.width == marks.width and result.height == marks.height
  claim every y in 0..marks.height {
    every x in 0..marks.width {
      result.at(x, y).is_marked == marks.at(x, y) and result.at(x, y).pin is none
    }
  }

  claim every y in 0..marks.height {
    every x in 0..marks.width {
      column = (x - 1).clamp(0, left.width - 1)
      result.at(x, y).score == (Int(left.at(column, y)) - right.at(column, y)).abs()
    }
  }

  scores = Legacy.score(left.flat(), right.flat())
  Grid.filled_by(marks.width, marks.height, (x, y) => Cell {
    score: scores[y * left.width + (x - 1).clamp(0, left.width - 1)],
    is_marked: marks.at(x, y),
  })
}

// Whether the old module was given just this overlap's scores, without the margins, and answered
// with this seam.
pub spec fn is_old_seam(overlap: Overlap, seam: Seam) -> Bool {
  any Legacy.trace_seam(scores, width, height) returned traced {
    is_request(overlap, scores, width, height) and is_drawn(overlap, traced, seam)
  }
}

// Whether a flat grid has the scores between an overlap's margins.
pub spec fn is_request(overlap: Overlap, scores: [u16], width: Int, height: Int) -> Bool {
  width == overlap.width - 2
    and height == overlap.height
    and scores.size == width * height
    and every y in 0..height {
      every x in 0..width { scores.get(y * width + x) == overlap.at(x + 1, y).score }
    }
}

// Whether a seam is the traced one, at the traced cost. A row's left side is the margin and the
// pixels before its split.
pub spec fn is_drawn(overlap: Overlap, traced: Trace, seam: Seam) -> Bool {
  seam.width == overlap.width
    and seam.height == overlap.height
    and traced.splits.size == seam.height
    and every y in 0..seam.height {
      every x in 0..seam.width { (seam.at(x, y) == :left) == (x < 1 + traced.splits[y]) }
    }
    and exact_cost(overlap, seam) == traced.cost
}

// Returns the old module's seam, which takes no notice of features.
pub fn downward_seam(overlap: Overlap) -> Seam {
  require overlap.width > 2
  claim is_old_seam(overlap, result)

  scores = Grid.filled_by(overlap.width - 2, overlap.height, (x, y) => overlap.at(x + 1, y).score)
  traced = Legacy.trace_seam(scores.flat(), scores.width, scores.height)
  seam = Grid.filled_by(overlap.width, overlap.height, (x, y) => {
    if x <= traced.splits[y] { Side.left } else { Side.right }
  })

  if cost(overlap, seam) != traced.cost { panic("the old module measures its seam differently") }
  seam
}
