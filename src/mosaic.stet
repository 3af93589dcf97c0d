// Joins a strip's pictures from left to right, each to the mosaic so far.
part mosaic_rules, proofs/mosaic

import ./cut { is_linked_left, leads_from_left, minimum_cut }
import ./grid { Chain, Grid, Point, is_unbroken, touch }
import ./old_search
import ./overlap { Overlap, Seam, cost, exact_cost, is_legal, legal }
import ./picture { Picture, Pixel }
import ./strip { Strip }

// The index of the picture that each pixel comes from.
pub type Sources = Grid<u16>

pub data Join { old_cost: Int, is_old_legal: Bool, new_cost: Int }

// What went into a join, which only proofs keep. A later join may paint over part of its seam.
pub spec data Stage {
  before: Sources,
  overlap: Overlap,
  old_seam: Seam,
  new_seam: Seam,
  after: Sources,
}

pub data Mosaic {
  picture: Picture,
  sources: Sources,
  joins: List<Join>,
  stages: ProofOnly<List<Stage>> = proof_only([]),
}

// No picture holds all of the feature at this pixel, so the one at `index` can't be joined on.
pub data Obstacle { index: Int, at: Point }

// `marks` is true at each pixel of the mosaic that's part of a protected feature.
pub fn join_strip(strip: Strip, marks: Grid<Bool>) -> Mosaic {
  require marks.width == strip.width, marks.height == strip.height
  claim if succeeds {
    result.picture.pixels.width == strip.width and result.picture.pixels.height == strip.height
  }

  claim if succeeds {
    result.sources.width == strip.width and result.sources.height == strip.height
  }

  claim if succeeds {
    strip.pictures.all(placed => placed.picture.format == result.picture.format)
  }

  claim if succeeds {
    every y in 0..strip.height {
      every x in 0..strip.width { is_copied(strip, result, x, y) }
    }
  }

  claim if succeeds { keeps_features_whole(marks, result.sources, strip.width) }

  // A strip is refused just when no map at all could keep its features whole.
  claim if succeeds { is_allowed(strip, marks, result.sources) }
  claim if fails {
    every sources: Sources { not is_allowed(strip, marks, sources) }
  }

  // The obstacle's pixel is part of a feature that runs out of both sides of that join's overlap.
  claim if fails obstacle {
    any chain: Chain { blocks(strip, marks, chain.points, obstacle) }
  }

  claim if succeeds { result.joins.size == strip.pictures.size - 1 }
  claim if succeeds {
    every done in result.joins {
      if done.is_old_legal { done.new_cost <= done.old_cost }
    }
  }

  // Those costs are the true ones, of the seam on the map and of the old module's.
  claim if succeeds {
    result.stages.size == result.joins.size and leads_to(result.stages, result.sources)
  }

  claim if succeeds {
    every i, stage in result.stages { is_join(strip, marks, i + 1, stage, result.joins[i]) }
  }

  claim if succeeds {
    every stage in result.stages { old_search.is_old_seam(stage.overlap, stage.old_seam) }
  }

  var sources = Grid.filled_by(strip.width, strip.height, (_, _) => u16(0))
  var joins = List<Join>()
  var stages: ProofOnly<List<Stage>> = proof_only([])
  for index in 1..strip.pictures.size {
    // Features are whole as far as the pictures so far reach.
    invariant keeps_features_whole(marks, sources, strip.end(index - 1))

    // Each join so far is right for the map as it was then.
    invariant every i, stage in stages { is_join(strip, marks, i + 1, stage, joins[i]) }

    (done, stage) = join(strip, marks, index, edit sources)
    joins.push(done)
    stages = proof_only(stages + [stage])
  }

  pixels = Grid.filled_by(strip.width, strip.height, (x, y) => strip.pixel(sources.at(x, y), x, y))
  Mosaic { picture: Picture { format: strip.format, pixels }, sources, joins, stages }
}

// Adds the picture at `index` to a mosaic of those before it.
fn join(
  strip: Strip,
  marks: Grid<Bool>,
  index: Int,
  edit sources: Sources,
) -> (Join, ProofOnly<Stage>) {
  require 1 <= index < strip.pictures.size
  require marks.width == strip.width, marks.height == strip.height
  require sources.width == strip.width, sources.height == strip.height
  proved require keeps_features_whole(marks, sources, strip.end(index - 1))
  proved require has_only_earlier(sources, index)
  claim sources.width == strip.width and sources.height == strip.height
  claim if succeeds { keeps_features_whole(marks, sources, strip.end(index)) }
  claim if succeeds and result.0.is_old_legal { result.0.new_cost <= result.0.old_cost }
  claim if succeeds { has_only_earlier(sources, index + 1) }
  claim if succeeds {
    identical(result.1.before, old sources) and identical(result.1.after, sources)
  }

  claim if succeeds { is_join(strip, marks, index, result.1, result.0) }
  claim if succeeds { old_search.is_old_seam(result.1.overlap, result.1.old_seam) }
  claim if fails {
    every other: Sources { not is_allowed(strip, marks, other) }
  }

  claim if fails obstacle {
    any chain: Chain { blocks(strip, marks, chain.points, obstacle) }
  }

  spec before = sources
  overlap = overlap_with(strip, marks, index, sources)
  margin = strip.start(index) - 1
  seam = minimum_cut(overlap) catch blocked {
    obstacle = Obstacle { index, at: Point { x: margin + blocked.at.x, y: blocked.at.y } }
    proof blocked_cut_blocks_strip(strip, marks, overlap, blocked.at, obstacle)
    proof no_map_is_allowed(strip, marks, obstacle)
    fail obstacle
  }

  paint(edit sources, seam, margin, strip.end(index), u16(index))
  old_seam = old_search.downward_seam(overlap)
  spec stage = Stage { before, overlap, old_seam, new_seam: seam, after: sources }
  (compare(overlap, old_seam, seam), proof_only(stage))
}

// Scores the picture at `index` against the mosaic so far, in the columns that both cover.
fn overlap_with(strip: Strip, marks: Grid<Bool>, index: Int, sources: Sources) -> Overlap {
  require 1 <= index < strip.pictures.size
  require marks.width == strip.width, marks.height == strip.height
  require sources.width == strip.width, sources.height == strip.height
  claim result.width == strip.end(index - 1) - strip.start(index) + 2
  claim result.height == strip.height
  claim every y in 0..result.height {
    every x in 0..result.width {
      result.at(x, y).is_marked == marks.at(strip.start(index) - 1 + x, y)
    }
  }

  claim is_scored(strip, marks, index, sources, result)

  start = strip.start(index)
  width = strip.end(index - 1) - start
  old_search.score(
    Grid.filled_by(width, strip.height, (x, y) => {
      strip.pixel(sources.at(start + x, y), start + x, y).brightness()
    }),
    Grid.filled_by(width, strip.height, (x, y) => strip.pixel(index, start + x, y).brightness()),
    Grid.filled_by(width + 2, strip.height, (x, y) => marks.at(start - 1 + x, y)),
  )
}

// Gives `source` all that's on the right of a seam, which begins at column `margin`, up to `end`.
fn paint(edit sources: Sources, seam: Seam, margin: Int, end: Int, source: u16) {
  require 0 <= margin <= end <= sources.width, seam.height == sources.height
  claim sources.width == old sources.width and sources.height == old sources.height
  claim every y in 0..sources.height {
    every x in 0..sources.width {
      sources.at(x, y)
        == if x < end and is_right_of(seam, x - margin, y) {
          source
        } else {
          (old sources).at(x, y)
        }
    }
  }

  for y in 0..sources.height {
    for x in margin..end {
      invariant every row in 0..sources.height {
        every column in 0..sources.width {
          is_painted = column < end
            and (row < y or (row == y and column < x))
            and is_right_of(seam, column - margin, row)
          sources.at(column, row) == if is_painted { source } else { (old sources).at(column, row) }
        }
      }

      if is_right_of(seam, x - margin, y) { sources.set(x, y, source) }
    }
  }
}

// The column may be beyond either margin.
pub fn is_right_of(seam: Seam, x: Int, y: Int) -> Bool {
  x >= seam.width or (x >= 0 and seam.at(x, y) == :right)
}

pub fn compare(overlap: Overlap, old_seam: Seam, new_seam: Seam) -> Join {
  Join {
    old_cost: cost(overlap, old_seam),
    is_old_legal: is_legal(overlap, old_seam),
    new_cost: cost(overlap, new_seam),
  }
}
