// Joins a strip's pictures from left to right, each to the mosaic so far.
part proofs/mosaic

import ./cut { is_linked_left, leads_from_left, minimum_cut }
import ./grid { Chain, Grid, Point, is_unbroken, touch }
import ./old_search
import ./overlap { Overlap, Seam, cost, exact_cost, is_legal, legal }
import ./picture { Picture, Pixel }
import ./strip { Strip }

// The index of the picture that each pixel comes from.
pub type Sources = Grid<u16>

pub data Join { old_cost: Int, is_old_legal: Bool, new_cost: Int }

// What went into a join, which only proofs keep. A later join may paint over part of its seam.
pub spec data Stage {
  before: Sources,
  overlap: Overlap,
  old_seam: Seam,
  new_seam: Seam,
  after: Sources,
}

pub data Mosaic {
  picture: Picture,
  sources: Sources,
  joins: List<Join>,
  stages: ProofOnly<List<Stage>> = proof_only([]),
}

// No picture holds all of the feature at this pixel, so the one at `index` can't be joined on.
pub data Refusal { index: Int, at: Point }

// Whether a pixel of the mosaic is just what the map's picture shows at that place on the wall.
pub spec fn is_copied(strip: Strip, mosaic: Mosaic, x: Int, y: Int) -> Bool {
  index = mosaic.sources.at(x, y)
  source = strip.pictures.get(index) else return false
  (column, row) = (strip.left + x - source.x, strip.top + y - source.y)
  0 <= column < source.picture.pixels.width
    and 0 <= row < source.picture.pixels.height
    and mosaic.picture.pixels.at(x, y) == source.picture.pixels.at(column, row)
}

// Whether marked pixels that touch have the same source, in the columns before `end`.
pub spec fn keeps_features_whole(marks: Grid<Bool>, sources: Sources, end: Int) -> Bool {
  every y in 0..marks.height {
    every x in 0..end {
      every other_y in 0..marks.height {
        every other_x in 0..end {
          if touch(x, y, other_x, other_y) and marks.at(x, y) and marks.at(other_x, other_y) {
            sources.at(x, y) == sources.at(other_x, other_y)
          }
        }
      }
    }
  }
}

// Whether a picture reaches a column of the mosaic. Every picture has all of its rows.
pub spec fn covers(strip: Strip, index: Int, x: Int) -> Bool {
  source = strip.pictures.get(index) else return false
  0 <= strip.left + x - source.x < source.picture.pixels.width
}

// Whether a chain of marked pixels starts to the left of the picture that's being joined on, and
// ends at the refusal's pixel, to the right of the picture before.
pub spec fn blocks(strip: Strip, marks: Grid<Bool>, points: [Point], refusal: Refusal) -> Bool {
  1 <= refusal.index < strip.pictures.size
    and points.size > 0
    and points[points.size - 1] == refusal.at
    and is_unbroken(points)
    and every point in points { marks.has(point.x, point.y) and marks.at(point.x, point.y) }
    and points[0].x < strip.start(refusal.index)
    and refusal.at.x >= strip.end(refusal.index - 1)
}

// Whether a map takes each pixel from a picture that has it, and keeps the features whole.
pub spec fn is_allowed(strip: Strip, marks: Grid<Bool>, sources: Sources) -> Bool {
  marks.width == strip.width
    and marks.height == strip.height
    and sources.width == strip.width
    and sources.height == strip.height
    and every y in 0..strip.height {
      every x in 0..strip.width { covers(strip, sources.at(x, y), x) }
    }
    and keeps_features_whole(marks, sources, strip.width)
}

// What a picture shows at a place in the mosaic, if it reaches there.
pub spec fn shown(strip: Strip, index: Int, x: Int, y: Int) -> Pixel? {
  source = try strip.pictures.get(index)
  (column, row) = (strip.left + x - source.x, strip.top + y - source.y)
  pixels = source.picture.pixels
  if 0 <= column < pixels.width and 0 <= row < pixels.height {
    pixels.at(column, row)
  } else {
    none
  }
}

// Whether an overlap has the marks of its columns, and scores the picture at `index` against the
// mosaic that `before` is the map of. A margin has the score of the column beside it.
pub spec fn is_scored(
  strip: Strip,
  marks: Grid<Bool>,
  index: Int,
  before: Sources,
  overlap: Overlap,
) -> Bool {
  if not 1 <= index < strip.pictures.size { return false }
  (start, end) = (strip.start(index), strip.end(index - 1))
  marks.width == strip.width
    and marks.height == strip.height
    and before.width == strip.width
    and before.height == strip.height
    and overlap.width == end - start + 2
    and overlap.height == strip.height
    and every y in 0..overlap.height {
      every x in 0..overlap.width {
        column = (start - 1 + x).clamp(start, end - 1)
        overlap.at(x, y).is_marked == marks.at(start - 1 + x, y)
          and shown(strip, before.at(column, y), column, y) is some(left)
          and shown(strip, index, column, y) is some(right)
          and overlap.at(x, y).score == (Int(left.brightness()) - right.brightness()).abs()
      }
    }
}

// Whether the picture at `index` has just the pixels on the right of a stage's new seam, as far as
// it reaches, and the others are as they were.
pub spec fn is_on_map(strip: Strip, index: Int, stage: Stage) -> Bool {
  if not 1 <= index < strip.pictures.size { return false }
  (start, end) = (strip.start(index), strip.end(index - 1))
  stage.before.width == strip.width
    and stage.before.height == strip.height
    and stage.after.width == strip.width
    and stage.after.height == strip.height
    and stage.new_seam.width == end - start + 2
    and stage.new_seam.height == strip.height
    and every y in 0..strip.height {
      every x in 0..strip.width {
        is_taken = start <= x < strip.end(index)
          and (x >= end or stage.new_seam.at(x - start + 1, y) == :right)
        stage.before.at(x, y) < index
          and stage.after.at(x, y) == if is_taken { index } else { stage.before.at(x, y) }
      }
    }
}

// Whether a join gives its two seams' true costs, and no legal seam is cheaper than the new one.
pub spec fn is_reported(stage: Stage, done: Join) -> Bool {
  done.old_cost == exact_cost(stage.overlap, stage.old_seam)
    and done.is_old_legal == legal(stage.overlap, stage.old_seam)
    and done.new_cost == exact_cost(stage.overlap, stage.new_seam)
    and legal(stage.overlap, stage.new_seam)
    and every seam: Seam {
      if legal(stage.overlap, seam) { done.new_cost <= exact_cost(stage.overlap, seam) }
    }
}

// Whether a stage and its reported costs are right for adding the picture at `index`.
pub spec fn is_join(strip: Strip, marks: Grid<Bool>, index: Int, stage: Stage, done: Join) -> Bool {
  is_scored(strip, marks, index, stage.before, stage.overlap)
    and is_on_map(strip, index, stage)
    and is_reported(stage, done)
}

// Whether each stage starts from the map that the one before left, and the last leaves `sources`.
pub spec fn leads_to(stages: [Stage], sources: Sources) -> Bool {
  every i in 0..stages.size {
    identical(stages[i].after, if i + 1 < stages.size { stages[i + 1].before } else { sources })
  }
}

// Whether a map names only pictures before the one at `index`.
spec fn has_only_earlier(sources: Sources, index: Int) -> Bool {
  every y in 0..sources.height {
    every x in 0..sources.width { sources.at(x, y) < index }
  }
}

// `marks` is true at each pixel of the mosaic that's part of a protected feature.
pub fn assemble(strip: Strip, marks: Grid<Bool>) -> Mosaic {
  require marks.width == strip.width, marks.height == strip.height
  claim if succeeds {
    result.picture.pixels.width == strip.width and result.picture.pixels.height == strip.height
  }

  claim if succeeds {
    result.sources.width == strip.width and result.sources.height == strip.height
  }

  claim if succeeds {
    strip.pictures.all(placed => placed.picture.format == result.picture.format)
  }

  claim if succeeds {
    every y in 0..strip.height {
      every x in 0..strip.width { is_copied(strip, result, x, y) }
    }
  }

  claim if succeeds { keeps_features_whole(marks, result.sources, strip.width) }

  // A strip is refused just when no map at all could keep its features whole.
  claim if succeeds { is_allowed(strip, marks, result.sources) }
  claim if fails {
    every sources: Sources { not is_allowed(strip, marks, sources) }
  }

  // The refusal's pixel is part of a feature that runs out of both sides of that join's overlap.
  claim if fails refusal {
    any chain: Chain { blocks(strip, marks, chain.points, refusal) }
  }

  claim if succeeds { result.joins.size == strip.pictures.size - 1 }
  claim if succeeds {
    every done in result.joins {
      if done.is_old_legal { done.new_cost <= done.old_cost }
    }
  }

  // Those costs are the true ones, of the seam on the map and of the old module's.
  claim if succeeds {
    result.stages.size == result.joins.size and leads_to(result.stages, result.sources)
  }

  claim if succeeds {
    every i, stage in result.stages { is_join(strip, marks, i + 1, stage, result.joins[i]) }
  }

  claim if succeeds {
    every stage in result.stages { old_search.is_old_seam(stage.overlap, stage.old_seam) }
  }

  var sources = Grid.filled_by(strip.width, strip.height, (_, _) => u16(0))
  var joins = List<Join>()
  var stages: ProofOnly<List<Stage>> = proof_only([])
  for index in 1..strip.pictures.size {
    // Features are whole as far as the pictures so far reach.
    invariant keeps_features_whole(marks, sources, strip.end(index - 1))
    invariant has_only_earlier(sources, index)
    invariant joins.size == index - 1 and stages.size == joins.size and leads_to(stages, sources)
    invariant every i, stage in stages { is_join(strip, marks, i + 1, stage, joins[i]) }
    invariant every stage in stages { old_search.is_old_seam(stage.overlap, stage.old_seam) }

    (done, stage) = join(strip, marks, index, edit sources)
    joins.push(done)
    stages = proof_only(stages + [stage])
  }

  pixels = Grid.filled_by(strip.width, strip.height, (x, y) => strip.pixel(sources.at(x, y), x, y))
  Mosaic { picture: Picture { format: strip.format, pixels }, sources, joins, stages }
}

// Adds the picture at `index` to a mosaic of those before it.
fn join(
  strip: Strip,
  marks: Grid<Bool>,
  index: Int,
  edit sources: Sources,
) -> (Join, ProofOnly<Stage>) {
  require 1 <= index < strip.pictures.size
  require marks.width == strip.width, marks.height == strip.height
  require sources.width == strip.width, sources.height == strip.height
  proved require keeps_features_whole(marks, sources, strip.end(index - 1))
  proved require has_only_earlier(sources, index)
  claim sources.width == strip.width and sources.height == strip.height
  claim if succeeds { keeps_features_whole(marks, sources, strip.end(index)) }
  claim if succeeds and result.0.is_old_legal { result.0.new_cost <= result.0.old_cost }
  claim if succeeds { has_only_earlier(sources, index + 1) }
  claim if succeeds {
    identical(result.1.before, old sources) and identical(result.1.after, sources)
  }

  claim if succeeds { is_join(strip, marks, index, result.1, result.0) }
  claim if succeeds { old_search.is_old_seam(result.1.overlap, result.1.old_seam) }
  claim if fails {
    every other: Sources { not is_allowed(strip, marks, other) }
  }

  claim if fails refusal {
    any chain: Chain { blocks(strip, marks, chain.points, refusal) }
  }

  spec before = sources
  overlap = overlap_with(strip, marks, index, sources)
  margin = strip.start(index) - 1
  seam = minimum_cut(overlap) catch blocked {
    refusal = Refusal { index, at: Point { x: margin + blocked.at.x, y: blocked.at.y } }
    proof blocked_cut_blocks_strip(strip, marks, overlap, blocked.at, refusal)
    proof no_map_is_allowed(strip, marks, refusal)
    fail refusal
  }

  paint(edit sources, seam, margin, strip.end(index), u16(index))
  old_seam = old_search.downward_seam(overlap)
  spec stage = Stage { before, overlap, old_seam, new_seam: seam, after: sources }
  (compare(overlap, old_seam, seam), proof_only(stage))
}

// Scores the picture at `index` against the mosaic so far, in the columns that both cover.
fn overlap_with(strip: Strip, marks: Grid<Bool>, index: Int, sources: Sources) -> Overlap {
  require 1 <= index < strip.pictures.size
  require marks.width == strip.width, marks.height == strip.height
  require sources.width == strip.width, sources.height == strip.height
  claim result.width == strip.end(index - 1) - strip.start(index) + 2
  claim result.height == strip.height
  claim every y in 0..result.height {
    every x in 0..result.width {
      result.at(x, y).is_marked == marks.at(strip.start(index) - 1 + x, y)
    }
  }

  claim is_scored(strip, marks, index, sources, result)

  start = strip.start(index)
  width = strip.end(index - 1) - start
  old_search.score(
    Grid.filled_by(width, strip.height, (x, y) => {
      strip.pixel(sources.at(start + x, y), start + x, y).brightness()
    }),
    Grid.filled_by(width, strip.height, (x, y) => strip.pixel(index, start + x, y).brightness()),
    Grid.filled_by(width + 2, strip.height, (x, y) => marks.at(start - 1 + x, y)),
  )
}

// Gives `source` all that's on the right of a seam, which begins at column `margin`, up to `end`.
fn paint(edit sources: Sources, seam: Seam, margin: Int, end: Int, source: u16) {
  require 0 <= margin <= end <= sources.width, seam.height == sources.height
  claim sources.width == old sources.width and sources.height == old sources.height
  claim every y in 0..sources.height {
    every x in 0..sources.width {
      sources.at(x, y)
        == if x < end and is_right_of(seam, x - margin, y) {
          source
        } else {
          (old sources).at(x, y)
        }
    }
  }

  for y in 0..sources.height {
    for x in margin..end {
      invariant every row in 0..sources.height {
        every column in 0..sources.width {
          is_painted = column < end
            and (row < y or (row == y and column < x))
            and is_right_of(seam, column - margin, row)
          sources.at(column, row) == if is_painted { source } else { (old sources).at(column, row) }
        }
      }

      if is_right_of(seam, x - margin, y) { sources.set(x, y, source) }
    }
  }
}

// The column may be beyond either margin.
fn is_right_of(seam: Seam, x: Int, y: Int) -> Bool {
  x >= seam.width or (x >= 0 and seam.at(x, y) == :right)
}

fn compare(overlap: Overlap, old_seam: Seam, new_seam: Seam) -> Join {
  Join {
    old_cost: cost(overlap, old_seam),
    is_old_legal: is_legal(overlap, old_seam),
    new_cost: cost(overlap, new_seam),
  }
}

// All of a feature has one source, however far it winds.
pub proof fn a_feature_has_one_source(marks: Grid<Bool>, sources: Sources, chain: [Point]) {
  require sources.width == marks.width, sources.height == marks.height
  require keeps_features_whole(marks, sources, marks.width)
  require every point in chain { marks.has(point.x, point.y) and marks.at(point.x, point.y) }
  require every i in 1..chain.size {
    touch(chain[i - 1].x, chain[i - 1].y, chain[i].x, chain[i].y)
  }

  claim every point in chain {
    sources.at(point.x, point.y) == sources.at(chain[0].x, chain[0].y)
  }
}

// No picture holds all of the feature that a refusal names. The earlier ones stop short of its end,
// and the others begin after its start.
pub proof fn no_picture_holds(
  strip: Strip,
  marks: Grid<Bool>,
  points: [Point],
  refusal: Refusal,
  index: Int,
) {
  require blocks(strip, marks, points, refusal)
  claim not (covers(strip, index, points[0].x) and covers(strip, index, refusal.at.x))

  if 0 <= index < refusal.index { pictures_advance(strip, index, refusal.index - 1) }
  if refusal.index <= index < strip.pictures.size { pictures_advance(strip, refusal.index, index) }
}
