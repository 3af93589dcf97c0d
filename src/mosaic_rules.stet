// The terms in which `join_strip` claims the rules of NOTES.md, and some facts about them.
part of mosaic

// Whether a pixel of the mosaic is just what the map's picture shows at that place on the wall.
pub spec fn is_copied(strip: Strip, mosaic: Mosaic, x: Int, y: Int) -> Bool {
  index = mosaic.sources.at(x, y)
  source = strip.pictures.get(index) else return false
  (column, row) = (strip.left + x - source.x, strip.top + y - source.y)
  0 <= column < source.picture.pixels.width
    and 0 <= row < source.picture.pixels.height
    and mosaic.picture.pixels.at(x, y) == source.picture.pixels.at(column, row)
}

// Whether marked pixels that touch have the same source, in the columns before `end`.
pub spec fn keeps_features_whole(marks: Grid<Bool>, sources: Sources, end: Int) -> Bool {
  every y in 0..marks.height {
    every x in 0..end {
      every other_y in 0..marks.height {
        every other_x in 0..end {
          if touch(x, y, other_x, other_y) and marks.at(x, y) and marks.at(other_x, other_y) {
            sources.at(x, y) == sources.at(other_x, other_y)
          }
        }
      }
    }
  }
}

// Whether a picture reaches a column of the mosaic. Every picture has all of its rows.
pub spec fn covers(strip: Strip, index: Int, x: Int) -> Bool {
  source = strip.pictures.get(index) else return false
  0 <= strip.left + x - source.x < source.picture.pixels.width
}

// Whether a chain of marked pixels starts to the left of the picture that's being joined on, and
// ends at the obstacle's pixel, to the right of the picture before.
pub spec fn blocks(strip: Strip, marks: Grid<Bool>, points: [Point], obstacle: Obstacle) -> Bool {
  1 <= obstacle.index < strip.pictures.size
    and points.size > 0
    and points[points.size - 1] == obstacle.at
    and is_unbroken(points)
    and every point in points { marks.has(point.x, point.y) and marks.at(point.x, point.y) }
    and points[0].x < strip.start(obstacle.index)
    and obstacle.at.x >= strip.end(obstacle.index - 1)
}

// Whether a map takes each pixel from a picture that has it, and keeps the features whole.
pub spec fn is_allowed(strip: Strip, marks: Grid<Bool>, sources: Sources) -> Bool {
  marks.width == strip.width
    and marks.height == strip.height
    and sources.width == strip.width
    and sources.height == strip.height
    and every y in 0..strip.height {
      every x in 0..strip.width { covers(strip, sources.at(x, y), x) }
    }
    and keeps_features_whole(marks, sources, strip.width)
}

// What a picture shows at a place in the mosaic, if it reaches there.
pub spec fn shown(strip: Strip, index: Int, x: Int, y: Int) -> Pixel? {
  source = try strip.pictures.get(index)
  (column, row) = (strip.left + x - source.x, strip.top + y - source.y)
  pixels = source.picture.pixels
  if 0 <= column < pixels.width and 0 <= row < pixels.height {
    pixels.at(column, row)
  } else {
    none
  }
}

// Whether an overlap has the marks of its columns and no pins, and scores the picture at `index`
// against the mosaic that `before` is the map of. A margin has the score of the column beside it.
pub spec fn is_scored(
  strip: Strip,
  marks: Grid<Bool>,
  index: Int,
  before: Sources,
  overlap: Overlap,
) -> Bool {
  if not 1 <= index < strip.pictures.size { return false }
  (start, end) = (strip.start(index), strip.end(index - 1))
  marks.width == strip.width
    and marks.height == strip.height
    and before.width == strip.width
    and before.height == strip.height
    and overlap.width == end - start + 2
    and overlap.height == strip.height
    and every y in 0..overlap.height {
      every x in 0..overlap.width {
        column = (start - 1 + x).clamp(start, end - 1)
        overlap.at(x, y).is_marked == marks.at(start - 1 + x, y)
          and overlap.at(x, y).pin is none
          and shown(strip, before.at(column, y), column, y) is some(left)
          and shown(strip, index, column, y) is some(right)
          and overlap.at(x, y).score == (Int(left.brightness()) - right.brightness()).abs()
      }
    }
}

// Whether the picture at `index` has just the pixels on the right of a stage's new seam, as far as
// it reaches, and the others are as they were.
pub spec fn is_on_map(strip: Strip, index: Int, stage: Stage) -> Bool {
  if not 1 <= index < strip.pictures.size { return false }
  (start, end) = (strip.start(index), strip.end(index - 1))
  stage.before.width == strip.width
    and stage.before.height == strip.height
    and stage.after.width == strip.width
    and stage.after.height == strip.height
    and stage.new_seam.width == end - start + 2
    and stage.new_seam.height == strip.height
    and every y in 0..strip.height {
      every x in 0..strip.width {
        is_taken = start <= x < strip.end(index)
          and (x >= end or stage.new_seam.at(x - start + 1, y) == :right)
        stage.before.at(x, y) < index
          and stage.after.at(x, y) == if is_taken { index } else { stage.before.at(x, y) }
      }
    }
}

// Whether a join gives its two seams' true costs, and no legal seam is cheaper than the new one.
pub spec fn is_reported(stage: Stage, done: Join) -> Bool {
  done.old_cost == exact_cost(stage.overlap, stage.old_seam)
    and done.is_old_legal == legal(stage.overlap, stage.old_seam)
    and done.new_cost == exact_cost(stage.overlap, stage.new_seam)
    and legal(stage.overlap, stage.new_seam)
    and every seam: Seam {
      if legal(stage.overlap, seam) { done.new_cost <= exact_cost(stage.overlap, seam) }
    }
}

// Whether a stage and its reported costs are right for adding the picture at `index`.
pub spec fn is_join(strip: Strip, marks: Grid<Bool>, index: Int, stage: Stage, done: Join) -> Bool {
  is_scored(strip, marks, index, stage.before, stage.overlap)
    and is_on_map(strip, index, stage)
    and is_reported(stage, done)
}

// Whether each stage starts from the map that the one before left, and the last leaves `sources`.
pub spec fn leads_to(stages: [Stage], sources: Sources) -> Bool {
  every i in 0..stages.size {
    identical(stages[i].after, if i + 1 < stages.size { stages[i + 1].before } else { sources })
  }
}

// Whether a map names only pictures before the one at `index`.
spec fn has_only_earlier(sources: Sources, index: Int) -> Bool {
  every y in 0..sources.height {
    every x in 0..sources.width { sources.at(x, y) < index }
  }
}

// The code and the terms above both use `start` and `end`, so this ties them to the pictures.
pub proof fn start_and_end_are_exact(strip: Strip, index: Int, x: Int) {
  require 0 <= index < strip.pictures.size
  claim covers(strip, index, x) == (strip.start(index) <= x < strip.end(index))
}

// All of a feature has one source, however far it winds.
pub proof fn a_feature_has_one_source(marks: Grid<Bool>, sources: Sources, chain: [Point]) {
  require sources.width == marks.width, sources.height == marks.height
  require keeps_features_whole(marks, sources, marks.width)
  require every point in chain { marks.has(point.x, point.y) and marks.at(point.x, point.y) }
  require every i in 1..chain.size {
    touch(chain[i - 1].x, chain[i - 1].y, chain[i].x, chain[i].y)
  }

  claim every point in chain {
    sources.at(point.x, point.y) == sources.at(chain[0].x, chain[0].y)
  }
}

// No picture holds all of the feature that an obstacle names.
pub proof fn no_picture_holds(
  strip: Strip,
  marks: Grid<Bool>,
  points: [Point],
  obstacle: Obstacle,
  index: Int,
) {
  require blocks(strip, marks, points, obstacle)
  claim not (covers(strip, index, points[0].x) and covers(strip, index, obstacle.at.x))

  // The earlier pictures stop short of its end.
  if 0 <= index < obstacle.index { pictures_advance(strip, index, obstacle.index - 1) }

  // The others begin after its start.
  if obstacle.index <= index < strip.pictures.size {
    pictures_advance(strip, obstacle.index, index)
  }
}
