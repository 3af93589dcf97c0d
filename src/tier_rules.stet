// The terms in which a wall's `assemble` claims the rules of NOTES.md.
part of tiers

// All that's claimed of a wall's mosaic, however many tiers it has.
pub spec fn follows_the_rules(wall: Wall, marks: Grid<Bool>, joined: Joined) -> Bool {
  joined.picture.format == wall.format
    and is_copied(wall, joined.picture.pixels, joined.sources)
    and keeps_features_whole(marks, joined.sources, wall.width)
    and are_no_worse(joined.tier_joins)
    and every joins in joined.picture_joins { are_no_worse(joins) }
    and is_accounted_for(wall, marks, joined)
    and are_old_seams(joined.stages)
    and every work in joined.strips { are_old_seams(work.stages) }
}

// What a picture shows at a place in the mosaic, if it reaches there.
pub spec fn shown(wall: Wall, source: Int, x: Int, y: Int) -> Pixel? {
  index = try wall.tier_of_picture.get(source)
  tier = wall.tiers[index]
  placed = tier.strip.pictures[source - tier.first]
  (column, row) = (wall.left + x - placed.x, wall.top + y - placed.y)
  pixels = placed.picture.pixels
  if 0 <= column < pixels.width and 0 <= row < pixels.height {
    pixels.at(column, row)
  } else {
    none
  }
}

// Whether a place in the mosaic is within a picture's columns and its tier's rows.
pub spec fn covers(wall: Wall, source: Int, x: Int, y: Int) -> Bool {
  index = wall.tier_of_picture.get(source) else return false
  tier = wall.tiers[index]
  placed = tier.strip.pictures[source - tier.first]
  placed.x <= wall.left + x < placed.right()
    and tier.strip.top <= wall.top + y < tier.strip.bottom()
}

// Whether each pixel of the mosaic is just what the map's picture shows at that place on the wall.
pub spec fn is_copied(wall: Wall, pixels: Grid<Pixel>, sources: Sources) -> Bool {
  pixels.width == wall.width
    and pixels.height == wall.height
    and sources.width == wall.width
    and sources.height == wall.height
    and every y in 0..wall.height {
      every x in 0..wall.width {
        covers(wall, sources.at(x, y), x, y)
          and shown(wall, sources.at(x, y), x, y) == pixels.at(x, y)
      }
    }
}

// Whether a picture covers all of the feature at a point.
pub spec fn picture_holds(wall: Wall, marks: Grid<Bool>, source: Int, point: Point) -> Bool {
  every other: Point {
    if is_linked(marks, point, other) { covers(wall, source, other.x, other.y) }
  }
}

// Whether a point is in a feature that one of a tier's pictures holds.
pub spec fn is_held(wall: Wall, marks: Grid<Bool>, tier: Int, point: Point) -> Bool {
  opaque

  is_marked(marks, point) and any source, own_tier in wall.tier_of_picture {
    own_tier == tier and picture_holds(wall, marks, source, point)
  }
}

// Whether a point is in a feature that no picture holds.
pub spec fn is_unheld(wall: Wall, marks: Grid<Bool>, point: Point) -> Bool {
  is_marked(marks, point)
    and every source in 0..wall.picture_count() { not picture_holds(wall, marks, source, point) }
}

// Whether a point is in a feature that's held in the first `count` tiers.
pub spec fn is_held_above(wall: Wall, marks: Grid<Bool>, count: Int, point: Point) -> Bool {
  any tier in 0..count { is_held(wall, marks, tier, point) }
}

// Whether a strip's marks are just the features that its tier holds.
pub spec fn is_held_marks(wall: Wall, marks: Grid<Bool>, tier: Int, held: Grid<Bool>) -> Bool {
  0 <= tier < wall.tiers.size
    and held.width == wall.tiers[tier].strip.width
    and held.height == wall.tiers[tier].strip.height
    and every y in 0..held.height {
      every x in 0..held.width {
        held.at(x, y) == is_held(wall, marks, tier, Point {
          x: x - wall.dropped(tier),
          y: wall.start(tier) + y,
        })
      }
    }
}

// Whether a layer is a strip's map, cut down to the mosaic's columns and counted across the wall.
pub spec fn is_cropped(wall: Wall, tier: Int, whole: Sources, layer: Sources) -> Bool {
  0 <= tier < wall.tiers.size
    and whole.width == wall.tiers[tier].strip.width
    and whole.height == wall.tiers[tier].strip.height
    and layer.width == wall.width
    and layer.height == whole.height
    and every y in 0..layer.height {
      every x in 0..layer.width {
        layer.at(x, y) == wall.tiers[tier].first + whole.at(wall.dropped(tier) + x, y)
      }
    }
}

// Whether a tier's pictures were joined as a strip, round just the features that it holds, and its
// joins' costs are the true ones.
pub spec fn is_strip_work(
  wall: Wall,
  marks: Grid<Bool>,
  tier: Int,
  work: StripWork,
  joins: [Join],
) -> Bool {
  opaque

  is_held_marks(wall, marks, tier, work.held)
    and is_cropped(wall, tier, work.sources, work.layer)
    and joins.size == wall.tiers[tier].strip.pictures.size - 1
    and work.stages.size == joins.size
    and leads_to(work.stages, work.sources)
    and every i, stage in work.stages {
      is_join(wall.tiers[tier].strip, work.held, i + 1, stage, joins[i])
    }
}

// Whether a cell is marked just if either side holds the feature at a point, and is pinned just if
// only one does, to that side.
pub spec fn protects(wall: Wall, marks: Grid<Bool>, tier: Int, point: Point, cell: Cell) -> Bool {
  (is_above, is_below) =
    (is_held_above(wall, marks, tier, point), is_held(wall, marks, tier, point))
  cell.is_marked == (is_above or is_below)
    and (cell.pin == :left) == (is_above and not is_below)
    and (cell.pin == :right) == (is_below and not is_above)
}

// Whether that's so of every cell in a turned overlap.
pub spec fn is_protected(wall: Wall, marks: Grid<Bool>, tier: Int, overlap: Overlap) -> Bool {
  1 <= tier < wall.tiers.size
    and overlap.width == wall.end(tier - 1) - wall.start(tier) + 2
    and overlap.height == wall.width
    and every x in 0..overlap.height {
      every row in 0..overlap.width {
        protects(wall, marks, tier, Point { x, y: wall.start(tier) - 1 + row }, overlap.at(row, x))
      }
    }
}

// Whether a turned overlap scores a tier's layer against the mosaic that `before` is the map of. A
// margin has the score of the row beside it.
pub spec fn is_scored(
  wall: Wall,
  tier: Int,
  before: Sources,
  layer: Sources,
  overlap: Overlap,
) -> Bool {
  if not 1 <= tier < wall.tiers.size { return false }
  (start, end) = (wall.start(tier), wall.end(tier - 1))
  overlap.width == end - start + 2
    and overlap.height == wall.width
    and before.width == wall.width
    and before.height == wall.height
    and layer.width == wall.width
    and layer.height == wall.end(tier) - start
    and every x in 0..overlap.height {
      every row in 0..overlap.width {
        y = (start - 1 + row).clamp(start, end - 1)
        shown(wall, before.at(x, y), x, y) is some(above)
          and shown(wall, layer.at(x, y - start), x, y) is some(below)
          and overlap.at(row, x).score == (Int(above.brightness()) - below.brightness()).abs()
      }
    }
}

// Whether a map has a layer's pixels below a turned seam, and is otherwise as it was.
pub spec fn is_painted(
  before: Sources,
  seam: Seam,
  start: Int,
  layer: Sources,
  after: Sources,
) -> Bool {
  after.width == before.width
    and after.height == before.height
    and layer.width == before.width
    and seam.height == before.width
    and 0 <= start
    and every y in 0..after.height {
      every x in 0..after.width {
        row = y - start
        is_taken =
          0 <= row < layer.height and (row + 1 >= seam.width or seam.at(row + 1, x) == :right)
        after.at(x, y) == if is_taken { layer.at(x, row) } else { before.at(x, y) }
      }
    }
}

// Whether a stage and its reported costs are right for adding a tier.
pub spec fn is_tier_join(
  wall: Wall,
  marks: Grid<Bool>,
  tier: Int,
  layer: Sources,
  stage: Stage,
  done: Join,
) -> Bool {
  opaque

  is_protected(wall, marks, tier, stage.overlap)
    and is_scored(wall, tier, stage.before, layer, stage.overlap)
    and is_painted(stage.before, stage.new_seam, wall.start(tier), layer, stage.after)
    and is_reported(stage, done)
}

// Whether a map has the first tier's layer in that tier's rows.
pub spec fn starts_with(wall: Wall, layer: Sources, sources: Sources) -> Bool {
  sources.width == wall.width
    and sources.height == wall.height
    and layer.width == wall.width
    and layer.height == wall.end(0)
    and every y in 0..layer.height {
      every x in 0..layer.width { sources.at(x, y) == layer.at(x, y) }
    }
}

// Whether the joins that are reported are the ones that made the map, with their true costs.
pub spec fn is_accounted_for(wall: Wall, marks: Grid<Bool>, joined: Joined) -> Bool {
  (strips, stages) = (joined.strips, joined.stages)
  joined.picture_joins.size == wall.tiers.size
    and strips.size == wall.tiers.size
    and every tier, work in strips {
      is_strip_work(wall, marks, tier, work, joined.picture_joins[tier])
    }
    and joined.tier_joins.size == wall.tiers.size - 1
    and stages.size == joined.tier_joins.size
    and every i, stage in stages {
      is_tier_join(wall, marks, i + 1, strips[i + 1].layer, stage, joined.tier_joins[i])
    }
    and starts_with(
      wall,
      strips[0].layer,
      if stages.size > 0 { stages[0].before } else { joined.sources },
    )
    and leads_to(stages, joined.sources)
}

// Whether each stage's old seam is the one that the old module returned.
pub spec fn are_old_seams(stages: [Stage]) -> Bool {
  every stage in stages { old_search.is_old_seam(stage.overlap, stage.old_seam) }
}

// Whether no new seam costs more than a legal old one.
pub spec fn are_no_worse(joins: [Join]) -> Bool {
  every done in joins {
    if done.is_old_legal { done.new_cost <= done.old_cost }
  }
}
