// Why each join of tiers leaves whole the features that are held so far.
part of tiers

// A map's value at a place in the mosaic, if the map begins at row `top`.
spec fn source_at(sources: Sources, top: Int, point: Point) -> Int {
  row = point.y - top
  if 0 <= point.x < sources.width and 0 <= row < sources.height {
    sources.at(point.x, row)
  } else {
    -1
  }
}

// Whether a map takes a tier's rows from its own pictures, and keeps whole the features it holds.
spec fn is_layer(wall: Wall, marks: Grid<Bool>, tier: Int, layer: Sources) -> Bool {
  0 <= tier < wall.tiers.size
    and layer.width == wall.width
    and layer.height == wall.end(tier) - wall.start(tier)
    and every row in 0..layer.height {
      every x in 0..layer.width {
        covers(wall, layer.at(x, row), x, wall.start(tier) + row)
          and wall.tier_of_picture[layer.at(x, row)] == tier
      }
    }
    and every one: Point {
      every other: Point {
        if is_held(wall, marks, tier, one)
            and touch(one.x, one.y, other.x, other.y)
            and is_marked(marks, other) {
          source_at(layer, wall.start(tier), one) == source_at(layer, wall.start(tier), other)
        }
      }
    }
}

// Whether a map takes the rows of the first `count` tiers from their pictures.
spec fn is_drawn_from(wall: Wall, count: Int, sources: Sources) -> Bool {
  1 <= count <= wall.tiers.size
    and sources.width == wall.width
    and sources.height == wall.height
    and every y in 0..wall.end(count - 1) {
      every x in 0..wall.width {
        covers(wall, sources.at(x, y), x, y) and wall.tier_of_picture[sources.at(x, y)] < count
      }
    }
}

// Whether a map keeps whole the features that are held in the first `count` tiers.
spec fn keeps_held_whole(wall: Wall, marks: Grid<Bool>, count: Int, sources: Sources) -> Bool {
  every one: Point {
    every other: Point {
      if is_held_above(wall, marks, count, one)
          and touch(one.x, one.y, other.x, other.y)
          and is_marked(marks, other) {
        source_at(sources, 0, one) == source_at(sources, 0, other)
      }
    }
  }
}

// A tier ends no higher than any before it.
proof fn tiers_descend(wall: Wall, earlier: Int, later: Int) {
  require 0 <= earlier <= later < wall.tiers.size
  claim wall.end(earlier) <= wall.end(later)
  decreases later

  if earlier < later { tiers_descend(wall, earlier, later - 1) }
}

proof fn held_is_inside(wall: Wall, marks: Grid<Bool>, tier: Int, point: Point) {
  require is_held(wall, marks, tier, point)
  claim is_marked(marks, point)
    and 0 <= tier < wall.tiers.size
    and wall.start(tier) <= point.y < wall.end(tier)

  links_itself(marks, point)
}

proof fn held_spreads(wall: Wall, marks: Grid<Bool>, tier: Int, one: Point, other: Point) {
  require is_held(wall, marks, tier, one),
    touch(one.x, one.y, other.x, other.y),
    is_marked(marks, other)
  claim is_held(wall, marks, tier, other)

  links_itself(marks, other)
  link_grows(marks, other, other, one)
  prove every far: Point {
    if is_linked(marks, other, far) { is_linked(marks, one, far) }
  } by {
    links_meet(marks, other, one, far)
  }
}

proof fn held_above_spreads(wall: Wall, marks: Grid<Bool>, count: Int, one: Point, other: Point) {
  require is_held_above(wall, marks, count, one), count <= wall.tiers.size
  require touch(one.x, one.y, other.x, other.y), is_marked(marks, other)
  claim is_held_above(wall, marks, count, other)
  claim count >= 1
    and is_marked(marks, one)
    and one.y < wall.end(count - 1)
    and other.y < wall.end(count - 1)

  prove every tier in 0..count {
    if is_held(wall, marks, tier, one) {
      is_held(wall, marks, tier, other)
        and is_marked(marks, one)
        and one.y < wall.end(count - 1)
        and other.y < wall.end(count - 1)
    }
  } by {
    held_spreads(wall, marks, tier, one, other)
    held_is_inside(wall, marks, tier, one)
    held_is_inside(wall, marks, tier, other)
    tiers_descend(wall, tier, count - 1)
  }
}

// Whether a picture covers a feature's furthest pixels.
spec fn fits(wall: Wall, source: Int, feature: Feature) -> Bool {
  covers(wall, source, feature.left.x, feature.top.y)
    and covers(wall, source, feature.right.x, feature.bottom.y)
}

// The same for some picture of a tier, as `holds` tests it.
spec fn spans(wall: Wall, tier: Int, feature: Feature) -> Bool {
  0 <= tier < wall.tiers.size
    and wall.start(tier) <= feature.top.y
    and feature.bottom.y < wall.end(tier)
    and any placed in wall.tiers[tier].strip.pictures {
      placed.x <= wall.left + feature.left.x and wall.left + feature.right.x < placed.right()
    }
}

proof fn extent_decides(
  wall: Wall,
  marks: Grid<Bool>,
  found: Features,
  source: Int,
  point: Point,
  feature: Feature,
) {
  require describes(found, marks), feature_at(found, point) == feature
  claim picture_holds(wall, marks, source, point) == fits(wall, source, feature)

  prove is_extent(found.numbers, number_at(found.numbers, point), feature)
}

proof fn holds_is_exact(wall: Wall, marks: Grid<Bool>, found: Features, tier: Int, point: Point) {
  require describes(found, marks), 0 <= tier < wall.tiers.size
  claim is_held(wall, marks, tier, point)
    == (feature_at(found, point) is some(feature) and spans(wall, tier, feature))

  if feature_at(found, point) is some(feature) {
    prove every source in 0..wall.picture_count() {
      picture_holds(wall, marks, source, point) == fits(wall, source, feature)
    } by {
      extent_decides(wall, marks, found, source, point, feature)
    }

    prove is_extent(found.numbers, number_at(found.numbers, point), feature)
    prove surrounds(feature, point)
    prove every index, placed in wall.tiers[tier].strip.pictures {
      source = wall.tiers[tier].first + index
      wall.tier_of_picture[source] == tier
        and fits(wall, source, feature)
          == (wall.start(tier) <= feature.top.y
            and feature.bottom.y < wall.end(tier)
            and placed.x <= wall.left + feature.left.x
            and wall.left + feature.right.x < placed.right())
    }
  }
}

// Whether testing a feature's furthest pixels tells just which tiers hold it.
spec fn is_exact(wall: Wall, marks: Grid<Bool>, found: Features) -> Bool {
  marks.width == wall.width and marks.height == wall.height and every tier in 0..wall.tiers.size {
    every point: Point {
      is_held(wall, marks, tier, point)
        == (feature_at(found, point) is some(feature) and spans(wall, tier, feature))
    }
  }
}

proof fn found_is_exact(wall: Wall, marks: Grid<Bool>, found: Features) {
  require describes(found, marks), marks.width == wall.width, marks.height == wall.height
  claim is_exact(wall, marks, found)

  prove every tier in 0..wall.tiers.size {
    every point: Point {
      is_held(wall, marks, tier, point)
        == (feature_at(found, point) is some(feature) and spans(wall, tier, feature))
    }
  } by {
    holds_is_exact(wall, marks, found, tier, point)
  }
}

proof fn strip_makes_layer(
  wall: Wall,
  marks: Grid<Bool>,
  tier: Int,
  held: Grid<Bool>,
  whole: Sources,
  layer: Sources,
) {
  require marks.width == wall.width, marks.height == wall.height
  require is_held_marks(wall, marks, tier, held), is_cropped(wall, tier, whole, layer)
  require mosaic.is_allowed(wall.tiers[tier].strip, held, whole)
  claim is_layer(wall, marks, tier, layer)

  (dropped, start) = (wall.dropped(tier), wall.start(tier))
  prove every row in 0..layer.height {
    every x in 0..layer.width {
      covers(wall, layer.at(x, row), x, start + row)
        and wall.tier_of_picture[layer.at(x, row)] == tier
    }
  } by {
    prove mosaic.covers(wall.tiers[tier].strip, whole.at(dropped + x, row), dropped + x)
    prove wall.tier_of_picture[layer.at(x, row)] == tier
  }

  prove every one: Point {
    every other: Point {
      if is_held(wall, marks, tier, one)
          and touch(one.x, one.y, other.x, other.y)
          and is_marked(marks, other) {
        source_at(layer, start, one) == source_at(layer, start, other)
      }
    }
  } by {
    held_spreads(wall, marks, tier, one, other)
    held_is_inside(wall, marks, tier, one)
    held_is_inside(wall, marks, tier, other)
    prove held.at(dropped + one.x, one.y - start) and held.at(dropped + other.x, other.y - start)
    prove whole.at(dropped + one.x, one.y - start) == whole.at(dropped + other.x, other.y - start)
  }
}

proof fn first_layer_is_whole(wall: Wall, marks: Grid<Bool>, layer: Sources, sources: Sources) {
  require marks.width == wall.width, marks.height == wall.height
  require is_layer(wall, marks, 0, layer), starts_with(wall, layer, sources)
  claim is_drawn_from(wall, 1, sources) and keeps_held_whole(wall, marks, 1, sources)

  prove every one: Point {
    every other: Point {
      if is_held_above(wall, marks, 1, one)
          and touch(one.x, one.y, other.x, other.y)
          and is_marked(marks, other) {
        source_at(sources, 0, one) == source_at(sources, 0, other)
      }
    }
  } by {
    held_above_spreads(wall, marks, 1, one, other)
  }
}

// Whether a stage paints a right layer over a right mosaic, along some seam of the right overlap.
spec fn is_set_up(wall: Wall, marks: Grid<Bool>, tier: Int, layer: Sources, stage: Stage) -> Bool {
  marks.width == wall.width
    and marks.height == wall.height
    and is_layer(wall, marks, tier, layer)
    and is_drawn_from(wall, tier, stage.before)
    and keeps_held_whole(wall, marks, tier, stage.before)
    and is_protected(wall, marks, tier, stage.overlap)
    and is_painted(stage.before, stage.new_seam, wall.start(tier), layer, stage.after)
}

proof fn pair_stays_whole(
  wall: Wall,
  marks: Grid<Bool>,
  tier: Int,
  layer: Sources,
  stage: Stage,
  one: Point,
  other: Point,
) {
  require is_set_up(wall, marks, tier, layer, stage), legal(stage.overlap, stage.new_seam)
  require is_held_above(wall, marks, tier + 1, one),
    touch(one.x, one.y, other.x, other.y),
    is_marked(marks, other)
  claim source_at(stage.after, 0, one) == source_at(stage.after, 0, other)

  (start, end) = (wall.start(tier), wall.end(tier - 1))
  (row, other_row) = (one.y - start + 1, other.y - start + 1)
  held_above_spreads(wall, marks, tier + 1, one, other)
  (is_above, is_below) = (is_held_above(wall, marks, tier, one), is_held(wall, marks, tier, one))
  if is_above {
    held_above_spreads(wall, marks, tier, one, other)
    prove source_at(stage.before, 0, one) == source_at(stage.before, 0, other)
  }

  if is_held_above(wall, marks, tier, other) { held_above_spreads(wall, marks, tier, other, one) }
  if is_held(wall, marks, tier, other) { held_spreads(wall, marks, tier, other, one) }
  if is_below {
    held_is_inside(wall, marks, tier, other)
    prove source_at(layer, start, one) == source_at(layer, start, other)
  }

  if is_above and is_below {
    prove stage.overlap.at(row, one.x).is_marked and stage.overlap.at(other_row, other.x).is_marked
    prove stage.new_seam.at(row, one.x) == stage.new_seam.at(other_row, other.x)
  } else {
    side = if is_above { Side.left } else { Side.right }
    if start <= one.y <= end {
      prove stage.overlap.at(row, one.x).pin == side
      prove stage.new_seam.at(row, one.x) == side
    }

    if start <= other.y <= end {
      prove stage.overlap.at(other_row, other.x).pin == side
      prove stage.new_seam.at(other_row, other.x) == side
    }
  }
}

proof fn join_stays_whole(wall: Wall, marks: Grid<Bool>, tier: Int, layer: Sources, stage: Stage) {
  require is_set_up(wall, marks, tier, layer, stage), legal(stage.overlap, stage.new_seam)
  claim is_drawn_from(wall, tier + 1, stage.after)
  claim keeps_held_whole(wall, marks, tier + 1, stage.after)

  prove every one: Point {
    every other: Point {
      if is_held_above(wall, marks, tier + 1, one)
          and touch(one.x, one.y, other.x, other.y)
          and is_marked(marks, other) {
        source_at(stage.after, 0, one) == source_at(stage.after, 0, other)
      }
    }
  } by {
    pair_stays_whole(wall, marks, tier, layer, stage, one, other)
  }
}

proof fn all_are_whole(wall: Wall, marks: Grid<Bool>, found: Features, sources: Sources) {
  require describes(found, marks), is_exact(wall, marks, found)
  require sources.width == wall.width, sources.height == wall.height
  require every feature in found.all {
    any tier in 0..wall.tiers.size { spans(wall, tier, feature) }
  }

  require keeps_held_whole(wall, marks, wall.tiers.size, sources)
  claim keeps_features_whole(marks, sources, wall.width)

  prove every y in 0..wall.height {
    every x in 0..wall.width {
      every other_y in 0..wall.height {
        every other_x in 0..wall.width {
          if touch(x, y, other_x, other_y) and marks.at(x, y) and marks.at(other_x, other_y) {
            sources.at(x, y) == sources.at(other_x, other_y)
          }
        }
      }
    }
  } by {
    (one, other) = (Point { x, y }, Point { x: other_x, y: other_y })
    prove number_at(found.numbers, one) > 0
    prove is_held_above(wall, marks, wall.tiers.size, one)
    prove source_at(sources, 0, one) == source_at(sources, 0, other)
  }
}

proof fn blocked_is_unheld(wall: Wall, marks: Grid<Bool>, obstacle: mosaic.Obstacle) {
  require wall.tiers.size == 1
  require any chain: Chain {
    mosaic.blocks(wall.tiers[0].strip, marks, chain.points, obstacle)
  }

  claim is_unheld(wall, marks, obstacle.at)

  strip = wall.tiers[0].strip
  prove every chain: Chain {
    every source in 0..wall.picture_count() {
      if mosaic.blocks(strip, marks, chain.points, obstacle) {
        not picture_holds(wall, marks, source, obstacle.at)
      }
    }
  } by {
    links_itself(marks, obstacle.at)
    link_follows(marks, obstacle.at, chain.points, chain.points.size - 1, 0)
    mosaic.no_picture_holds(strip, marks, chain.points, obstacle, source)
  }
}

// A lone tier that keeps every feature whole holds them all.
proof fn lone_tier_holds(wall: Wall, marks: Grid<Bool>, sources: Sources) {
  require wall.tiers.size == 1, marks.width == wall.width, marks.height == wall.height
  require mosaic.is_allowed(wall.tiers[0].strip, marks, sources)
  claim is_held_marks(wall, marks, 0, marks)

  prove every y in 0..marks.height {
    every x in 0..marks.width { marks.at(x, y) == is_held(wall, marks, 0, Point { x, y }) }
  } by {
    if marks.at(x, y) { source_holds(wall, marks, sources, Point { x, y }) }
  }
}

proof fn source_holds(wall: Wall, marks: Grid<Bool>, sources: Sources, point: Point) {
  require wall.tiers.size == 1,
    mosaic.is_allowed(wall.tiers[0].strip, marks, sources),
    is_marked(marks, point)
  claim is_held(wall, marks, 0, point)

  source = sources.at(point.x, point.y)
  prove every other: Point {
    every chain: Chain {
      if leads(marks, chain.points, point, other) { covers(wall, source, other.x, other.y) }
    }
  } by {
    mosaic.a_feature_has_one_source(marks, sources, chain.points)
    prove mosaic.covers(wall.tiers[0].strip, source, other.x)
  }

  prove picture_holds(wall, marks, source, point)
}
