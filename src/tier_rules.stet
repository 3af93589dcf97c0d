// The terms in which a wall's `assemble` claims the rules of NOTES.md.
part of tiers

// What a picture shows at a place in the mosaic, if it reaches there.
pub spec fn shown(wall: Wall, source: Int, x: Int, y: Int) -> Pixel? {
  index = try wall.tier_of_picture.get(source)
  tier = wall.tiers[index]
  placed = tier.strip.pictures[source - tier.first]
  (column, row) = (wall.left + x - placed.x, wall.top + y - placed.y)
  pixels = placed.picture.pixels
  if 0 <= column < pixels.width and 0 <= row < pixels.height {
    pixels.at(column, row)
  } else {
    none
  }
}

// Whether a place in the mosaic is within a picture's columns and its tier's rows.
pub spec fn covers(wall: Wall, source: Int, x: Int, y: Int) -> Bool {
  index = wall.tier_of_picture.get(source) else return false
  tier = wall.tiers[index]
  placed = tier.strip.pictures[source - tier.first]
  placed.x <= wall.left + x < placed.right()
    and tier.strip.top <= wall.top + y < tier.strip.bottom()
}

// Whether each pixel of the mosaic is just what the map's picture shows at that place on the wall.
pub spec fn is_copied(wall: Wall, pixels: Grid<Pixel>, sources: Sources) -> Bool {
  pixels.width == wall.width
    and pixels.height == wall.height
    and sources.width == wall.width
    and sources.height == wall.height
    and every y in 0..wall.height {
      every x in 0..wall.width {
        covers(wall, sources.at(x, y), x, y)
          and shown(wall, sources.at(x, y), x, y) == pixels.at(x, y)
      }
    }
}

// Whether a picture covers all of the feature at a point.
pub spec fn picture_holds(wall: Wall, marks: Grid<Bool>, source: Int, point: Point) -> Bool {
  every other: Point {
    if is_linked(marks, point, other) { covers(wall, source, other.x, other.y) }
  }
}

// Whether a point is in a feature that one of a tier's pictures holds.
pub spec fn is_held(wall: Wall, marks: Grid<Bool>, tier: Int, point: Point) -> Bool {
  opaque

  is_marked(marks, point) and any source, own_tier in wall.tier_of_picture {
    own_tier == tier and picture_holds(wall, marks, source, point)
  }
}

// Whether a point is in a feature that no picture holds.
pub spec fn is_unheld(wall: Wall, marks: Grid<Bool>, point: Point) -> Bool {
  is_marked(marks, point)
    and every source in 0..wall.picture_count() { not picture_holds(wall, marks, source, point) }
}

// Whether a point is in a feature that's held in the first `count` tiers.
pub spec fn is_held_above(wall: Wall, marks: Grid<Bool>, count: Int, point: Point) -> Bool {
  any tier in 0..count { is_held(wall, marks, tier, point) }
}
