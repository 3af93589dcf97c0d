// Why an overlap's marks and pins say no more than the rule does: that a seam between tiers is
// legal if it leaves whole every feature that's held so far.
part of tiers

// Whether a seam fits an overlap, and gives each margin to the only side that reaches it.
spec fn is_possible(overlap: Overlap, seam: Seam) -> Bool {
  seam.width == overlap.width and seam.height == overlap.height and every x in 0..seam.height {
    seam.at(0, x) == :left and seam.at(seam.width - 1, x) == :right
  }
}

// The stage's new seam may be any seam here, such as the old module's.
pub proof fn legal_means_whole(
  wall: Wall,
  marks: Grid<Bool>,
  tier: Int,
  layer: Sources,
  stage: Stage,
) {
  require is_set_up(wall, marks, tier, layer, stage), is_possible(stage.overlap, stage.new_seam)
  claim legal(stage.overlap, stage.new_seam) == keeps_held_whole(wall, marks, tier + 1, stage.after)

  if legal(stage.overlap, stage.new_seam) { join_stays_whole(wall, marks, tier, layer, stage) }
  if keeps_held_whole(wall, marks, tier + 1, stage.after) {
    whole_is_legal(wall, marks, tier, layer, stage)
  }
}

proof fn whole_is_legal(wall: Wall, marks: Grid<Bool>, tier: Int, layer: Sources, stage: Stage) {
  require is_set_up(wall, marks, tier, layer, stage), is_possible(stage.overlap, stage.new_seam)
  require keeps_held_whole(wall, marks, tier + 1, stage.after)
  claim legal(stage.overlap, stage.new_seam)

  (overlap, seam, top) = (stage.overlap, stage.new_seam, wall.start(tier) - 1)
  prove every x in 0..seam.height {
    every row in 0..seam.width {
      overlap.at(row, x).pin is none or overlap.at(row, x).pin == seam.at(row, x)
    }
  } by {
    if overlap.at(row, x).is_marked { side_holds(wall, marks, tier, layer, stage, row, x) }
  }

  prove every x in 0..seam.height {
    every row in 0..seam.width {
      every other_x in 0..seam.height {
        every other_row in 0..seam.width {
          if touch(row, x, other_row, other_x)
              and overlap.at(row, x).is_marked
              and overlap.at(other_row, other_x).is_marked {
            seam.at(row, x) == seam.at(other_row, other_x)
          }
        }
      }
    }
  } by {
    side_holds(wall, marks, tier, layer, stage, row, x)
    side_holds(wall, marks, tier, layer, stage, other_row, other_x)
  }
}

// If the features are left whole, each marked cell is on a side that holds its feature.
proof fn side_holds(
  wall: Wall,
  marks: Grid<Bool>,
  tier: Int,
  layer: Sources,
  stage: Stage,
  row: Int,
  x: Int,
) {
  require is_set_up(wall, marks, tier, layer, stage), is_possible(stage.overlap, stage.new_seam)
  require keeps_held_whole(wall, marks, tier + 1, stage.after)
  require stage.overlap.has(row, x), stage.overlap.at(row, x).is_marked

  spec point = Point { x, y: wall.start(tier) - 1 + row }
  claim is_marked(marks, point) and is_held_above(wall, marks, tier + 1, point)
  claim (stage.new_seam.at(row, x) == :right)
    == (wall.tier_of_picture.get(source_at(stage.after, 0, point)) == tier)
  claim if stage.new_seam.at(row, x) == :right {
    is_held(wall, marks, tier, point)
  } else {
    is_held_above(wall, marks, tier, point)
  }

  prove protects(wall, marks, tier, point, stage.overlap.at(row, x))
  prove is_drawn_from(wall, tier + 1, stage.after)
  whole_is_held(wall, marks, tier + 1, stage.after, point)
}

// A feature that's whole is held by the picture that it comes from.
proof fn whole_is_held(wall: Wall, marks: Grid<Bool>, count: Int, sources: Sources, point: Point) {
  require marks.width == wall.width, marks.height == wall.height
  require is_drawn_from(wall, count, sources), keeps_held_whole(wall, marks, count, sources)
  require is_held_above(wall, marks, count, point)
  claim is_marked(marks, point)
  claim wall.tier_of_picture.get(source_at(sources, 0, point)) is some(tier)
    and is_held(wall, marks, tier, point)

  source = source_at(sources, 0, point)
  prove every other: Point {
    every chain: Chain {
      if leads(marks, chain.points, point, other) { covers(wall, source, other.x, other.y) }
    }
  } by {
    chain_is_whole(wall, marks, count, sources, chain.points, chain.points.size - 1)
    held_above_spreads(wall, marks, count, other, other)
  }

  prove picture_holds(wall, marks, source, point)
}

proof fn chain_is_whole(
  wall: Wall,
  marks: Grid<Bool>,
  count: Int,
  sources: Sources,
  points: [Point],
  end: Int,
) {
  require count <= wall.tiers.size, keeps_held_whole(wall, marks, count, sources)
  require is_unbroken(points), every point in points { is_marked(marks, point) }
  require 0 <= end < points.size, is_held_above(wall, marks, count, points[0])
  claim is_held_above(wall, marks, count, points[end])
  claim source_at(sources, 0, points[end]) == source_at(sources, 0, points[0])
  decreases end

  if end > 0 {
    chain_is_whole(wall, marks, count, sources, points, end - 1)
    held_above_spreads(wall, marks, count, points[end - 1], points[end])
  }
}
