// Why a cut that's blocked rules out every mosaic, and not just those that share the earlier seams.
part of mosaic

// The same chain, counted from the mosaic's left in place of the overlap's. The clamp changes no
// point of a real chain. It only shows that each one fits a Point.
spec fn shifted(points: [Point], margin: Int) -> [Point] {
  points.map(point => {
    Point { x: (margin + point.x).clamp(0, Int.max_value()), y: point.y }
  })
}

proof fn blocked_cut_blocks_strip(
  strip: Strip,
  marks: Grid<Bool>,
  overlap: Overlap,
  cell: Point,
  obstacle: Obstacle,
) {
  require 1 <= obstacle.index < strip.pictures.size
  require marks.width == strip.width, marks.height == strip.height
  require overlap.width == strip.end(obstacle.index - 1) - strip.start(obstacle.index) + 2
  require overlap.height == strip.height
  require every y in 0..overlap.height {
    every x in 0..overlap.width {
      overlap.at(x, y).is_marked == marks.at(strip.start(obstacle.index) - 1 + x, y)
    }
  }

  require is_linked_left(overlap, cell), cell.x == overlap.width - 1
  require obstacle.at.x == strip.end(obstacle.index - 1), obstacle.at.y == cell.y
  claim any chain: Chain { blocks(strip, marks, chain.points, obstacle) }

  prove every cells: Chain {
    if leads_from_left(overlap, cells.points, cell) {
      any chain: Chain { blocks(strip, marks, chain.points, obstacle) }
    }
  } by {
    chain_blocks(
      strip,
      marks,
      Chain { points: shifted(cells.points, strip.start(obstacle.index) - 1) },
      obstacle,
    )
  }
}

proof fn chain_blocks(strip: Strip, marks: Grid<Bool>, found: Chain, obstacle: Obstacle) {
  require blocks(strip, marks, found.points, obstacle)
  claim any chain: Chain { blocks(strip, marks, chain.points, obstacle) }
}

// A picture starts and ends no further left than any before it.
proof fn pictures_advance(strip: Strip, earlier: Int, later: Int) {
  require 0 <= earlier <= later < strip.pictures.size
  claim strip.start(earlier) <= strip.start(later) and strip.end(earlier) <= strip.end(later)
  decreases later

  if earlier < later { pictures_advance(strip, earlier, later - 1) }
}

proof fn no_map_is_allowed(strip: Strip, marks: Grid<Bool>, obstacle: Obstacle) {
  require any chain: Chain { blocks(strip, marks, chain.points, obstacle) }
  claim every sources: Sources { not is_allowed(strip, marks, sources) }

  prove every chain: Chain {
    every sources: Sources {
      if blocks(strip, marks, chain.points, obstacle) and is_allowed(strip, marks, sources) {
        false
      }
    }
  } by {
    a_feature_has_one_source(marks, sources, chain.points)
    no_picture_holds(strip, marks, chain.points, obstacle, sources.at(obstacle.at.x, obstacle.at.y))
  }
}
