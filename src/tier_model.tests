// A slow model of the rules for tiers in README.md and NOTES.md. It calls none of the program's
// joins. Where seams tie there's no one right map, so it's given the program's maps to judge.
import ./grid { Grid, Point }
import ./legacy { Legacy }
import ./mosaic { Join, Sources }
import ./picture { Pixel }
import ./samples { border_cost, listed_features }
import ./wall { Wall }

pub fn tier_holds(wall: Wall, tier: Int, feature: [Point]) -> Bool {
  pictures = wall.tiers[tier].strip.pictures
  pictures.any(holder => feature.all(point => {
    holder.x <= wall.left + point.x < holder.right()
      and pictures.all(placed => placed.y <= wall.top + point.y < placed.bottom())
  }))
}

// The features that are held in the first `count` tiers.
pub fn held_features(wall: Wall, marks: Grid<Bool>, count: Int) -> List<List<Point>> {
  listed_features(marks).filter(feature => {
    List.filled_by(count, tier => tier).any(tier => tier_holds(wall, tier, feature))
  })
}

pub fn are_whole(listed: [List<Point>], sources: Sources) -> Bool {
  listed.all(feature => Set.of(feature.map(point => sources.at(point.x, point.y))).size == 1)
}

pub fn shown_by(wall: Wall, source: Int, x: Int, y: Int) -> Pixel {
  placed = wall.tiers.flat_map(tier => tier.strip.pictures)[source]
  placed.picture.pixels.at(wall.left + x - placed.x, wall.top + y - placed.y)
}

// The maps around a join of tiers: the mosaic's before and after it, and the new tier's own, at its
// full width.
pub data Maps { before: Sources, after: Sources, alone: Sources }

// Tries every seam between a tier and the mosaic so far, and judges each by the map that it leaves.
pub fn check_tier_join(wall: Wall, marks: Grid<Bool>, tier: Int, maps: Maps, done: Join) {
  Maps { before, after, alone } = maps
  (start, end, bottom) = (wall.start(tier), wall.end(tier - 1), wall.end(tier))
  first = wall.tiers[..tier].sum(above => above.strip.pictures.size)
  below = Grid.filled_by(wall.width, bottom, (x, y) => {
    if y < start { 0 } else { u16(first + alone.at(x + wall.dropped(tier), y - start)) }
  })

  scores = Grid.filled_by(wall.width, end - start, (x, row) => {
    y = start + row
    (upper, lower) = (shown_by(wall, before.at(x, y), x, y), shown_by(wall, below.at(x, y), x, y))
    u16((Int(upper.brightness()) - lower.brightness()).abs())
  })

  corner = Point { x: 0, y: start }
  held = held_features(wall, marks, tier + 1)
  legal_costs = List
    .filled_by(1 << (scores.width * scores.height), choice => choice)
    .filter_map(choice => {
      takes = Grid.filled_by(wall.width, bottom, (x, y) => {
        y >= end or (y >= start and (choice >> ((y - start) * wall.width + x)) % 2 == 1)
      })

      if are_whole(held, mixed(before, below, takes)) {
        border_cost(takes, scores, corner)
      } else {
        none
      }
    })

  new_takes = Grid.filled_by(wall.width, bottom, (x, y) => after.at(x, y) >= first)
  expect after.flat()[..wall.width * bottom] == mixed(before, below, new_takes).flat()
  expect are_whole(held, after) and border_cost(new_takes, scores, corner) == legal_costs.min()

  turned = Grid.filled_by(scores.height, scores.width, (row, x) => scores.at(x, row))
  splits = Legacy.trace_seam(turned.flat(), turned.width, turned.height).splits
  old_takes = Grid.filled_by(wall.width, bottom, (x, y) => y >= start + splits[x])
  expect done == Join {
    old_cost: border_cost(old_takes, scores, corner),
    is_old_legal: are_whole(held, mixed(before, below, old_takes)),
    new_cost: border_cost(new_takes, scores, corner),
  }
}

fn mixed(above: Sources, below: Sources, takes: Grid<Bool>) -> Sources {
  Grid.filled_by(takes.width, takes.height, (x, y) => {
    if takes.at(x, y) { below.at(x, y) } else { above.at(x, y) }
  })
}
