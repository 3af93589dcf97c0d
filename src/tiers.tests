import random
import ./legacy { Legacy }
import ./picture { Format, Kind }
import ./samples { border_cost, listed_features, random_marks, random_pixel }
import ./strip { Placed }

// Two to four tiers of one to three pictures, which aren't level. Three tiers often overlap.
fn random_wall(edit rng: random.Rng, format: Format, width: Int, depth: Int) -> Wall {
  var groups = List<List<Placed>>(), top = rng.below(5) - 2, bottom = top + 2 + rng.below(depth)
  for _ in 0..2 + rng.below(3) {
    var pictures = List<Placed>(), left = -rng.below(3), right = 2 + rng.below(width)
    loop {
      spare = if pictures.is_empty() { 0 } else { rng.below(2) }
      height = bottom - top + 2 * spare
      values = List.filled_by((right - left) * height, _ => random_pixel(edit rng, format))
      pixels = Grid.filled_by(right - left, height, (x, y) => values[height * x + y])
      pictures.push(Placed {
        picture: Picture { format, pixels },
        x: i32(left),
        y: i32(top - spare),
      })

      if right >= width { break }
      left = max(left + 1, right - 1 - rng.below(2))
      right += 1 + rng.below(width)
    }

    groups.push(pictures)
    top += 1 + rng.below(min(2, bottom - top - 1))
    bottom = max(bottom + 1, top + 2 + rng.below(depth))
  }

  Wall.new(groups)
}

// A few strokes, across or down. These are likelier than specks to fit one tier and not the next.
fn random_strokes(edit rng: random.Rng, wall: Wall) -> Grid<Bool> {
  var marks = Grid.filled_by(wall.width, wall.height, (_, _) => false)
  for _ in 0..1 + rng.below(3) {
    (x, y) = (rng.below(wall.width), rng.below(wall.height))
    (dx, dy) = if rng.below(2) == 0 { (1, 0) } else { (0, 1) }
    for step in 0..2 + rng.below(3) {
      if marks.has(x + step * dx, y + step * dy) { marks.set(x + step * dx, y + step * dy, true) }
    }
  }

  marks
}

// The rest of this is a slow model, made from the ticket's words.

fn tier_holds(wall: Wall, tier: Int, feature: [Point]) -> Bool {
  pictures = wall.tiers[tier].strip.pictures
  pictures.any(holder => feature.all(point => {
    holder.x <= wall.left + point.x < holder.right()
      and pictures.all(placed => placed.y <= wall.top + point.y < placed.bottom())
  }))
}

// The features that are held in the first `count` tiers.
fn held_features(wall: Wall, marks: Grid<Bool>, count: Int) -> List<List<Point>> {
  listed_features(marks).filter(feature => {
    List.filled_by(count, tier => tier).any(tier => tier_holds(wall, tier, feature))
  })
}

fn marks_of(
  listed: [List<Point>],
  width: Size,
  height: Size,
  dx: Int = 0,
  dy: Int = 0,
) -> Grid<Bool> {
  Grid.filled_by(width, height, (x, y) => {
    listed.any(feature => feature.has(Point { x: x + dx, y: y + dy }))
  })
}

fn are_whole(listed: [List<Point>], sources: Sources) -> Bool {
  listed.all(feature => Set.of(feature.map(point => sources.at(point.x, point.y))).size == 1)
}

fn shown_by(wall: Wall, source: Int, x: Int, y: Int) -> picture.Pixel {
  placed = wall.tiers.flat_map(tier => tier.strip.pictures)[source]
  placed.picture.pixels.at(wall.left + x - placed.x, wall.top + y - placed.y)
}

test "any wall is joined by the rules, unless no picture holds some feature" (seed: u32) {
  var rng = random.new(seed)
  wall = random_wall(edit rng, Format { kind: :gray, max_sample: 255 }, 9, 6)
  painted = random_marks(edit rng, wall.width, wall.height, each(10, 25, 35))
  held = held_features(wall, painted, wall.tiers.size)
  marks = each(painted, marks_of(held, wall.width, wall.height))

  joined = assemble(wall, marks) catch refusal {
    expect marks.at(refusal.at.x, refusal.at.y) and not held.any(feature => feature.has(refusal.at))
    return
  }

  expect listed_features(marks).size == held.size and are_whole(held, joined.sources)
  for y in 0..wall.height {
    for x in 0..wall.width {
      expect joined.picture.pixels.at(x, y) == shown_by(wall, joined.sources.at(x, y), x, y)
    }
  }

  for done in joined.picture_joins.flat_map(joins => joins) + joined.tier_joins {
    expect not done.is_old_legal or done.new_cost <= done.old_cost
  }
}

// The map of the first `count` tiers, each cut down to the mosaic's columns after it's joined.
fn map_so_far(wall: Wall, marks: Grid<Bool>, count: Int) -> Sources {
  found = features.find(marks)
  top = join_pictures(wall, proof_only(marks), found, 0).sources
  var sources =
    Grid.filled_by(wall.width, wall.height, (x, y) => if top.has(x, y) { top.at(x, y) } else { 0 })
  for tier in 1..count {
    _ = join_tier(
      wall,
      proof_only(marks),
      found,
      tier,
      join_pictures(wall, proof_only(marks), found, tier).sources,
      edit sources,
    )
  }

  sources
}

// A tier by itself, as a strip with the marks of the features that it holds.
fn tier_alone(wall: Wall, marks: Grid<Bool>, tier: Int) -> mosaic.Mosaic {
  strip = wall.tiers[tier].strip
  held = listed_features(marks).filter(feature => tier_holds(wall, tier, feature))
  mosaic.join_strip(
    strip,
    marks_of(held, strip.width, strip.height, strip.left - wall.left, strip.top - wall.top),
  )
}

// Tries every seam between a tier and the mosaic so far, and judges each by the map that it leaves.
fn check_tier_join(wall: Wall, marks: Grid<Bool>, tier: Int, done: Join) {
  (before, after) = (map_so_far(wall, marks, tier), map_so_far(wall, marks, tier + 1))
  alone = tier_alone(wall, marks, tier).sources
  (start, end, bottom) = (wall.start(tier), wall.end(tier - 1), wall.end(tier))
  first = wall.tiers[..tier].sum(above => above.strip.pictures.size)
  below = Grid.filled_by(wall.width, bottom, (x, y) => {
    if y < start { 0 } else { u16(first + alone.at(x + wall.dropped(tier), y - start)) }
  })

  scores = Grid.filled_by(wall.width, end - start, (x, row) => {
    y = start + row
    (upper, lower) = (shown_by(wall, before.at(x, y), x, y), shown_by(wall, below.at(x, y), x, y))
    u16((Int(upper.brightness()) - lower.brightness()).abs())
  })

  corner = Point { x: 0, y: start }
  held = held_features(wall, marks, tier + 1)
  legal_costs = List
    .filled_by(1 << (scores.width * scores.height), choice => choice)
    .filter_map(choice => {
      takes = Grid.filled_by(wall.width, bottom, (x, y) => {
        y >= end or (y >= start and (choice >> ((y - start) * wall.width + x)) % 2 == 1)
      })

      if are_whole(held, mixed(before, below, takes)) {
        border_cost(takes, scores, corner)
      } else {
        none
      }
    })

  new_takes = Grid.filled_by(wall.width, bottom, (x, y) => after.at(x, y) >= first)
  expect after.flat()[..wall.width * bottom] == mixed(before, below, new_takes).flat()
  expect are_whole(held, after) and border_cost(new_takes, scores, corner) == legal_costs.min()

  turned = Grid.filled_by(scores.height, scores.width, (row, x) => scores.at(x, row))
  splits = Legacy.trace_seam(turned.flat(), turned.width, turned.height).splits
  old_takes = Grid.filled_by(wall.width, bottom, (x, y) => y >= start + splits[x])
  expect done == Join {
    old_cost: border_cost(old_takes, scores, corner),
    is_old_legal: are_whole(held, mixed(before, below, old_takes)),
    new_cost: border_cost(new_takes, scores, corner),
  }
}

fn mixed(above: Sources, below: Sources, takes: Grid<Bool>) -> Sources {
  Grid.filled_by(takes.width, takes.height, (x, y) => {
    if takes.at(x, y) { below.at(x, y) } else { above.at(x, y) }
  })
}

test "each seam between tiers is the cheapest that leaves the held features whole" {
  var rng = random.new(each(0..400))
  format = Format { kind: Kind.all[rng.below(2)], max_sample: u16([3, 255, 65_535][rng.below(3)]) }
  wall = random_wall(edit rng, format, 4, 3)
  painted = random_strokes(edit rng, wall)
  marks = marks_of(held_features(wall, painted, wall.tiers.size), wall.width, wall.height)
  joined = assemble(wall, marks)
  expect joined.sources.flat() == map_so_far(wall, marks, wall.tiers.size).flat()
  expect joined.picture_joins
    == List.filled_by(wall.tiers.size, tier => tier_alone(wall, marks, tier).joins)
  for index, done in joined.tier_joins {
    // A larger overlap has too many seams to try.
    if wall.width * (wall.end(index) - wall.start(index + 1)) <= 12 {
      check_tier_join(wall, marks, index + 1, done)
    }
  }
}
