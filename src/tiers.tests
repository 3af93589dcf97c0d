import random
import ./picture { Format, Kind }
import ./samples { listed_features, random_marks, random_pixel }
import ./strip { Placed }
import ./tier_model { Maps, are_whole, check_tier_join, held_features, shown_by, tier_holds }

// Two to four tiers of one to three pictures, which aren't level. Three tiers often overlap.
fn random_wall(edit rng: random.Rng, format: Format, width: Int, depth: Int) -> Wall {
  var groups = List<List<Placed>>(), top = rng.below(5) - 2, bottom = top + 2 + rng.below(depth)
  for _ in 0..2 + rng.below(3) {
    var pictures = List<Placed>(), left = -rng.below(3), right = 2 + rng.below(width)
    loop {
      spare = if pictures.is_empty() { 0 } else { rng.below(2) }
      height = bottom - top + 2 * spare
      values = List.filled_by((right - left) * height, _ => random_pixel(edit rng, format))
      pixels = Grid.filled_by(right - left, height, (x, y) => values[height * x + y])
      pictures.push(Placed {
        picture: Picture { format, pixels },
        x: i32(left),
        y: i32(top - spare),
      })

      if right >= width { break }
      left = max(left + 1, right - 1 - rng.below(2))
      right += 1 + rng.below(width)
    }

    groups.push(pictures)
    top += 1 + rng.below(min(2, bottom - top - 1))
    bottom = max(bottom + 1, top + 2 + rng.below(depth))
  }

  Wall.new(groups)
}

// A few strokes, across or down. These are likelier than specks to fit one tier and not the next.
fn random_strokes(edit rng: random.Rng, wall: Wall) -> Grid<Bool> {
  var marks = Grid.filled_by(wall.width, wall.height, (_, _) => false)
  for _ in 0..1 + rng.below(3) {
    (x, y) = (rng.below(wall.width), rng.below(wall.height))
    (dx, dy) = if rng.below(2) == 0 { (1, 0) } else { (0, 1) }
    for step in 0..2 + rng.below(3) {
      if marks.has(x + step * dx, y + step * dy) { marks.set(x + step * dx, y + step * dy, true) }
    }
  }

  marks
}

fn marks_of(
  listed: [List<Point>],
  width: Size,
  height: Size,
  dx: Int = 0,
  dy: Int = 0,
) -> Grid<Bool> {
  Grid.filled_by(width, height, (x, y) => {
    listed.any(feature => feature.has(Point { x: x + dx, y: y + dy }))
  })
}

test "any wall is joined by the rules, unless no picture holds some feature" (seed: u32) {
  var rng = random.new(seed)
  wall = random_wall(edit rng, Format { kind: :gray, max_sample: 255 }, 9, 6)
  painted = random_marks(edit rng, wall.width, wall.height, each(10, 25, 35))
  held = held_features(wall, painted, wall.tiers.size)
  marks = each(painted, marks_of(held, wall.width, wall.height))

  joined = assemble(wall, marks) catch refusal {
    expect marks.at(refusal.at.x, refusal.at.y) and not held.any(feature => feature.has(refusal.at))
    return
  }

  expect listed_features(marks).size == held.size and are_whole(held, joined.sources)
  for y in 0..wall.height {
    for x in 0..wall.width {
      expect joined.picture.pixels.at(x, y) == shown_by(wall, joined.sources.at(x, y), x, y)
    }
  }

  for done in joined.picture_joins.flat_map(joins => joins) + joined.tier_joins {
    expect not done.is_old_legal or done.new_cost <= done.old_cost
  }
}

// The program's own map after `count` tiers, which `assemble` doesn't keep, for the model to judge.
fn map_so_far(wall: Wall, marks: Grid<Bool>, count: Int) -> Sources {
  found = features.find(marks)
  top = join_pictures(wall, proof_only(marks), found, 0).sources
  var sources =
    Grid.filled_by(wall.width, wall.height, (x, y) => if top.has(x, y) { top.at(x, y) } else { 0 })
  for tier in 1..count {
    _ = join_tier(
      wall,
      proof_only(marks),
      found,
      tier,
      join_pictures(wall, proof_only(marks), found, tier).sources,
      edit sources,
    )
  }

  sources
}

// The program's join of a tier by itself, as a strip with the marks of the features that it holds.
fn tier_alone(wall: Wall, marks: Grid<Bool>, tier: Int) -> mosaic.Mosaic {
  strip = wall.tiers[tier].strip
  held = listed_features(marks).filter(feature => tier_holds(wall, tier, feature))
  mosaic.join_strip(
    strip,
    marks_of(held, strip.width, strip.height, strip.left - wall.left, strip.top - wall.top),
  )
}

test "each seam between tiers is the cheapest that leaves the held features whole" {
  var rng = random.new(each(0..400))
  format = Format { kind: Kind.all[rng.below(2)], max_sample: u16([3, 255, 65_535][rng.below(3)]) }
  wall = random_wall(edit rng, format, 4, 3)
  painted = random_strokes(edit rng, wall)
  marks = marks_of(held_features(wall, painted, wall.tiers.size), wall.width, wall.height)
  joined = assemble(wall, marks)
  expect joined.sources.flat() == map_so_far(wall, marks, wall.tiers.size).flat()
  expect joined.picture_joins
    == List.filled_by(wall.tiers.size, tier => tier_alone(wall, marks, tier).joins)
  for index, done in joined.tier_joins {
    // A larger overlap has too many seams to try.
    if wall.width * (wall.end(index) - wall.start(index + 1)) <= 12 {
      tier = index + 1
      maps = Maps {
        before: map_so_far(wall, marks, tier),
        after: map_so_far(wall, marks, tier + 1),
        alone: tier_alone(wall, marks, tier).sources,
      }

      check_tier_join(wall, marks, tier, maps, done)
    }
  }
}
