import random
import ./picture { Format, Pixel }
import ./strip { Placed }

const gray = Format { kind: :gray, max_sample: 255 }

// A picture at column x, with a digit for each pixel and a word for each row.
fn drawn_picture(x: i32, drawing: Str) -> Placed {
  rows = drawing.words().list()
  pixels = Grid.filled_by(rows[0].size, rows.size, (column, y) => Pixel.gray(rows[y][column] - '0'))
  Placed { picture: Picture { format: gray, pixels }, x, y: 0 }
}

fn drawn_marks(drawing: Str) -> Grid<Bool> {
  rows = drawing.words().list()
  Grid.filled_by(rows[0].size, rows.size, (x, y) => rows[y][x] == '#')
}

// The scores in the overlap are 5, 0, 0 and 3.
fn two_pictures() -> Strip {
  Strip.new([drawn_picture(0, "11111"), drawn_picture(1, "61147")])
}

test "the seam runs where the pictures agree" {
  mosaic = assemble(two_pictures(), drawn_marks("......"))
  expect mosaic.sources.flat() == [0, 0, 0, 1, 1, 1]
  expect mosaic.picture.pixels.flat().map(pixel => pixel.red) == [1, 1, 1, 1, 4, 7]
  expect mosaic.joins == [Join { old_cost: 0, is_old_legal: true, new_cost: 0 }]
}

test "the seam pays more to miss a feature that the old one splits" {
  mosaic = assemble(two_pictures(), drawn_marks("..##.."))
  expect mosaic.sources.flat() == [0, 0, 0, 0, 1, 1]
  expect mosaic.joins == [Join { old_cost: 0, is_old_legal: false, new_cost: 3 }]
}

test "a feature that's too wide for either picture is refused" {
  expect assemble(two_pictures(), drawn_marks("######")) fails Refusal {
    index: 1,
    at: Point { x: 5, y: 0 },
  }
}

test "a feature that crosses two overlaps comes from the picture between them" {
  strip = Strip.new([drawn_picture(0, "111"), drawn_picture(1, "11111"), drawn_picture(4, "111")])
  expect assemble(strip, drawn_marks(".#####.")).sources.flat() == [0, 1, 1, 1, 1, 1, 2]
}

// Two to five pictures that aren't level. Three or more often cover the same pixel.
fn random_strip(edit rng: random.Rng) -> Strip {
  var pictures = List<Placed>(), start = rng.below(5) - 2, end = start + 2 + rng.below(6)
  for _ in 0..2 + rng.below(4) {
    values = List.filled_by((end - start) * 7, _ => u16(rng.below(256)))
    pixels = Grid.filled_by(end - start, 7, (x, y) => Pixel.gray(values[7 * x + y]))
    y = i32(rng.below(3) - 1)
    pictures.push(Placed { picture: Picture { format: gray, pixels }, x: i32(start), y })
    start += 1 + rng.below(end - start - 1)
    end += 1 + rng.below(4)
  }

  Strip.new(pictures)
}

// Lists each feature's pixels, by merging every group that a marked pixel touches.
fn features(marks: Grid<Bool>) -> List<List<Point>> {
  var groups = List<List<Point>>()
  for y in 0..marks.height {
    for x in 0..marks.width {
      if not marks.at(x, y) { continue }
      var merged: List<Point> = [Point { x, y }], others = List<List<Point>>()
      for group in groups {
        touches = group.any(point => (point.x - x).abs() <= 1 and (point.y - y).abs() <= 1)
        if touches { merged.extend(group) } else { others.push(group) }
      }

      others.push(merged)
      groups = others
    }
  }

  groups
}

fn fits_a_picture(strip: Strip, feature: [Point]) -> Bool {
  strip.pictures.any(placed => feature.all(point => {
    0 <= strip.left + point.x - placed.x < placed.picture.pixels.width
  }))
}

test "any strip is joined by the rules, unless some feature fits no picture" (seed: u32) {
  var rng = random.new(seed)
  strip = random_strip(edit rng)
  percent_marked = each(0, 15, 35)
  flags = List.filled_by(strip.width * strip.height, _ => rng.below(100) < percent_marked)
  marks = Grid.filled_by(strip.width, strip.height, (x, y) => flags[y * strip.width + x])

  mosaic = assemble(strip, marks) catch refusal {
    expect features(marks)
      .any(feature => feature.has(refusal.at) and not fits_a_picture(strip, feature))
    return
  }

  for y in 0..strip.height {
    for x in 0..strip.width {
      source = strip.pictures[mosaic.sources.at(x, y)]
      expect mosaic.picture.pixels.at(x, y)
        == source.picture.pixels.at(strip.left + x - source.x, strip.top + y - source.y)
    }
  }

  for feature in features(marks) {
    expect Set.of(feature.map(point => mosaic.sources.at(point.x, point.y))).size == 1
  }

  expect mosaic.joins.size == strip.pictures.size - 1
  expect mosaic.joins.all(done => not done.is_old_legal or done.new_cost <= done.old_cost)
}

// What a picture's brightness differs by from the one before, at the nearest place that both cover.
fn mismatch(strip: Strip, x: Int, y: Int) -> Int {
  column = x.clamp(strip.start(1), strip.end(0) - 1)
  (Int(strip.pixel(0, column, y).red) - strip.pixel(1, column, y).red).abs()
}

test "the reported cost is that of the seam on the map" (seed: u32) {
  var rng = random.new(seed)
  strip = Strip.new(random_strip(edit rng).pictures[..2])
  mosaic = assemble(strip, Grid.filled_by(strip.width, strip.height, (x, y) => x == 3 and y > 1))
  var total = 0
  for y in 0..strip.height {
    for x in 0..strip.width {
      for (next_x, next_y) in [(x + 1, y), (x, y + 1)] {
        if mosaic.sources.has(next_x, next_y)
            and mosaic.sources.at(next_x, next_y) != mosaic.sources.at(x, y) {
          total += mismatch(strip, x, y) + mismatch(strip, next_x, next_y)
        }
      }
    }
  }

  expect mosaic.joins[0].new_cost == total
}
