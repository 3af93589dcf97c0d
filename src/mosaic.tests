import random
import ./drawings { drawn_marks }
import ./legacy { Legacy }
import ./picture { Format, Kind, Pixel }
import ./samples { border_cost, listed_features, random_marks, random_pixel }
import ./strip { Placed }

const gray = Format { kind: :gray, max_sample: 255 }

// A picture at column x, with a digit for each pixel and a word for each row.
fn drawn_picture(x: i32, drawing: Str) -> Placed {
  rows = drawing.words().list()
  pixels = Grid.filled_by(rows[0].size, rows.size, (column, y) => Pixel.gray(rows[y][column] - '0'))
  Placed { picture: Picture { format: gray, pixels }, x, y: 0 }
}

// The scores in the overlap are 5, 0, 0 and 3.
fn two_pictures() -> Strip {
  Strip.new([drawn_picture(0, "11111"), drawn_picture(1, "61147")])
}

test "the seam runs where the pictures agree" {
  mosaic = join_strip(two_pictures(), drawn_marks("......"))
  expect mosaic.sources.flat() == [0, 0, 0, 1, 1, 1]
  expect mosaic.picture.pixels.flat().map(pixel => pixel.red) == [1, 1, 1, 1, 4, 7]
  expect mosaic.joins == [Join { old_cost: 0, is_old_legal: true, new_cost: 0 }]
}

test "the seam pays more to miss a feature that the old one splits" {
  mosaic = join_strip(two_pictures(), drawn_marks("..##.."))
  expect mosaic.sources.flat() == [0, 0, 0, 0, 1, 1]
  expect mosaic.joins == [Join { old_cost: 0, is_old_legal: false, new_cost: 3 }]
}

test "a feature that's too wide for either picture is refused" {
  expect join_strip(two_pictures(), drawn_marks("######")) fails Obstacle {
    index: 1,
    at: Point { x: 5, y: 0 },
  }
}

test "a feature that crosses two overlaps comes from the picture between them" {
  strip = Strip.new([drawn_picture(0, "111"), drawn_picture(1, "11111"), drawn_picture(4, "111")])
  expect join_strip(strip, drawn_marks(".#####.")).sources.flat() == [0, 1, 1, 1, 1, 1, 2]
}

// The first seam gives the second picture only its last column. Against the second picture itself,
// the third would score 7, 2 and 4, and both seams would cost 6.
test "where three pictures overlap, the third is scored against the mosaic so far" {
  strip = Strip.new([drawn_picture(0, "1111"), drawn_picture(1, "9914"), drawn_picture(2, "2385")])
  mosaic = join_strip(strip, drawn_marks("......"))
  expect mosaic.sources.flat() == [0, 0, 2, 2, 2, 2]
  expect mosaic.joins[1] == Join { old_cost: 2, is_old_legal: true, new_cost: 2 }
}

// Two to five pictures that aren't level. Three or more often cover the same pixel.
fn random_strip(edit rng: random.Rng, format: Format = gray) -> Strip {
  var pictures = List<Placed>(), start = rng.below(5) - 2, end = start + 2 + rng.below(6)
  for _ in 0..2 + rng.below(4) {
    values = List.filled_by((end - start) * 7, _ => random_pixel(edit rng, format))
    pixels = Grid.filled_by(end - start, 7, (x, y) => values[7 * x + y])
    y = i32(rng.below(3) - 1)
    pictures.push(Placed { picture: Picture { format, pixels }, x: i32(start), y })
    start += 1 + rng.below(end - start - 1)
    end += 1 + rng.below(4)
  }

  Strip.new(pictures)
}

fn fits_a_picture(strip: Strip, feature: [Point]) -> Bool {
  strip.pictures.any(placed => feature.all(point => {
    0 <= strip.left + point.x - placed.x < placed.picture.pixels.width
  }))
}

test "any strip is joined by the rules, unless some feature fits no picture" (seed: u32) {
  var rng = random.new(seed)
  strip = random_strip(edit rng)
  marks = random_marks(edit rng, strip.width, strip.height, each(0, 15, 35))

  mosaic = join_strip(strip, marks) catch obstacle {
    expect listed_features(marks)
      .any(feature => feature.has(obstacle.at) and not fits_a_picture(strip, feature))
    return
  }

  for y in 0..strip.height {
    for x in 0..strip.width {
      source = strip.pictures[mosaic.sources.at(x, y)]
      expect mosaic.picture.pixels.at(x, y)
        == source.picture.pixels.at(strip.left + x - source.x, strip.top + y - source.y)
    }
  }

  for feature in listed_features(marks) {
    expect Set.of(feature.map(point => mosaic.sources.at(point.x, point.y))).size == 1
  }

  expect mosaic.joins.size == strip.pictures.size - 1
  expect mosaic.joins.all(done => not done.is_old_legal or done.new_cost <= done.old_cost)
}

test "the reported cost is that of the seam on the map" (seed: u32) {
  var rng = random.new(seed)
  strip = Strip.new(random_strip(edit rng).pictures[..2])
  mosaic = join_strip(strip, Grid.filled_by(strip.width, strip.height, (x, y) => x == 3 and y > 1))
  start = strip.start(1)
  scores = Grid.filled_by(strip.end(0) - start, strip.height, (x, y) => {
    u16((Int(strip.pixel(0, start + x, y).red) - strip.pixel(1, start + x, y).red).abs())
  })

  takes = Grid.filled_by(strip.width, strip.height, (x, y) => mosaic.sources.at(x, y) == 1)
  expect mosaic.joins[0].new_cost == border_cost(takes, scores, Point { x: start, y: 0 })
}

// The mosaic of a strip's first pictures, in the rows that the whole strip shares.
fn mosaic_so_far(strip: Strip, marks: Grid<Bool>, count: Int) -> Mosaic {
  pictures = List.filled_by(count, index => {
    start = strip.start(index)
    pixels = Grid.filled_by(strip.end(index) - start, strip.height, (x, y) => {
      strip.pixel(index, start + x, y)
    })

    Placed { picture: Picture { format: strip.format, pixels }, x: i32(start), y: 0 }
  })

  if count == 1 {
    sources = Grid.filled_by(strip.end(0), strip.height, (_, _) => u16(0))
    return Mosaic { picture: pictures[0].picture, sources, joins: [] }
  }

  near_marks = Grid.filled_by(strip.end(count - 1), strip.height, (x, y) => marks.at(x, y))
  join_strip(Strip.new(pictures), near_marks)
}

// What a join should report, worked out from the mosaics before and after it, and the C module.
fn expected_join(strip: Strip, marks: Grid<Bool>, index: Int) -> Join {
  before = mosaic_so_far(strip, marks, index).picture.pixels
  after = mosaic_so_far(strip, marks, index + 1).sources
  start = strip.start(index)
  scores = Grid.filled_by(before.width - start, strip.height, (x, y) => {
    (left, right) = (before.at(start + x, y), strip.pixel(index, start + x, y))
    u16((Int(left.brightness()) - right.brightness()).abs())
  })

  corner = Point { x: start, y: 0 }
  splits = Legacy.trace_seam(scores.flat(), scores.width, scores.height).splits
  old_takes = Grid.filled_by(strip.width, strip.height, (x, y) => x >= start + splits[y])
  new_takes = Grid.filled_by(after.width, after.height, (x, y) => after.at(x, y) == index)
  Join {
    old_cost: border_cost(old_takes, scores, corner),
    is_old_legal: listed_features(marks).all(feature => {
      Set.of(feature.map(point => old_takes.at(point.x, point.y))).size == 1
    }),
    new_cost: border_cost(new_takes, scores, corner),
  }
}

test "every join reports its two seams, at any depth and in gray or color" (seed: u32) {
  var rng = random.new(seed)
  strip = random_strip(edit rng, Format { kind: each(Kind.all), max_sample: each(255, 65_535) })
  marks = random_marks(edit rng, strip.width, strip.height, 12)
  mosaic = join_strip(strip, marks) catch _ { return }
  expect mosaic.joins
    == List.filled_by(strip.pictures.size - 1, at => expected_join(strip, marks, at + 1))
}
