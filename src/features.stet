// Sorts the marked pixels into features, and finds how far each one reaches.
part proofs/features

import ./grid { Chain, Grid, Point, is_unbroken, touch }

// One of the feature's pixels that's furthest in each direction.
pub data Feature { left: Point, right: Point, top: Point, bottom: Point }

// `numbers` has each marked pixel's feature, counted from 1, and 0 at the others.
pub data Features { numbers: Grid<u32>, all: List<Feature> }

// The feature that a place is part of. The place may be outside the marks.
pub fn Features.at(self, x: Int, y: Int) -> Feature? {
  claim result == feature_at(self, Point { x, y })

  if @numbers.has(x, y) and @numbers.at(x, y) > 0 { @all[@numbers.at(x, y) - 1] } else { none }
}

pub spec fn is_marked(marks: Grid<Bool>, point: Point) -> Bool {
  marks.has(point.x, point.y) and marks.at(point.x, point.y)
}

// Whether a chain of marked pixels leads from one place to another.
pub spec fn leads(marks: Grid<Bool>, points: [Point], from: Point, to: Point) -> Bool {
  points.size > 0
    and points[0] == from
    and points[points.size - 1] == to
    and is_unbroken(points)
    and every point in points { is_marked(marks, point) }
}

// Whether two places are in one feature.
pub spec fn is_linked(marks: Grid<Bool>, from: Point, to: Point) -> Bool {
  opaque

  any chain: Chain { leads(marks, chain.points, from, to) }
}

pub spec fn number_at(numbers: Grid<u32>, point: Point) -> Int {
  if numbers.has(point.x, point.y) { numbers.at(point.x, point.y) } else { 0 }
}

pub spec fn feature_at(found: Features, point: Point) -> Feature? {
  number = number_at(found.numbers, point)
  if 1 <= number <= found.all.size { found.all[number - 1] } else { none }
}

pub spec fn surrounds(feature: Feature, point: Point) -> Bool {
  feature.left.x <= point.x <= feature.right.x and feature.top.y <= point.y <= feature.bottom.y
}

// Whether a feature's four pixels have a number, and are the furthest that do.
pub spec fn is_extent(numbers: Grid<u32>, number: Int, feature: Feature) -> Bool {
  has_number(numbers, number, feature) and every point: Point {
    if number_at(numbers, point) == number { surrounds(feature, point) }
  }
}

pub spec fn has_number(numbers: Grid<u32>, number: Int, feature: Feature) -> Bool {
  number_at(numbers, feature.left) == number
    and number_at(numbers, feature.right) == number
    and number_at(numbers, feature.top) == number
    and number_at(numbers, feature.bottom) == number
}

// Whether just the marked pixels are numbered, alike just when they're linked.
pub spec fn describes(found: Features, marks: Grid<Bool>) -> Bool {
  every point: Point {
    is_marked(marks, point) == (number_at(found.numbers, point) > 0)
      and number_at(found.numbers, point) <= found.all.size
  }
    and every index, feature in found.all { is_extent(found.numbers, index + 1, feature) }
    and every one: Point {
      every other: Point {
        if is_marked(marks, one) {
          is_linked(marks, one, other)
            == (number_at(found.numbers, one) == number_at(found.numbers, other))
        }
      }
    }
}

// Features are in the order of their first pixels, row by row.
pub fn find(marks: Grid<Bool>) -> Features {
  claim describes(result, marks)

  var numbers = Grid.filled_by(marks.width, marks.height, (_, _) => u32(0))
  var all = List<Feature>()
  for y in 0..marks.height {
    invariant is_sound(marks, numbers, all)

    for x in 0..marks.width {
      invariant every point: Point {
        if (point.y < y or (point.y == y and point.x < x)) and is_marked(marks, point) {
          number_at(numbers, point) > 0
        }
      }

      if marks.at(x, y) and numbers.at(x, y) == 0 {
        spec before = numbers
        feature = spread(marks, Point { x, y }, u32(all.size + 1), edit numbers)
        proof stays_sound(marks, before, numbers, all, feature, Point { x, y })
        all.push(feature)
      }
    }
  }

  proof sound_describes(marks, Features { numbers, all })
  Features { numbers, all }
}

// Gives a number to all of the feature at `first`.
fn spread(marks: Grid<Bool>, first: Point, number: u32, edit numbers: Grid<u32>) -> Feature {
  proved require numbers.width == marks.width, numbers.height == marks.height
  proved require is_marked(marks, first), number_at(numbers, first) == 0
  proved require every point: Point { number_at(numbers, point) < number }
  claim number_at(numbers, first) == number
  claim is_spread(marks, old numbers, numbers, first, number, result)

  var feature = Feature { left: first, right: first, top: first, bottom: first }
  var pending: List<Point> = [first]
  numbers.set(first.x, first.y, number)
  proof links_itself(marks, first)
  loop {
    invariant only_adds(marks, old numbers, numbers, number) and number_at(numbers, first) == number
    invariant has_number(numbers, number, feature)
    invariant every other in pending { number_at(numbers, other) == number }
    invariant every other: Point {
      if number_at(numbers, other) == number { is_linked(marks, first, other) }
    }

    invariant every other: Point {
      if number_at(numbers, other) == number {
        pending.has(other) or (surrounds(feature, other) and is_spread_from(marks, numbers, other))
      }
    }

    point = pending.pop() else return feature
    feature = feature.including(point)
    spec before = numbers
    number_neighbors(marks, point, number, edit numbers, edit pending)
    prove every other: Point {
      if number_at(numbers, other) == number and number_at(before, other) != number {
        is_linked(marks, first, other)
      }
    } by {
      link_grows(marks, first, point, other)
    }
  }
}

// Numbers the marked pixels round a point that have no number yet, and adds them to `pending`.
fn number_neighbors(
  marks: Grid<Bool>,
  point: Point,
  number: u32,
  edit numbers: Grid<u32>,
  edit pending: List<Point>,
) {
  proved require numbers.width == marks.width, numbers.height == marks.height, number > 0
  claim is_step(marks, point, number, old numbers, numbers, old pending, pending)
  claim is_spread_from(marks, numbers, point)

  for y in point.y - 1..point.y + 2 {
    for x in point.x - 1..point.x + 2 {
      invariant is_step(marks, point, number, old numbers, numbers, old pending, pending)
      invariant every other: Point {
        is_done = other.y < y or (other.y == y and other.x < x)
        if touch(point.x, point.y, other.x, other.y) and is_done and is_marked(marks, other) {
          number_at(numbers, other) > 0
        }
      }

      if marks.has(x, y) and marks.at(x, y) and numbers.at(x, y) == 0 {
        numbers.set(x, y, number)
        pending.push(Point { x, y })
      }
    }
  }
}

fn Feature.including(self, point: Point) -> Feature {
  Feature {
    left: if point.x < @left.x { point } else { @left },
    right: if point.x > @right.x { point } else { @right },
    top: if point.y < @top.y { point } else { @top },
    bottom: if point.y > @bottom.y { point } else { @bottom },
  }
}
