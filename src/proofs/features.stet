// Why spreading from a pixel numbers all of its feature, and no other.
part of features

// Whether each feature is numbered either wholly or not at all.
spec fn is_closed(marks: Grid<Bool>, numbers: Grid<u32>) -> Bool {
  every one: Point {
    every other: Point {
      if touch(one.x, one.y, other.x, other.y)
          and number_at(numbers, one) > 0
          and is_marked(marks, other) {
        number_at(numbers, other) == number_at(numbers, one)
      }
    }
  }
}

// Whether the only change is that some marked pixels which had no number now have this one.
spec fn only_adds(marks: Grid<Bool>, before: Grid<u32>, after: Grid<u32>, number: Int) -> Bool {
  after.width == before.width and after.height == before.height and every point: Point {
    number_at(after, point) == number_at(before, point)
      or (number_at(before, point) == 0
        and number_at(after, point) == number
        and is_marked(marks, point))
  }
}

// Whether every marked pixel that touches this one has a number.
spec fn is_spread_from(marks: Grid<Bool>, numbers: Grid<u32>, point: Point) -> Bool {
  every other: Point {
    if touch(point.x, point.y, other.x, other.y) and is_marked(marks, other) {
      number_at(numbers, other) > 0
    }
  }
}

// Whether pixels that have one number are linked.
spec fn are_linked(marks: Grid<Bool>, numbers: Grid<u32>) -> Bool {
  every one: Point {
    every other: Point {
      if number_at(numbers, one) > 0 and number_at(numbers, one) == number_at(numbers, other) {
        is_linked(marks, one, other)
      }
    }
  }
}

// Whether the pixels that have just been numbered touch `point`, and are the ones added to
// `pending`.
spec fn is_step(
  marks: Grid<Bool>,
  point: Point,
  number: Int,
  before: Grid<u32>,
  after: Grid<u32>,
  was_pending: [Point],
  pending: [Point],
) -> Bool {
  only_adds(marks, before, after, number)
    and every other in was_pending { pending.has(other) }
    and every other in pending { was_pending.has(other) or number_at(after, other) == number }
    and every other: Point {
      if number_at(after, other) != number_at(before, other) {
        touch(point.x, point.y, other.x, other.y) and pending.has(other)
      }
    }
}

// Whether a number has spread from `first` as far as it can.
spec fn is_spread(
  marks: Grid<Bool>,
  before: Grid<u32>,
  after: Grid<u32>,
  first: Point,
  number: Int,
  feature: Feature,
) -> Bool {
  only_adds(marks, before, after, number)
    and is_extent(after, number, feature)
    and every point: Point {
      if number_at(after, point) == number {
        is_linked(marks, first, point) and is_spread_from(marks, after, point)
      }
    }
}

// Whether the features that have been found so far are right.
spec fn is_sound(marks: Grid<Bool>, numbers: Grid<u32>, all: [Feature]) -> Bool {
  numbers.width == marks.width
    and numbers.height == marks.height
    and every point: Point {
      number_at(numbers, point) <= all.size
        and (number_at(numbers, point) == 0 or is_marked(marks, point))
    }
    and every index, feature in all { is_extent(numbers, index + 1, feature) }
    and is_closed(marks, numbers)
    and are_linked(marks, numbers)
}

proof fn stays_sound(
  marks: Grid<Bool>,
  before: Grid<u32>,
  after: Grid<u32>,
  all: [Feature],
  feature: Feature,
  first: Point,
) {
  require is_sound(marks, before, all),
    is_spread(marks, before, after, first, all.size + 1, feature)
  claim is_sound(marks, after, all + [feature])

  prove every one: Point {
    every other: Point {
      if number_at(after, one) == all.size + 1 and number_at(after, other) == all.size + 1 {
        is_linked(marks, one, other)
      }
    }
  } by {
    links_meet(marks, first, one, other)
  }
}

proof fn sound_describes(marks: Grid<Bool>, found: Features) {
  require is_sound(marks, found.numbers, found.all)
  require every point: Point {
    if is_marked(marks, point) { number_at(found.numbers, point) > 0 }
  }

  claim describes(found, marks)

  prove every one: Point {
    every other: Point {
      if is_marked(marks, one) and is_linked(marks, one, other) {
        number_at(found.numbers, one) == number_at(found.numbers, other)
      }
    }
  } by {
    linked_have_one_number(marks, found.numbers, one, other)
  }
}

proof fn chain_links(marks: Grid<Bool>, chain: Chain, from: Point, to: Point) {
  require leads(marks, chain.points, from, to)
  claim is_linked(marks, from, to)
}

pub proof fn links_itself(marks: Grid<Bool>, point: Point) {
  require is_marked(marks, point)
  claim is_linked(marks, point, point)

  chain_links(marks, Chain { points: [point] }, point, point)
}

pub proof fn link_grows(marks: Grid<Bool>, from: Point, to: Point, next: Point) {
  require is_linked(marks, from, to), touch(to.x, to.y, next.x, next.y), is_marked(marks, next)
  claim is_linked(marks, from, next)

  prove every chain: Chain {
    if leads(marks, chain.points, from, to) { is_linked(marks, from, next) }
  } by {
    chain_links(marks, Chain { points: chain.points + [next] }, from, next)
  }
}

// What's linked to one pixel of a chain is linked to them all.
pub proof fn link_follows(marks: Grid<Bool>, from: Point, points: [Point], start: Int, end: Int) {
  require is_unbroken(points), every point in points { is_marked(marks, point) }
  require 0 <= start < points.size, 0 <= end < points.size, is_linked(marks, from, points[start])
  claim is_linked(marks, from, points[end])
  decreases (end - start).abs()

  if start != end {
    before = if start < end { end - 1 } else { end + 1 }
    link_follows(marks, from, points, start, before)
    link_grows(marks, from, points[before], points[end])
  }
}

pub proof fn links_meet(marks: Grid<Bool>, first: Point, one: Point, other: Point) {
  require is_linked(marks, first, one), is_linked(marks, first, other)
  claim is_linked(marks, one, other)

  prove every chain: Chain {
    if leads(marks, chain.points, first, one) { is_linked(marks, one, first) }
  } by {
    links_itself(marks, one)
    link_follows(marks, one, chain.points, chain.points.size - 1, 0)
  }

  prove every chain: Chain {
    if leads(marks, chain.points, first, other) { is_linked(marks, one, other) }
  } by {
    link_follows(marks, one, chain.points, 0, chain.points.size - 1)
  }
}

proof fn chain_has_one_number(marks: Grid<Bool>, numbers: Grid<u32>, points: [Point], end: Int) {
  require is_closed(marks, numbers),
    is_unbroken(points),
    every point in points { is_marked(marks, point) }
  require 0 <= end < points.size, number_at(numbers, points[0]) > 0
  claim number_at(numbers, points[end]) == number_at(numbers, points[0])
  decreases end

  if end > 0 { chain_has_one_number(marks, numbers, points, end - 1) }
}

proof fn linked_have_one_number(marks: Grid<Bool>, numbers: Grid<u32>, one: Point, other: Point) {
  require is_closed(marks, numbers), is_linked(marks, one, other), number_at(numbers, one) > 0
  claim number_at(numbers, other) == number_at(numbers, one)

  prove every chain: Chain {
    if leads(marks, chain.points, one, other) {
      number_at(numbers, other) == number_at(numbers, one)
    }
  } by {
    chain_has_one_number(marks, numbers, chain.points, chain.points.size - 1)
  }
}
