import random
import ./drawings { drawn_marks }
import ./samples { listed_features, random_marks }

test "pixels that touch, even at a corner, are one feature" {
  found = find(drawn_marks("#.#.# .#... ....#"))
  expect found.numbers.flat() == [1, 0, 1, 0, 2, 0, 1, 0, 0, 0, 0, 0, 0, 0, 3]
  expect found.all[0] == Feature {
    left: Point { x: 0, y: 0 },
    right: Point { x: 2, y: 0 },
    top: Point { x: 0, y: 0 },
    bottom: Point { x: 1, y: 1 },
  }
}

test "each feature has its own number, and its furthest pixels" (seed: u32) {
  var rng = random.new(seed)
  marks = random_marks(edit rng, 9, 7, each(0, 25, 45, 100))
  found = find(marks)
  listed = listed_features(marks)
  expect found.all.size == listed.size
  expect found.numbers.flat().map(number => number > 0) == marks.flat()
  for points in listed {
    number = found.numbers.at(points[0].x, points[0].y)
    expect points.all(point => found.numbers.at(point.x, point.y) == number)
    Feature { left, right, top, bottom } = found.all[number - 1]
    expect [left, right, top, bottom].all(point => points.has(point))
    expect points.all(point => left.x <= point.x <= right.x and top.y <= point.y <= bottom.y)
  }
}
