import ./drawings { placed_at }

test "the mosaic has every tier's rows, and the columns that all of the tiers share" {
  wall = Wall.new([
    [placed_at(-5, -1, 4, 5), placed_at(-2, 0, 4, 5)],
    [placed_at(-4, 2, 9, 3)],
    [placed_at(-6, 3, 5, 4), placed_at(-2, 3, 3, 3)],
  ])
  expect (wall.left, wall.top, wall.width, wall.height) == (-4, 0, 5, 6)
  expect (wall.start(1), wall.end(1), wall.dropped(2), wall.picture_count()) == (2, 5, 2, 5)
  expect wall.pixel(0, 0, 0) == Pixel.gray(11)
  expect wall.pixel(2, 4, 3) == Pixel.gray(14)
  expect wall.pixel(4, 3, 5) == Pixel.gray(21)
}

test "the limits on pictures are for the whole wall" {
  first = placed_at(0, 0, 4, 2)
  expect Wall.new([]) fails :too_few
  expect Wall.new([[]]) fails :too_few
  expect Wall.new([[first]]) fails :too_few
  expect Wall.new([List.filled(65_536, first)]) fails :too_many
  expect Wall.new([List.filled(65_535, first), [first]]) fails :too_many
}

test "a tier that's out of place is named" {
  first = placed_at(0, 0, 4, 3)
  expect Wall.new([[first], [placed_at(0, 1, 4, 3, max_sample: 254)]]) fails :different_format(2)
  expect Wall.new([[first], [placed_at(0, 0, 4, 4)]]) fails :out_of_order(2)
  expect Wall.new([[first], [placed_at(0, 1, 4, 2)]]) fails :out_of_order(2)
  expect Wall.new([[first], [placed_at(0, 3, 4, 2)]]) fails :no_overlap(2)
  expect Wall.new([[placed_at(0, -1, 0, 3)], [first]]) fails :no_shared_columns(1)
  expect Wall.new([[first], [placed_at(4, 1, 4, 3)]]) fails :no_shared_columns(2)
  expect Wall.new([
    [first],
    [placed_at(3, 1, 4, 3)],
    [placed_at(4, 2, 4, 3)],
  ]) fails :no_shared_columns(3)
}

test "pictures keep their numbers in a lower tier's problems" {
  expect Wall.new([
    [placed_at(0, 0, 4, 3)],
    [placed_at(0, 1, 2, 3), placed_at(2, 1, 2, 3)],
  ]) fails :not_a_strip(2, :no_overlap(3))
}
