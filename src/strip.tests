import ./drawings { placed_at }

test "the mosaic has every column, and the rows that all of the pictures share" {
  strip = Strip.new([placed_at(-5, 0, 4, 5), placed_at(-2, 2, 4, 5), placed_at(0, -1, 3, 5)])
  expect (strip.left, strip.top, strip.width, strip.height) == (-5, 2, 8, 2)
  expect (strip.start(1), strip.end(1)) == (3, 7)
  expect strip.pixel(0, 3, 0) == Pixel.gray(23)
  expect strip.pixel(1, 3, 0) == Pixel.gray(0)
  expect strip.pixel(2, 7, 1) == Pixel.gray(42)
}

test "pictures that don't make a strip are refused" {
  first = placed_at(0, 0, 4, 2)
  expect Strip.new([]) fails :empty
  expect Strip.new([first, placed_at(2, 0, 4, 2, max_sample: 254)]) fails :different_format(2)
  expect Strip.new([first, placed_at(0, 0, 5, 2)]) fails :out_of_order(2)
  expect Strip.new([first, placed_at(1, 0, 3, 2)]) fails :out_of_order(2)
  expect Strip.new([first, placed_at(3, 0, 2, 2), placed_at(5, 0, 2, 2)]) fails :no_overlap(3)
  expect Strip.new([first, placed_at(2, 2, 4, 2)]) fails :no_shared_rows
}
