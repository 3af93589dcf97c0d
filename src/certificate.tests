import ./drawings { drawn_overlap }
import ./search { search }

test "the search's distances show that its cost is a bound, and no higher one" {
  overlap = drawn_overlap("9#199 99#29 99#39")
  distances = search(overlap)?.distances else panic("no seam was found")
  expect is_lower_bound(overlap, distances, 7)
  expect not is_lower_bound(overlap, distances, 8)
}

test "distances that rise faster than an edge costs are rejected" {
  overlap = drawn_overlap("111 111")
  expect is_lower_bound(overlap, Grid.filled_by(6, 3, (_, y) => 2 * y), 4)
  expect not is_lower_bound(overlap, Grid.filled_by(6, 3, (_, y) => 3 * y), 6)
}

test "distances that miss a sideways short cut are rejected" {
  overlap = drawn_overlap("009 900")
  straight_down = Grid.filled_by(6, 3, (x, y) => if y == 0 or (x, y) == (1, 1) { 0 } else { 9 })
  expect not is_lower_bound(overlap, straight_down, 9)
}
