import ./drawings { drawn_overlap, drawn_seam }
import ./overlap { Cell }

test "a feature that runs out of both sides of the overlap is refused" {
  expect minimum_cut(drawn_overlap("000#0 #0#0# 0#000")) fails Blocked { at: Point { x: 4, y: 1 } }
}

test "a feature that fills the overlap comes from the picture that has the rest of it" {
  expect minimum_cut(drawn_overlap("###9")).flat() == drawn_seam("LLL.").flat()
  expect minimum_cut(drawn_overlap("9###")).flat() == drawn_seam("L...").flat()
}

test "a feature blocks the way just when the search finds no seam" {
  for marks in 0..1 << 12 {
    overlap =
      Grid.filled_by(4, 3, (x, y) => Cell { score: 1, is_marked: (marks >> (4 * y + x)) % 2 == 1 })
    expect (blocking_feature(overlap) is none) == (search(overlap) is not none)
  }
}

test "the cheapest seam gives way to a pin" {
  expect minimum_cut(drawn_overlap("009#9")).flat() == drawn_seam("L....").flat()
  expect minimum_cut(drawn_overlap("009L9")).flat() == drawn_seam("LLLL.").flat()
}
