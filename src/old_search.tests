import ./drawings { drawn_overlap, drawn_seam }
import ./overlap { is_legal }

test "the margins repeat the scores beside them, and have their own marks" {
  left = Grid.filled_by(2, 2, (x, y) => u16(4 * y + 3 * x))
  right = Grid.filled_by(2, 2, (_, _) => u16(4))
  marks = Grid.filled_by(4, 2, (x, y) => x == 0 and y == 1)
  expect score(left, right, marks).flat() == drawn_overlap("4411 #033").flat()
}

test "the old seam cuts through a feature that lies in its way" {
  overlap = drawn_overlap("990099 99##99 990099")
  expect downward_seam(overlap).flat() == drawn_seam("LLL... LLL... LLL...").flat()
  expect not is_legal(overlap, downward_seam(overlap))
}

// downward_seam panics if the two costs differ.
test "where nothing is marked, the old seam is legal and costs what C says" (cells: [u16; 20]) {
  width = each(1..=4)
  left = Grid.filled_by(width, 5, (x, y) => cells[y * width + x])
  right = Grid.filled_by(width, 5, (_, _) => u16(9))
  overlap = score(left, right, Grid.filled_by(width + 2, 5, (_, _) => false))
  expect is_legal(overlap, downward_seam(overlap))
}
