// These tests call the real C code, in its sandbox.

test "a score is the difference in brightness, whichever picture is brighter" (
  pairs: List<(u16, u16)>,
) {
  expect Legacy.score(pairs.map(pair => pair.0), pairs.map(pair => pair.1))
    == pairs.map(pair => (Int(pair.0) - Int(pair.1)).abs()).map(difference => u16(difference))
}

test "the seam follows a valley of low scores" {
  scores: List<u16> = [
    0, 0, 9, 9,
    9, 0, 0, 9,
    9, 9, 0, 1,
  ]
  expect Legacy.trace_seam(scores, 4, 3) == Trace { splits: [1, 2, 3], cost: 1 }
}

test "the highest scores don't overflow" {
  expect Legacy.trace_seam(List.filled(40_000, u16(65_535)), 1, 40_000).cost == 40_000 * 2 * 65_535
}

// What a downward seam costs, or none if it moves more than one column between rows.
fn downward_cost(scores: [u16], width: Int, splits: [Int]) -> Int? {
  var cost = 0
  for y, split in splits {
    cost += Int(scores[y * width + max(split - 1, 0)]) + scores[y * width + min(split, width - 1)]
    if y == 0 or split == splits[y - 1] { continue }
    if (split - splits[y - 1]).abs() > 1 { return none }
    x = min(split, splits[y - 1])
    cost += Int(scores[(y - 1) * width + x]) + scores[y * width + x]
  }

  cost
}

test "no downward seam is cheaper than the traced one" (cells: [u8; 16]) {
  width = each(1..=4)
  height = each(1..=4)
  scores = cells[..width * height].map(cell => u16(cell))
  traced = Legacy.trace_seam(scores, width, height)
  expect downward_cost(scores, width, traced.splits) == traced.cost

  for choice in 0..(width + 1).pow(height) {
    splits = List.filled_by(height, y => choice / (width + 1).pow(y) % (width + 1))
    if downward_cost(scores, width, splits) is some(cost) { expect traced.cost <= cost }
  }
}
