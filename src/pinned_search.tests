import ./drawings { drawn_overlap, drawn_seam }
import ./overlap { cost, is_legal }
import ./samples { cheapest_of_all, maximum_flow, pinned_overlap, unpinned_distances }

fn found_seam(overlap: Overlap) -> Seam { search(overlap, unpinned_distances(overlap)).seam }

test "a pinned feature is left as an island, where that's cheapest" {
  overlap = drawn_overlap("009999999 009111999 0091L1999 009111999 009999999")
  expect found_seam(overlap).flat()
    == drawn_seam("L........ L........ L...L.... L........ L........").flat()
}

test "a seam winds between features that are pinned to opposite sides" {
  overlap = drawn_overlap("11111 1LLL1 11111 1RRR1 11111")
  seam = found_seam(overlap)
  expect is_legal(overlap, seam) and seam.at(3, 1) == :left and seam.at(1, 3) == :right
}

fn found_cost(overlap: Overlap) -> Int {
  seam = found_seam(overlap)
  expect is_legal(overlap, seam)
  cost(overlap, seam)
}

test "the seam is the cheapest of all the ways to share out the cells" (seed: u32) {
  (inner, height) = each((0, 2), (1, 4), (5, 1), (3, 3), (5, 2))
  overlap = pinned_overlap(seed, inner + 2, height, each(15, 35))
  expect found_cost(overlap) == cheapest_of_all(overlap)
}

test "the seam costs what a textbook maximum flow carries" (seed: u32) {
  overlap = pinned_overlap(seed, 14, 17, each(0, 5, 20, 35))
  expect found_cost(overlap) == maximum_flow(overlap)
}

test "the starting flow leaves no excess, except beside the left's cells" (seed: u32) {
  overlap = pinned_overlap(seed, 14, 17, each(0, 10, 25))
  network = Network.new(overlap, unpinned_distances(overlap))
  for y in 0..overlap.height {
    for x in 1..overlap.width - 1 {
      is_near_left = [-1, 0, 1].any(dy => [-1, 0, 1].any(dx => {
        overlap.has(x + dx, y + dy) and fixed_side(overlap, x + dx, y + dy) == :left
      }))

      excess = network.nodes[y * overlap.width + x].excess
      if overlap.at(x, y).pin is none { expect excess == 0 or (is_near_left and excess > 0) }
    }
  }
}
