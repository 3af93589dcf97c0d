import ./drawings { drawn_overlap }
import ./pinned_search { search }
import ./samples { maximum_flow, pinned_overlap, unpinned_distances }

// A flow along one row, given as what each cell gets from the west.
fn eastward(amounts: [Int]) -> Flow {
  Grid.filled_by(amounts.size, 1, (x, _) => [amounts[x], 0, 0, 0])
}

test "only what gets through to the right counts" {
  overlap = drawn_overlap("4412")
  expect is_flow_bound(overlap, eastward([0, 8, 5, 3]), 3)
  expect not is_flow_bound(overlap, eastward([0, 8, 5, 3]), 4)
}

test "a flow that overfills a link, or comes from outside, shows nothing" {
  expect not is_flow_bound(drawn_overlap("4412"), eastward(each([0, 4, 4, 4], [1, 3, 3, 3])), 0)
}

test "the search's flow shows just the cheapest seam's cost" (seed: u32) {
  overlap = pinned_overlap(seed, 9, 8, each(0, 15, 35))
  cheapest = maximum_flow(overlap) else panic("no seam is legal")
  flow = search(overlap, unpinned_distances(overlap)).flow
  expect is_flow_bound(overlap, flow, cheapest) and not is_flow_bound(overlap, flow, cheapest + 1)
}
