import ./drawings { drawn_overlap, drawn_seam }
import ./overlap { cost, is_legal }
import ./samples { cheapest_of_all, maximum_flow, random_overlap }

fn found_seam(overlap: Overlap) -> Seam { search(overlap)?.seam else panic("no seam was found") }

test "a seam goes sideways and upward round hooked features" {
  overlap = drawn_overlap("""
    0000000
    #####00
    0000#00
    0#00#00
    0#00000
    0######
    0000000
    """)
  seam = found_seam(overlap)
  expect is_legal(overlap, seam) and cost(overlap, seam) == 0
  expect seam.at(4, 3) == :left and seam.at(1, 3) == :right
}

test "a diagonal line of marks can't be crossed" {
  expect search(drawn_overlap(each("#00 0#0 00#", "00# 0#0 #00"))) is none
}

test "a seam may touch a corner where marks meet" {
  overlap = drawn_overlap("9#099 99#09 99#09")
  expect found_seam(overlap).flat() == drawn_seam("LL... LLL.. LLL..").flat()
}

test "where the pictures agree, the seam is straight" {
  seam = found_seam(drawn_overlap("000000 000000 000000 000000"))
  for y in 1..4 {
    for x in 0..6 { expect seam.at(x, y) == seam.at(x, 0) }
  }
}

// Returns the cost of the seam that the search finds, which has to be legal.
fn found_cost(overlap: Overlap) -> Int? {
  seam = (try search(overlap)).seam
  expect is_legal(overlap, seam)
  cost(overlap, seam)
}

test "the seam is the cheapest of all the ways to share out the cells" (seed: u32) {
  (inner, height) = each((0, 2), (1, 4), (4, 1), (3, 3))
  overlap = random_overlap(seed, inner + 2, height, each(15, 45))
  expect found_cost(overlap) == cheapest_of_all(overlap)
}

test "the seam costs what a maximum flow carries" (seed: u32) {
  overlap = random_overlap(seed, 14, 17, each(0, 20, 35))
  expect found_cost(overlap) == maximum_flow(overlap)
}
