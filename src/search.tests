import graph
import random
import ./drawings { drawn_overlap, drawn_seam }
import ./overlap { Cell, cost, is_legal }

fn found_seam(overlap: Overlap) -> Seam { search(overlap)?.seam else panic("no seam was found") }

test "a seam goes sideways and upward round hooked features" {
  overlap = drawn_overlap("""
    0000000
    #####00
    0000#00
    0#00#00
    0#00000
    0######
    0000000
    """)
  seam = found_seam(overlap)
  expect is_legal(overlap, seam) and cost(overlap, seam) == 0
  expect seam.at(4, 3) == :left and seam.at(1, 3) == :right
}

test "a diagonal line of marks can't be crossed" {
  expect search(drawn_overlap(each("#00 0#0 00#", "00# 0#0 #00"))) is none
}

test "a seam may touch a corner where marks meet" {
  overlap = drawn_overlap("9#099 99#09 99#09")
  expect found_seam(overlap).flat() == drawn_seam("LL... LLL.. LLL..").flat()
}

test "where the pictures agree, the seam is straight" {
  seam = found_seam(drawn_overlap("000000 000000 000000 000000"))
  for y in 1..4 {
    for x in 0..6 { expect seam.at(x, y) == seam.at(x, 0) }
  }
}

fn random_overlap(seed: u32, width: Size, height: Size, percent_marked: Int) -> Overlap {
  var rng = random.new(seed)
  top_score = [2, 10, 65_536][seed % 3]  // With few scores, many seams tie.
  cells = List.filled_by(width * height, _ => {
    Cell { score: u16(rng.below(top_score)), is_marked: rng.below(100) < percent_marked }
  })

  Grid.filled_by(width, height, (x, y) => cells[y * width + x])
}

// Returns the cost of the seam that the search finds, which has to be legal.
fn found_cost(overlap: Overlap) -> Int? {
  seam = (try search(overlap)).seam
  expect is_legal(overlap, seam)
  cost(overlap, seam)
}

test "the seam is the cheapest of all the ways to share out the cells" (seed: u32) {
  (inner, height) = each((0, 2), (1, 4), (4, 1), (3, 3))
  overlap = random_overlap(seed, inner + 2, height, each(15, 45))
  costs = List.filled_by(1 << (inner * height), choice => choice).filter_map(choice => {
    seam = Grid.filled_by(inner + 2, height, (x, y) => {
      is_left = x == 0 or (x <= inner and (choice >> (y * inner + x - 1)) % 2 == 0)
      if is_left { Side.left } else { Side.right }
    })

    if is_legal(overlap, seam) { cost(overlap, seam) } else { none }
  })

  expect found_cost(overlap) == costs.min()
}

// The textbook method, on a graph with a node for each cell, and one node for each margin.
fn maximum_flow(overlap: Overlap) -> Int? {
  uncuttable: u32 = 1_000_000_000
  var edges = List<(Int, Int)>(), capacities = List<u32>()
  for y in 0..overlap.height {
    for x in 0..overlap.width {
      for (dx, dy) in [(1, 0), (0, 1), (1, 1), (-1, 1)] {
        if not overlap.has(x + dx, y + dy) { continue }
        (one, other) = (overlap.at(x, y), overlap.at(x + dx, y + dy))
        is_tied = one.is_marked and other.is_marked
        if not is_tied and dx != 0 and dy != 0 { continue }
        edges.push((node(overlap, x, y), node(overlap, x + dx, y + dy)))
        capacities.push(if is_tied { uncuttable } else { u32(one.score) + other.score })
      }
    }
  }

  network = graph.Network.undirected(overlap.width * overlap.height, edges) else panic("bad node")
  total = network.max_flow(0, overlap.width - 1, capacities).total
  if total < uncuttable { total } else { none }
}

fn node(overlap: Overlap, x: Int, y: Int) -> Int {
  if x == 0 or x == overlap.width - 1 { x } else { y * overlap.width + x }
}

test "the seam costs what a maximum flow carries" (seed: u32) {
  overlap = random_overlap(seed, 14, 17, each(0, 20, 35))
  expect found_cost(overlap) == maximum_flow(overlap)
}
