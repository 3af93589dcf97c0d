// Random inputs for tests, and slow, plain ways to work out the answers.
import graph
import random
import ./grid { Grid, Point }
import ./overlap { Cell, Overlap, Side, cost, is_legal }
import ./picture { Format, Pixel }
import ./search { search }

pub fn random_pixel(edit rng: random.Rng, format: Format) -> Pixel {
  samples = List.filled_by(3, _ => u16(rng.below(Int(format.max_sample) + 1)))
  match format.kind {
    :gray => Pixel.gray(samples[0])
    :color => Pixel { red: samples[0], green: samples[1], blue: samples[2] }
  }
}

pub fn random_marks(
  edit rng: random.Rng,
  width: Size,
  height: Size,
  percent_marked: Int,
) -> Grid<Bool> {
  flags = List.filled_by(width * height, _ => rng.below(100) < percent_marked)
  Grid.filled_by(width, height, (x, y) => flags[y * width + x])
}

// Lists each feature's pixels, by merging every group that a marked pixel touches.
pub fn listed_features(marks: Grid<Bool>) -> List<List<Point>> {
  var groups = List<List<Point>>()
  for y in 0..marks.height {
    for x in 0..marks.width {
      if not marks.at(x, y) { continue }
      var merged: List<Point> = [Point { x, y }], others = List<List<Point>>()
      for group in groups {
        touches = group.any(point => (point.x - x).abs() <= 1 and (point.y - y).abs() <= 1)
        if touches { merged.extend(group) } else { others.push(group) }
      }

      others.push(merged)
      groups = others
    }
  }

  groups
}

// Adds up the mismatch on both sides of each edge between a pixel that's taken and one that isn't.
// `scores` has its top left pixel at `corner`, and a pixel outside it has the nearest score.
pub fn border_cost(is_taken: Grid<Bool>, scores: Grid<u16>, corner: Point) -> Int {
  var total = 0
  for y in 0..is_taken.height {
    for x in 0..is_taken.width {
      for (next_x, next_y) in [(x + 1, y), (x, y + 1)] {
        if is_taken.has(next_x, next_y) and is_taken.at(next_x, next_y) != is_taken.at(x, y) {
          total += nearest_score(scores, x - corner.x, y - corner.y)
          total += nearest_score(scores, next_x - corner.x, next_y - corner.y)
        }
      }
    }
  }

  total
}

fn nearest_score(scores: Grid<u16>, x: Int, y: Int) -> u16 {
  scores.at(x.clamp(0, scores.width - 1), y.clamp(0, scores.height - 1))
}

pub fn random_overlap(seed: u32, width: Size, height: Size, percent_marked: Int) -> Overlap {
  var rng = random.new(seed)
  top_score = [2, 10, 65_536][seed % 3]  // With few scores, many seams tie.
  cells = List.filled_by(width * height, _ => {
    Cell { score: u16(rng.below(top_score)), is_marked: rng.below(100) < percent_marked }
  })

  Grid.filled_by(width, height, (x, y) => cells[y * width + x])
}

// Most of its features are pinned, and it has a legal seam.
pub fn pinned_overlap(seed: u32, width: Size, height: Size, percent_marked: Int) -> Overlap {
  var rng = random.new(seed)
  var overlap = random_overlap(seed, width, height, percent_marked)
  for points in listed_features(
    Grid.filled_by(width, height, (x, y) => overlap.at(x, y).is_marked)
  ) {
    is_left = points.any(point => point.x == 0)
    is_right = points.any(point => point.x == width - 1)
    choice = if is_left { 0 } else if is_right { 1 } else { rng.below(3) }
    pin: Side? = if choice == 0 { :left } else if choice == 1 { :right } else { none }
    for Point { x, y } in points {
      score = overlap.at(x, y).score
      cell = if is_left and is_right {
        Cell { score, is_marked: false }
      } else {
        Cell { score, is_marked: true, pin }
      }

      overlap.set(x, y, cell)
    }
  }

  overlap
}

// Tries every way to share out the cells, and returns the least that a legal one costs.
pub fn cheapest_of_all(overlap: Overlap) -> Int? {
  (inner, height) = (overlap.width - 2, overlap.height)
  costs = List.filled_by(1 << (inner * height), choice => choice).filter_map(choice => {
    seam = Grid.filled_by(inner + 2, height, (x, y) => {
      is_left = x == 0 or (x <= inner and (choice >> (y * inner + x - 1)) % 2 == 0)
      if is_left { Side.left } else { Side.right }
    })

    if is_legal(overlap, seam) { cost(overlap, seam) } else { none }
  })

  costs.min()
}

// The textbook method, on a graph with a node for each cell, and one node for each margin and
// the cells that are pinned to it.
pub fn maximum_flow(overlap: Overlap) -> Int? {
  uncuttable: u32 = 1_000_000_000
  var edges = List<(Int, Int)>(), capacities = List<u32>()
  for y in 0..overlap.height {
    for x in 0..overlap.width {
      for (dx, dy) in [(1, 0), (0, 1), (1, 1), (-1, 1)] {
        if not overlap.has(x + dx, y + dy) { continue }
        (one, other) = (overlap.at(x, y), overlap.at(x + dx, y + dy))
        is_tied = one.is_marked and other.is_marked
        if not is_tied and dx != 0 and dy != 0 { continue }
        edges.push((node(overlap, x, y), node(overlap, x + dx, y + dy)))
        capacities.push(if is_tied { uncuttable } else { u32(one.score) + other.score })
      }
    }
  }

  network = graph.Network.undirected(overlap.width * overlap.height, edges) else panic("bad node")
  total = network.max_flow(0, overlap.width - 1, capacities).total
  if total < uncuttable { total } else { none }
}

fn node(overlap: Overlap, x: Int, y: Int) -> Int {
  if overlap.at(x, y).pin is some(side) {
    return if side == :left { 0 } else { overlap.width - 1 }
  }

  if x == 0 or x == overlap.width - 1 { x } else { y * overlap.width + x }
}

// What the search that takes no notice of pins hands on to the one that does.
pub fn unpinned_distances(overlap: Overlap) -> Grid<Int> {
  search(overlap)?.distances else panic("no seam was found")
}
