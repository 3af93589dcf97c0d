// Joins each tier's pictures, and then the tiers from the top down, each to the mosaic so far.
//
// An overlap between tiers is turned on its side. Its columns are the mosaic's rows, its left is
// the mosaic so far, and its right is the new tier.
part tier_rules, proofs/tiers, proofs/legal_tiers

import ./cut { minimum_cut }
import ./features {
  Feature, Features, describes, feature_at, is_extent, is_linked, is_marked, leads, link_follows,
  link_grows, links_itself, links_meet, number_at, surrounds,
}
import ./grid { Chain, Grid, Point, is_unbroken, touch }
import ./mosaic {
  Join, Sources, Stage, compare, is_join, is_reported, is_right_of, keeps_features_whole, leads_to,
}
import ./old_search
import ./overlap { Cell, Overlap, Seam, Side, legal }
import ./picture { Picture, Pixel }
import ./wall { Wall }

// What went into joining one tier's pictures, which only proofs keep. `held` and `sources` have
// the tier's full width, and `layer` is the part that's joined to the other tiers.
pub spec data StripWork { held: Grid<Bool>, stages: List<Stage>, sources: Sources, layer: Sources }

pub data Joined {
  picture: Picture,
  sources: Sources,
  picture_joins: List<List<Join>>,  // for each tier
  tier_joins: List<Join>,
  strips: ProofOnly<List<StripWork>>,
  stages: ProofOnly<List<Stage>>,
}

// No picture holds the feature at this pixel, so these parts can't be joined.
pub data Refusal { at: Point, parts: Parts }

// Two pictures of a lone tier, of which `first` is numbered from 1, or a wall's tiers.
pub type Parts = pictures(first: Int) | tiers

pub Parts is Shown {
  fn text(self) -> Text {
    match self {
      :pictures(first) => "pictures {first} and {first + 1}"
      :tiers => "the tiers"
    }
  }
}

// One tier's pictures, joined. The map has the tier's rows and the mosaic's columns, and counts
// pictures across the whole wall.
data Layer { sources: Sources, joins: List<Join>, work: ProofOnly<StripWork> }

// `marks` is true at each pixel of the mosaic that's part of a protected feature.
pub fn assemble(wall: Wall, marks: Grid<Bool>) -> Joined {
  require marks.width == wall.width, marks.height == wall.height
  claim if succeeds { follows_the_rules(wall, marks, result) }
  claim if fails refusal { is_unheld(wall, marks, refusal.at) }

  if wall.tiers.size == 1 { assemble_lone_tier(wall, marks) } else { assemble_tiers(wall, marks) }
}

// A lone tier has to hold every feature, so there's no need to tell them apart.
fn assemble_lone_tier(wall: Wall, marks: Grid<Bool>) -> Joined {
  require wall.tiers.size == 1
  require marks.width == wall.width, marks.height == wall.height
  claim if succeeds { follows_the_rules(wall, marks, result) }
  claim if fails refusal { is_unheld(wall, marks, refusal.at) }

  made = mosaic.join_strip(wall.tiers[0].strip, marks) catch obstacle {
    proof blocked_is_unheld(wall, marks, obstacle)

    // Its index counts from 0, so that's the number of the picture before it.
    fail Refusal { at: obstacle.at, parts: :pictures(obstacle.index) }
  }

  proof lone_tier_holds(wall, marks, made.sources)
  spec work = StripWork {
    held: marks,
    stages: made.stages,
    sources: made.sources,
    layer: made.sources,
  }

  prove is_strip_work(wall, marks, 0, work, made.joins)
  Joined {
    picture: take made.picture,
    sources: take made.sources,
    picture_joins: [take made.joins],
    tier_joins: [],
    strips: proof_only([work]),
    stages: proof_only([]),
  }
}

fn assemble_tiers(wall: Wall, marks: Grid<Bool>) -> Joined {
  require marks.width == wall.width, marks.height == wall.height
  claim if succeeds { follows_the_rules(wall, marks, result) }
  claim if fails refusal { is_unheld(wall, marks, refusal.at) }

  found = features.find(marks)
  proof found_is_exact(wall, marks, found)
  for feature in found.all {
    if not any_holds(wall, wall.tiers.size, feature) {
      fail Refusal { at: feature.top, parts: :tiers }
    }
  }

  top = join_pictures(wall, proof_only(marks), found, 0)
  var sources = Grid.filled_by(wall.width, wall.height, (x, y) => {
    if y < wall.end(0) { top.sources.at(x, y) } else { 0 }
  })

  proof first_layer_is_whole(wall, marks, top.sources, sources)
  var strips: ProofOnly<List<StripWork>> = proof_only([top.work])
  var stages: ProofOnly<List<Stage>> = proof_only([])
  var picture_joins: List<List<Join>> = [top.joins], tier_joins = List<Join>()
  for tier in 1..wall.tiers.size {
    // The rows so far are from the tiers so far, and the features that those hold are whole.
    invariant is_drawn_from(wall, tier, sources) and keeps_held_whole(wall, marks, tier, sources)

    // Each join so far is right for the map as it was then.
    invariant stages.size == tier - 1 and strips.size == tier and tier_joins.size == tier - 1
    invariant every i, stage in stages {
      is_tier_join(wall, marks, i + 1, strips[i + 1].layer, stage, tier_joins[i])
    }

    layer = join_pictures(wall, proof_only(marks), found, tier)
    (done, stage) = join_tier(wall, proof_only(marks), found, tier, layer.sources, edit sources)
    tier_joins.push(done)
    strips = proof_only(strips + [layer.work])
    stages = proof_only(stages + [stage])
    picture_joins.push(layer.joins)
  }

  proof all_are_whole(wall, marks, found, sources)
  pixels = Grid.filled_by(wall.width, wall.height, (x, y) => wall.pixel(sources.at(x, y), x, y))
  Joined {
    picture: Picture { format: wall.format, pixels },
    sources,
    picture_joins,
    tier_joins,
    strips,
    stages,
  }
}

// Whether a feature lies wholly within a tier's rows, and the columns of one of its pictures.
fn holds(wall: Wall, tier: Int, feature: Feature) -> Bool {
  claim result == spans(wall, tier, feature)

  wall.start(tier) <= feature.top.y
    and feature.bottom.y < wall.end(tier)
    and wall.tiers[tier].strip.pictures.any(placed => {
      placed.x <= wall.left + feature.left.x and wall.left + feature.right.x < placed.right()
    })
}

// Whether any of the first `count` tiers holds a feature.
fn any_holds(wall: Wall, count: Int, feature: Feature) -> Bool {
  require 0 <= count <= wall.tiers.size
  claim result == any tier in 0..count { spans(wall, tier, feature) }

  for tier in 0..count {
    if holds(wall, tier, feature) { return true }
  }

  false
}

// Joins a tier at its full width, round just the features that it holds.
fn join_pictures(wall: Wall, marks: ProofOnly<Grid<Bool>>, found: Features, tier: Int) -> Layer {
  require 0 <= tier < wall.tiers.size
  proved require is_exact(wall, marks, found)
  claim is_layer(wall, marks, tier, result.sources)
  claim is_strip_work(wall, marks, tier, result.work, result.joins)
    and identical(result.work.layer, result.sources)
  claim are_no_worse(result.joins) and are_old_seams(result.work.stages)

  strip = wall.tiers[tier].strip
  (dropped, start) = (wall.dropped(tier), wall.start(tier))
  held = Grid.filled_by(strip.width, strip.height, (x, y) => {
    found.at(x - dropped, start + y) is some(feature) and holds(wall, tier, feature)
  })

  made = mosaic.join_strip(strip, held) catch _ {
    panic("a tier couldn't keep a feature that it holds")
  }

  sources = Grid.filled_by(wall.width, strip.height, (x, y) => {
    u16(wall.tiers[tier].first + made.sources.at(dropped + x, y))
  })

  proof strip_makes_layer(wall, marks, tier, held, made.sources, sources)
  spec work = StripWork { held, stages: made.stages, sources: made.sources, layer: sources }
  Layer { sources, joins: made.joins, work: proof_only(work) }
}

// Adds a tier, whose map is `layer`, to a mosaic of those above it.
fn join_tier(
  wall: Wall,
  marks: ProofOnly<Grid<Bool>>,
  found: Features,
  tier: Int,
  layer: Sources,
  edit sources: Sources,
) -> (Join, ProofOnly<Stage>) {
  require 1 <= tier < wall.tiers.size
  proved require is_exact(wall, marks, found), is_layer(wall, marks, tier, layer)
  proved require is_drawn_from(wall, tier, sources), keeps_held_whole(wall, marks, tier, sources)
  claim is_drawn_from(wall, tier + 1, sources) and keeps_held_whole(wall, marks, tier + 1, sources)
  claim identical(result.1.before, old sources) and identical(result.1.after, sources)
  claim is_set_up(wall, marks, tier, layer, result.1)
  claim is_tier_join(wall, marks, tier, layer, result.1, result.0)
  claim if result.0.is_old_legal { result.0.new_cost <= result.0.old_cost }
  claim old_search.is_old_seam(result.1.overlap, result.1.old_seam)

  spec before = sources
  overlap = overlap_with(wall, marks, found, tier, layer, sources)
  seam = minimum_cut(overlap) catch _ {
    panic("a feature that's held runs through a whole overlap")
  }

  paint(edit sources, seam, wall.start(tier), layer)
  old_seam = old_search.downward_seam(overlap)
  spec stage = Stage { before, overlap, old_seam, new_seam: seam, after: sources }
  proof join_stays_whole(wall, marks, tier, layer, stage)
  (compare(overlap, old_seam, seam), proof_only(stage))
}

// Scores a tier against the mosaic so far, in the rows that both cover.
fn overlap_with(
  wall: Wall,
  marks: ProofOnly<Grid<Bool>>,
  found: Features,
  tier: Int,
  layer: Sources,
  sources: Sources,
) -> Overlap {
  require 1 <= tier < wall.tiers.size
  proved require is_exact(wall, marks, found)
  require sources.width == wall.width, sources.height == wall.height
  require layer.width == wall.width, layer.height == wall.end(tier) - wall.start(tier)
  claim is_protected(wall, marks, tier, result)
  claim is_scored(wall, tier, sources, layer, result)

  start = wall.start(tier)
  depth = wall.end(tier - 1) - start
  scored = old_search.score(
    Grid.filled_by(depth, wall.width, (row, x) => {
      wall.pixel(sources.at(x, start + row), x, start + row).brightness()
    }),
    Grid.filled_by(depth, wall.width, (row, x) => {
      wall.pixel(layer.at(x, row), x, start + row).brightness()
    }),
    Grid.filled_by(depth + 2, wall.width, (_, _) => false),
  )

  Grid.filled_by(scored.width, scored.height, (row, x) => {
    protected(wall, marks, found, tier, Point { x, y: start - 1 + row }, scored.at(row, x).score)
  })
}

// A side that doesn't hold a feature can't show it from one picture, so it mustn't have any of it.
// If neither does, the feature is left for a later tier.
fn protected(
  wall: Wall,
  marks: ProofOnly<Grid<Bool>>,
  found: Features,
  tier: Int,
  point: Point,
  score: u16,
) -> Cell {
  require 0 <= tier < wall.tiers.size
  claim if is_exact(wall, marks, found) { protects(wall, marks, tier, point, result) }
  claim result.score == score

  feature = found.at(point.x, point.y)
  is_above = feature is some(marked) and any_holds(wall, tier, marked)
  is_below = feature is some(marked) and holds(wall, tier, marked)
  pin: Side? = if is_above == is_below { none } else if is_above { :left } else { :right }
  Cell { score, is_marked: is_above or is_below, pin }
}

// Copies all of a layer that's below a seam. The layer begins at row `start`, just after the
// margin.
fn paint(edit sources: Sources, seam: Seam, start: Int, layer: Sources) {
  require layer.width == sources.width, seam.height == sources.width
  require 0 <= start <= sources.height - layer.height
  claim is_painted(old sources, seam, start, layer, sources)

  for row in 0..layer.height {
    for x in 0..layer.width {
      invariant every y in 0..sources.height {
        every column in 0..sources.width {
          is_done = start <= y and (y < start + row or (y == start + row and column < x))
          sources.at(column, y)
            == if is_done and is_right_of(seam, y - start + 1, column) {
              layer.at(column, y - start)
            } else {
              (old sources).at(column, y)
            }
        }
      }

      if is_right_of(seam, row + 1, x) { sources.set(x, start + row, layer.at(x, row)) }
    }
  }
}
