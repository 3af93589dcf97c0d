// Joins each tier's pictures, and then the tiers from the top down, each to the mosaic so far.
//
// An overlap between tiers is turned on its side. Its columns are the mosaic's rows, its left is
// the mosaic so far, and its right is the new tier.
part tier_rules, proofs/tiers

import ./cut { minimum_cut }
import ./features {
  Feature, Features, describes, is_extent, is_linked, is_marked, link_follows, link_grows,
  links_itself, links_meet, number_at, surrounds,
}
import ./grid { Chain, Grid, Point, touch }
import ./mosaic { Join, Sources, Stage, compare, is_right_of, keeps_features_whole }
import ./old_search
import ./overlap { Cell, Overlap, Seam, Side, legal }
import ./picture { Picture, Pixel }
import ./wall { Wall }

pub data Joined {
  picture: Picture,
  sources: Sources,
  picture_joins: List<List<Join>>,  // for each tier
  tier_joins: List<Join>,
}

// No picture holds the feature at this pixel. If there's one tier, `index` is the picture that
// can't be joined on.
pub data Refusal { at: Point, index: Int? }

// One tier's pictures, joined. The map has the tier's rows and the mosaic's columns, and counts
// pictures across the whole wall.
data Layer { sources: Sources, joins: List<Join> }

// `marks` is true at each pixel of the mosaic that's part of a protected feature.
pub fn assemble(wall: Wall, marks: Grid<Bool>) -> Joined {
  require marks.width == wall.width, marks.height == wall.height
  claim if succeeds {
    result.picture.format == wall.format and is_copied(wall, result.picture.pixels, result.sources)
  }

  claim if succeeds { keeps_features_whole(marks, result.sources, wall.width) }
  claim if fails refusal { is_unheld(wall, marks, refusal.at) }

  if wall.tiers.size == 1 { assemble_strip(wall, marks) } else { assemble_tiers(wall, marks) }
}

// A lone tier has to hold every feature, so there's no need to tell them apart.
fn assemble_strip(wall: Wall, marks: Grid<Bool>) -> Joined {
  require wall.tiers.size == 1
  require marks.width == wall.width, marks.height == wall.height
  claim if succeeds {
    result.picture.format == wall.format and is_copied(wall, result.picture.pixels, result.sources)
  }

  claim if succeeds { keeps_features_whole(marks, result.sources, wall.width) }
  claim if fails refusal { is_unheld(wall, marks, refusal.at) }

  made = mosaic.assemble(wall.tiers[0].strip, marks) catch refusal {
    proof blocked_is_unheld(wall, marks, refusal)
    fail Refusal { at: refusal.at, index: refusal.index }
  }

  Joined {
    picture: take made.picture,
    sources: take made.sources,
    picture_joins: [take made.joins],
    tier_joins: [],
  }
}

fn assemble_tiers(wall: Wall, marks: Grid<Bool>) -> Joined {
  require marks.width == wall.width, marks.height == wall.height
  claim if succeeds {
    result.picture.format == wall.format and is_copied(wall, result.picture.pixels, result.sources)
  }

  claim if succeeds { keeps_features_whole(marks, result.sources, wall.width) }
  claim if fails refusal { is_unheld(wall, marks, refusal.at) }

  found = features.find(marks)
  proof found_is_exact(wall, marks, found)
  for index, feature in found.all {
    if not any_holds(wall, wall.tiers.size, feature) {
      proof no_tier_holds(wall, marks, found, index)
      fail Refusal { at: feature.top, index: none }
    }
  }

  top = join_pictures(wall, proof_only(marks), found, 0)
  var sources = Grid.filled_by(wall.width, wall.height, (x, y) => {
    if y < wall.end(0) { top.sources.at(x, y) } else { 0 }
  })

  proof first_layer_is_whole(wall, marks, top.sources, sources)
  var picture_joins: List<List<Join>> = [top.joins], tier_joins = List<Join>()
  for tier in 1..wall.tiers.size {
    invariant is_drawn_from(wall, tier, sources) and keeps_held_whole(wall, marks, tier, sources)

    layer = join_pictures(wall, proof_only(marks), found, tier)
    picture_joins.push(layer.joins)
    tier_joins.push(join_tier(wall, proof_only(marks), found, tier, layer.sources, edit sources))
  }

  proof all_are_whole(wall, marks, found, sources)
  pixels = Grid.filled_by(wall.width, wall.height, (x, y) => wall.pixel(sources.at(x, y), x, y))
  Joined { picture: Picture { format: wall.format, pixels }, sources, picture_joins, tier_joins }
}

// Whether a feature lies wholly within a tier's rows, and the columns of one of its pictures.
fn holds(wall: Wall, tier: Int, feature: Feature) -> Bool {
  claim result == spans(wall, tier, feature)

  wall.start(tier) <= feature.top.y
    and feature.bottom.y < wall.end(tier)
    and wall.tiers[tier].strip.pictures.any(placed => {
      placed.x <= wall.left + feature.left.x and wall.left + feature.right.x < placed.right()
    })
}

// Whether any of the first `count` tiers holds a feature.
fn any_holds(wall: Wall, count: Int, feature: Feature) -> Bool {
  require 0 <= count <= wall.tiers.size
  claim result == any tier in 0..count { spans(wall, tier, feature) }

  for tier in 0..count {
    if holds(wall, tier, feature) { return true }
  }

  false
}

// Joins a tier at its full width, round just the features that it holds.
fn join_pictures(wall: Wall, marks: ProofOnly<Grid<Bool>>, found: Features, tier: Int) -> Layer {
  require 0 <= tier < wall.tiers.size
  proved require is_exact(wall, marks, found)
  claim is_layer(wall, marks, tier, result.sources)

  strip = wall.tiers[tier].strip
  (dropped, start) = (wall.dropped(tier), wall.start(tier))
  held = Grid.filled_by(strip.width, strip.height, (x, y) => {
    found.at(x - dropped, start + y) is some(feature) and holds(wall, tier, feature)
  })

  made = mosaic.assemble(strip, held) catch _ {
    panic("a tier couldn't keep a feature that it holds")
  }

  sources = Grid.filled_by(wall.width, strip.height, (x, y) => {
    u16(wall.tiers[tier].first + made.sources.at(dropped + x, y))
  })

  proof strip_makes_layer(wall, marks, tier, held, made.sources, sources)
  Layer { sources, joins: made.joins }
}

// Adds a tier, whose map is `layer`, to a mosaic of those above it.
fn join_tier(
  wall: Wall,
  marks: ProofOnly<Grid<Bool>>,
  found: Features,
  tier: Int,
  layer: Sources,
  edit sources: Sources,
) -> Join {
  require 1 <= tier < wall.tiers.size
  proved require is_exact(wall, marks, found), is_layer(wall, marks, tier, layer)
  proved require is_drawn_from(wall, tier, sources), keeps_held_whole(wall, marks, tier, sources)
  claim is_drawn_from(wall, tier + 1, sources) and keeps_held_whole(wall, marks, tier + 1, sources)

  spec before = sources
  overlap = overlap_with(wall, marks, found, tier, layer, sources)
  seam = minimum_cut(overlap) catch _ {
    panic("a feature that's held runs through a whole overlap")
  }

  paint(edit sources, seam, wall.start(tier), layer)
  old_seam = old_search.downward_seam(overlap)
  spec stage = Stage { before, overlap, old_seam, new_seam: seam, after: sources }
  proof join_stays_whole(wall, marks, tier, layer, stage)
  compare(overlap, old_seam, seam)
}

// Scores a tier against the mosaic so far, in the rows that both cover.
fn overlap_with(
  wall: Wall,
  marks: ProofOnly<Grid<Bool>>,
  found: Features,
  tier: Int,
  layer: Sources,
  sources: Sources,
) -> Overlap {
  require 1 <= tier < wall.tiers.size
  proved require is_exact(wall, marks, found)
  claim is_protected(wall, marks, tier, result)

  start = wall.start(tier)
  depth = wall.end(tier - 1) - start
  scored = old_search.score(
    Grid.filled_by(depth, wall.width, (row, x) => {
      wall.pixel(sources.at(x, start + row), x, start + row).brightness()
    }),
    Grid.filled_by(depth, wall.width, (row, x) => {
      wall.pixel(layer.at(x, row), x, start + row).brightness()
    }),
    Grid.filled_by(depth + 2, wall.width, (_, _) => false),
  )

  Grid.filled_by(scored.width, scored.height, (row, x) => {
    protected(wall, marks, found, tier, Point { x, y: start - 1 + row }, scored.at(row, x).score)
  })
}

// A side that doesn't hold a feature can't show it from one picture, so it mustn't have any of it.
// If neither does, the feature is left for a later tier.
fn protected(
  wall: Wall,
  marks: ProofOnly<Grid<Bool>>,
  found: Features,
  tier: Int,
  point: Point,
  score: u16,
) -> Cell {
  require 0 <= tier < wall.tiers.size
  claim if is_exact(wall, marks, found) { protects(wall, marks, tier, point, result) }
  claim result.score == score

  feature = found.at(point.x, point.y)
  is_above = feature is some(marked) and any_holds(wall, tier, marked)
  is_below = feature is some(marked) and holds(wall, tier, marked)
  pin: Side? = if is_above == is_below { none } else if is_above { :left } else { :right }
  Cell { score, is_marked: is_above or is_below, pin }
}

// Copies all of a layer that's below a seam. The layer begins at row `start`, just after the
// margin.
fn paint(edit sources: Sources, seam: Seam, start: Int, layer: Sources) {
  require layer.width == sources.width, seam.height == sources.width
  require 0 <= start <= sources.height - layer.height
  claim is_painted(old sources, seam, start, layer, sources)

  for row in 0..layer.height {
    for x in 0..layer.width {
      invariant sources.width == old sources.width and sources.height == old sources.height
      invariant every y in 0..sources.height {
        every column in 0..sources.width {
          is_done = start <= y and (y < start + row or (y == start + row and column < x))
          sources.at(column, y)
            == if is_done and is_right_of(seam, y - start + 1, column) {
              layer.at(column, y - start)
            } else {
              (old sources).at(column, y)
            }
        }
      }

      if is_right_of(seam, row + 1, x) { sources.set(x, start + row, layer.at(x, row)) }
    }
  }
}
