// Tiers of pictures down the wall, and the rectangle of it that the mosaic shows.
part proofs/wall

import ./picture { Format, Pixel }
import ./strip { Placed, Strip, is_strip }

// The map of sources is a PGM file, whose samples go no higher than this.
pub const max_pictures = 65_535

// Tiers and pictures are counted from 1 here.
pub type Problem =
  | too_few
  | too_many
  | not_a_strip(tier: Int, strip.Problem)
  | different_format(tier: Int)
  | out_of_order(tier: Int)
  | no_overlap(tier: Int)
  | no_shared_columns(tier: Int)

Problem is Shown {
  fn text(self) -> LogLine {
    match self {
      :too_few => "it takes at least two pictures to make a join"
      :too_many => "the map can't tell more than {max_pictures} pictures apart"
      :not_a_strip(n, problem) => "tier {n}: {problem}"
      :different_format(n) =>
        "tier {n} and tier {n - 1} must both be gray or both color, with one maximum"
      :out_of_order(n) => "tier {n} must start and end lower than tier {n - 1} does"
      :no_overlap(n) => "tier {n} shares no row with tier {n - 1}"
      :no_shared_columns(n) => "tier {n} has no column that's in every tier above it"
    }
  }
}

// Pictures have one index across the whole wall, and `first` is that of the tier's first.
pub data Tier { strip: Strip, first: Size }

// The mosaic's top left pixel is at (left, top) on the wall. The methods below count from there.
pub type Wall {
  pub readonly tiers: List<Tier>,
  pub readonly tier_of_picture: List<Size>,
  pub readonly format: Format,
  pub readonly left: Int,
  pub readonly top: Int,
  pub readonly width: Size,
  pub readonly height: Size,
}
  claim @tiers.size >= 1 and @width > 0 and @tier_of_picture.size <= 65_535
  claim is_numbered(@tiers, @tier_of_picture)
  claim every tier in @tiers { tier.strip.format == @format }
  claim every index in 1..@tiers.size { follows(@tiers[index - 1].strip, @tiers[index].strip) }
  claim @top == @tiers[0].strip.top and @top + @height == @tiers[@tiers.size - 1].strip.bottom()
  claim every tier in @tiers {
    @top <= tier.strip.top and tier.strip.bottom() <= @top + @height
  }
  claim every tier in @tiers {
    tier.strip.left <= @left and @left + @width <= tier.strip.right()
  }

  // No column that all of the tiers share is left out.
  claim any tier in @tiers { tier.strip.left == @left }
  claim any tier in @tiers { tier.strip.right() == @left + @width }

spec fn follows(above: Strip, below: Strip) -> Bool {
  above.top < below.top < above.bottom() < below.bottom()
}

// The index after that of a tier's last picture.
pub spec fn after(tier: Tier) -> Int { tier.first + tier.strip.pictures.size }

// Whether the pictures are counted from 0 through the tiers in order, and each has its own tier.
pub spec fn is_numbered(tiers: [Tier], tier_of_picture: [Size]) -> Bool {
  tier_of_picture.size == (if tiers.size == 0 { 0 } else { after(tiers[tiers.size - 1]) })
    and every index, tier in tiers {
      tier.first == (if index == 0 { 0 } else { after(tiers[index - 1]) })
        and after(tier) <= tier_of_picture.size
        and every source in tier.first..after(tier) { tier_of_picture[source] == index }
    }
    and every source, index in tier_of_picture {
      index < tiers.size and tiers[index].first <= source < after(tiers[index])
    }
}

// Whether the rows that one tier's pictures share start and end lower than those of the tier above,
// and overlap them.
pub spec fn is_below(above: [Placed], below: [Placed]) -> Bool {
  any low in below {
    every high in above { high.y < low.y }
  }
    and any high in above {
      every low in below { high.bottom() < low.bottom() }
    }
    and every high in above {
      every low in below { low.y < high.bottom() }
    }
}

// Whether two strips have one format, and the first starts to the left of where the other ends.
pub spec fn matches(one: [Placed], other: [Placed]) -> Bool {
  one.size > 0
    and other.size > 0
    and one[0].picture.format == other[0].picture.format
    and one[0].x < other[other.size - 1].right()
}

// Whether strips of one format are each below the one before, and share a column.
pub spec fn is_wall(groups: [List<Placed>]) -> Bool {
  2 <= groups.sum(pictures => pictures.size) <= 65_535
    and every pictures in groups { is_strip(pictures) }
    and every index in 1..groups.size { is_below(groups[index - 1], groups[index]) }
    and every one in groups {
      every other in groups { matches(one, other) }
    }
}

// Whether each tier has just the pictures of its group.
pub spec fn has_groups(tiers: [Tier], groups: [List<Placed>]) -> Bool {
  tiers.size == groups.size and every index, tier in tiers { tier.strip.pictures == groups[index] }
}

spec fn is_stack(tiers: [Tier]) -> Bool {
  every index in 1..tiers.size { follows(tiers[index - 1].strip, tiers[index].strip) }
    and every one in tiers {
      every other in tiers {
        one.strip.format == other.strip.format and one.strip.left < other.strip.right()
      }
    }
}

// Takes each tier's pictures, from the top.
pub fn Wall.new(take groups: List<List<Placed>>) -> Wall {
  claim if succeeds { has_groups(result.tiers, old groups) }
  claim succeeds == is_wall(old groups)

  count = groups.sum(pictures => pictures.size)
  if count < 2 { fail Problem.too_few }
  if count > max_pictures { fail Problem.too_many }
  var tiers = List<Tier>(), tier_of_picture = List<Size>()
  for index, pictures in take groups {
    invariant tier_of_picture.size == (old groups)[..index].sum(group => group.size)

    first = tier_of_picture.size
    tier_of_picture.grow_by(pictures.size, index)
    row = Strip.new(pictures, first) catch problem { fail Problem.not_a_strip(index + 1, problem) }

    tiers.push(Tier { strip: row, first })
  }

  proof stack_is_wall(tiers, old groups)
  Wall.stacked(tiers, tier_of_picture)
}

fn Wall.stacked(take tiers: List<Tier>, take tier_of_picture: List<Size>) -> Wall {
  proved require 0 < tier_of_picture.size <= 65_535, is_numbered(tiers, tier_of_picture)
  claim if succeeds { result.tiers == old tiers }
  claim succeeds == is_stack(old tiers)

  format = tiers[0].strip.format
  var left = tiers[0].strip.left, right = tiers[0].strip.right()
  if right <= left { fail Problem.no_shared_columns(1) }
  for index in 1..tiers.size {
    // The columns from `left` to `right` are in every tier so far.
    invariant every i in 0..index {
      tiers[i].strip.left <= left and right <= tiers[i].strip.right()
    }

    // So far, the first tier starts highest and the latest ends lowest.
    invariant every i in 0..index {
      tiers[0].strip.top <= tiers[i].strip.top
        and tiers[i].strip.bottom() <= tiers[index - 1].strip.bottom()
    }

    above = tiers[index - 1].strip
    below = tiers[index].strip
    if below.format != format { fail Problem.different_format(index + 1) }
    if below.top <= above.top or below.bottom() <= above.bottom() {
      fail Problem.out_of_order(index + 1)
    }

    if below.top >= above.bottom() { fail Problem.no_overlap(index + 1) }
    left = max(left, below.left)
    right = min(right, below.right())
    if right <= left { fail Problem.no_shared_columns(index + 1) }
  }

  top = tiers[0].strip.top
  height = tiers[tiers.size - 1].strip.bottom() - top
  Wall { tiers, tier_of_picture, format, left, top, width: right - left, height }
}

pub fn Wall.picture_count(self) -> Size { @tier_of_picture.size }

// The first row that a tier covers.
pub fn Wall.start(self, tier: Int) -> Int {
  require 0 <= tier < @tiers.size
  claim never panics

  @tiers[tier].strip.top - @top
}

// The row after the last that a tier covers.
pub fn Wall.end(self, tier: Int) -> Int {
  require 0 <= tier < @tiers.size
  claim never panics

  @tiers[tier].strip.bottom() - @top
}

// How many of a tier's columns are to the left of the mosaic.
pub fn Wall.dropped(self, tier: Int) -> Int {
  require 0 <= tier < @tiers.size
  claim never panics

  @left - @tiers[tier].strip.left
}

// What a picture shows at a place in the mosaic.
pub fn Wall.pixel(self, source: Int, x: Int, y: Int) -> Pixel {
  tier = @tier_of_picture[source]
  @tiers[tier].strip.pixel(source - @tiers[tier].first, x + @dropped(tier), y - @start(tier))
}
