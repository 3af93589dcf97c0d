// Tiers of pictures down the wall, and the rectangle of it that the mosaic shows.
import ./picture { Format, Pixel }
import ./strip { Placed, Strip }

// The map of sources is a PGM file, whose samples go no higher than this.
pub const max_pictures = 65_535

// Tiers and pictures are counted from 1 here.
pub type Problem =
  | too_few
  | too_many
  | not_a_strip(tier: Int, strip.Problem)
  | different_format(tier: Int)
  | out_of_order(tier: Int)
  | no_overlap(tier: Int)
  | no_shared_columns(tier: Int)

Problem is Shown {
  fn text(self) -> LogLine {
    match self {
      :too_few => "it takes at least two pictures to make a join"
      :too_many => "the map can't tell more than {max_pictures} pictures apart"
      :not_a_strip(n, problem) => "tier {n}: {problem}"
      :different_format(n) =>
        "tier {n} and tier {n - 1} must both be gray or both color, with one maximum"
      :out_of_order(n) => "tier {n} must start and end lower than tier {n - 1} does"
      :no_overlap(n) => "tier {n} shares no row with tier {n - 1}"
      :no_shared_columns(n) => "tier {n} has no column that's in every tier above it"
    }
  }
}

// Pictures have one index across the whole wall, and `first` is that of the tier's first.
pub data Tier { strip: Strip, first: Size }

// The mosaic's top left pixel is at (left, top) on the wall. The methods below count from there.
pub type Wall {
  pub readonly tiers: List<Tier>,
  pub readonly tier_of_picture: List<Size>,
  pub readonly format: Format,
  pub readonly left: Int,
  pub readonly top: Int,
  pub readonly width: Size,
  pub readonly height: Size,
}

// Takes each tier's pictures, from the top.
pub fn Wall.new(take groups: List<List<Placed>>) -> Wall {
  count = groups.sum(pictures => pictures.size)
  if count < 2 { fail Problem.too_few }
  if count > max_pictures { fail Problem.too_many }
  var tiers = List<Tier>(), tier_of_picture = List<Size>()
  for pictures in take groups {
    first = tier_of_picture.size
    tier_of_picture.grow_by(pictures.size, tiers.size)
    row = Strip.new(pictures, first) catch problem {
      fail Problem.not_a_strip(tiers.size + 1, problem)
    }

    tiers.push(Tier { strip: row, first })
  }

  Wall.stacked(tiers, tier_of_picture)
}

fn Wall.stacked(take tiers: List<Tier>, take tier_of_picture: List<Size>) -> Wall {
  format = tiers[0].strip.format
  var left = tiers[0].strip.left, right = tiers[0].strip.right()
  for index in 1..tiers.size {
    above = tiers[index - 1].strip
    below = tiers[index].strip
    if below.format != format { fail Problem.different_format(index + 1) }
    if below.top <= above.top or below.bottom() <= above.bottom() {
      fail Problem.out_of_order(index + 1)
    }

    if below.top >= above.bottom() { fail Problem.no_overlap(index + 1) }
    left = max(left, below.left)
    right = min(right, below.right())
    if right <= left { fail Problem.no_shared_columns(index + 1) }
  }

  top = tiers[0].strip.top
  height = tiers[tiers.size - 1].strip.bottom() - top
  Wall { tiers, tier_of_picture, format, left, top, width: right - left, height }
}

pub fn Wall.picture_count(self) -> Size { @tier_of_picture.size }

// The first row that a tier covers.
pub fn Wall.start(self, tier: Int) -> Int { @tiers[tier].strip.top - @top }

// The row after the last that a tier covers.
pub fn Wall.end(self, tier: Int) -> Int { @tiers[tier].strip.bottom() - @top }

// How many of a tier's columns are to the left of the mosaic.
pub fn Wall.dropped(self, tier: Int) -> Int { @left - @tiers[tier].strip.left }

// What a picture shows at a place in the mosaic.
pub fn Wall.pixel(self, source: Int, x: Int, y: Int) -> Pixel {
  tier = @tier_of_picture[source]
  @tiers[tier].strip.pixel(source - @tiers[tier].first, x + @dropped(tier), y - @start(tier))
}
