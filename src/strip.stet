// A row of overlapping pictures along the wall, and the rectangle of it that they share out.
import ./picture { Format, Picture, Pixel }

// A picture, and where its top left pixel is on the wall.
pub data Placed { picture: Picture, x: i32, y: i32 }

pub fn Placed.right(self) -> Int { Int(@x) + @picture.pixels.width }
pub fn Placed.bottom(self) -> Int { Int(@y) + @picture.pixels.height }

// A number here is that of the later of two pictures, counted from 1.
pub type Problem =
  | empty
  | different_format(Int)
  | out_of_order(Int)
  | no_overlap(Int)
  | no_shared_rows

pub Problem is Shown {
  fn text(self) -> LogLine {
    match self {
      :empty => "it has no pictures"
      :different_format(n) =>
        "pictures {n - 1} and {n} must both be gray or both color, with one maximum"
      :out_of_order(n) =>
        "picture {n} must start and end to the right of where picture {n - 1} does"
      :no_overlap(n) => "pictures {n - 1} and {n} don't overlap"
      :no_shared_rows => "no row of the wall is in every picture"
    }
  }
}

// The strip's top left pixel is at (left, top) on the wall. The methods below count from there.
pub type Strip {
  pub readonly pictures: List<Placed>,
  pub readonly format: Format,
  pub readonly left: Int,
  pub readonly top: Int,
  pub readonly width: Size,
  pub readonly height: Size,
}
  claim @pictures.size >= 1 and @height > 0
  claim every placed in @pictures { placed.picture.format == @format }
  claim every placed in @pictures { placed.y <= @top and @top + @height <= placed.bottom() }
  claim @left == @pictures[0].x and @left + @width == @pictures[@pictures.size - 1].right()
  claim every index in 1..@pictures.size { follows(@pictures[index - 1], @pictures[index]) }
  claim every placed in @pictures { @left <= placed.x and placed.right() <= @left + @width }

  // No row that all of the pictures share is left out.
  claim any placed in @pictures { placed.y == @top }
  claim any placed in @pictures { placed.bottom() == @top + @height }

spec fn follows(before: Placed, placed: Placed) -> Bool {
  before.x < placed.x < before.right() < placed.right()
}

// Whether pictures of one format each follow the one before, and share a row. They do if each
// starts above where every one ends.
pub spec fn is_strip(pictures: [Placed]) -> Bool {
  pictures.size >= 1
    and every index in 1..pictures.size { follows(pictures[index - 1], pictures[index]) }
    and every one in pictures {
      every other in pictures {
        one.picture.format == other.picture.format and one.y < other.bottom()
      }
    }
}

// `earlier` is how many pictures are in the tiers above, which a problem's numbers include.
pub fn Strip.new(take pictures: List<Placed>, earlier: Size = 0) -> Strip {
  claim if succeeds { result.pictures == old pictures }
  claim succeeds == is_strip(old pictures)

  if pictures.is_empty() { fail Problem.empty }
  format = pictures[0].picture.format
  var top = Int(pictures[0].y), bottom = pictures[0].bottom()
  for index in 1..pictures.size {
    // The rows from `top` to `bottom` are in every picture so far.
    invariant every i in 0..index { pictures[i].y <= top and bottom <= pictures[i].bottom() }

    before = pictures[index - 1]
    placed = pictures[index]
    number = earlier + index + 1
    if placed.picture.format != format { fail Problem.different_format(number) }
    if placed.x <= before.x or placed.right() <= before.right() {
      fail Problem.out_of_order(number)
    }

    if placed.x >= before.right() { fail Problem.no_overlap(number) }
    top = max(top, placed.y)
    bottom = min(bottom, placed.bottom())
  }

  if bottom <= top { fail Problem.no_shared_rows }
  left = Int(pictures[0].x)
  width = pictures[pictures.size - 1].right() - left
  Strip { pictures, format, left, top, width, height: bottom - top }
}

pub fn Strip.right(self) -> Int { @left + @width }
pub fn Strip.bottom(self) -> Int { @top + @height }

// The first column that a picture covers.
pub fn Strip.start(self, index: Int) -> Int {
  require 0 <= index < @pictures.size
  claim never panics

  @pictures[index].x - @left
}

// The column after the last that a picture covers.
pub fn Strip.end(self, index: Int) -> Int {
  require 0 <= index < @pictures.size
  claim never panics

  @pictures[index].right() - @left
}

// What a picture shows at a place in the strip.
pub fn Strip.pixel(self, index: Int, x: Int, y: Int) -> Pixel {
  placed = @pictures[index]
  placed.picture.pixels.at(@left + x - placed.x, @top + y - placed.y)
}
