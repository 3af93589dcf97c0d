// What's written beside the mosaic: the map of sources, and the seams' costs.
import ./grid { Grid }
import ./mosaic { Join, Sources }
import ./picture { Format, MaxSample, Picture, Pixel }
import ./tiers { Joined }
import ./wall { Wall }

// Each pixel of the map is its source's number, from 1. The last picture is white, so that a viewer
// shows the pictures in different shades.
pub fn source_map(sources: Sources, picture_count: MaxSample) -> Picture {
  claim result.format == Format { kind: :gray, max_sample: picture_count }
  claim result.pixels.width == sources.width and result.pixels.height == sources.height
  claim every y in 0..sources.height {
    every x in 0..sources.width { result.pixels.at(x, y).red == sources.at(x, y) + 1 }
  }

  Picture {
    format: Format { kind: :gray, max_sample: picture_count },
    pixels: Grid.filled_by(
      sources.width,
      sources.height,
      (x, y) => Pixel.gray(sources.at(x, y) + 1),
    ),
  }
}

// A line for each join, and then the part of the wall that the mosaic shows.
pub fn costs(wall: Wall, joined: Joined) -> Text {
  var text = ""
  for tier, joins in joined.picture_joins {
    text.add(join_lines("pictures", wall.tiers[tier].first + 1, joins))
  }

  text.add(join_lines("tiers", 1, joined.tier_joins))
  text + mosaic_line(wall.width, wall.height, wall.left, wall.top)
}

fn mosaic_line(width: Int, height: Int, left: Int, top: Int) -> Text {
  "mosaic: {width} by {height} at {left},{top}\n"
}

// The joins are of pictures or of tiers, which are numbered from `first`.
fn join_lines(parts: Str, first: Int, joins: [Join]) -> Text {
  var text = ""
  for index, join in joins {
    verdict = if join.is_old_legal { "legal" } else { "splits a feature" }
    text.add("{parts} {first + index} and {first + index + 1}: ")
    text.add("new seam {join.new_cost}, old seam {join.old_cost} ({verdict})\n")
  }

  text
}

// The mosaic's width and height, if a file has nothing but lines that `costs` could have written.
// Each line is written again from its numbers, and has to come out the same.
pub fn mosaic_size(file: [u8]) -> (Size, Size)? {
  text = try file.utf8()
  var lines = (try text.strip_suffix("\n")).split('\n').map(line => "{line}\n")
  last = try lines.pop()
  [width, height, left, top] = numbers_in(last) else return none
  if last != mosaic_line(width, height, left, top) or not lines.all(is_join_line) { return none }
  (try Size.of(width), try Size.of(height))
}

fn is_join_line(line: Str) -> Bool {
  [first, second, new_cost, old_cost] = numbers_in(line) else return false
  parts = if line.starts_with("tiers") { "tiers" } else { "pictures" }
  join = Join { old_cost, is_old_legal: line.contains("legal"), new_cost }
  0 <= first < second
    and new_cost >= 0
    and old_cost >= 0
    and line == join_lines(parts, first, [join])
}

const separators = ascii_set(" ,:\n")

fn numbers_in(line: Str) -> List<Int> {
  line.split_in(separators).filter_map(word => word.to_int())
}
