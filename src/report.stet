// What's written beside the mosaic: the map of sources, and the seams' costs.
import ./grid { Grid }
import ./mosaic { Join, Sources }
import ./picture { Format, MaxSample, Picture, Pixel }
import ./tiers { Joined }
import ./wall { Wall }

// Each pixel of the map is its source's number, from 1. The last picture is white, so that a viewer
// shows the pictures in different shades.
pub fn source_map(sources: Sources, picture_count: MaxSample) -> Picture {
  claim result.format == Format { kind: :gray, max_sample: picture_count }
  claim result.pixels.width == sources.width and result.pixels.height == sources.height
  claim every y in 0..sources.height {
    every x in 0..sources.width { result.pixels.at(x, y).red == sources.at(x, y) + 1 }
  }

  Picture {
    format: Format { kind: :gray, max_sample: picture_count },
    pixels: Grid.filled_by(
      sources.width,
      sources.height,
      (x, y) => Pixel.gray(sources.at(x, y) + 1),
    ),
  }
}

// A line for each join, and then the part of the wall that the mosaic shows.
pub fn costs(wall: Wall, joined: Joined) -> Text {
  var text = ""
  for tier, joins in joined.picture_joins {
    text.add(join_lines("pictures", wall.tiers[tier].first + 1, joins))
  }

  text.add(join_lines("tiers", 1, joined.tier_joins))
  text + "mosaic: {wall.width} by {wall.height} at {wall.left},{wall.top}\n"
}

// The joins are of pictures or of tiers, which are numbered from `first`.
fn join_lines(parts: Str, first: Int, joins: [Join]) -> Text {
  var text = ""
  for index, join in joins {
    verdict = if join.is_old_legal { "legal" } else { "splits a feature" }
    text.add("{parts} {first + index} and {first + index + 1}: ")
    text.add("new seam {join.new_cost}, old seam {join.old_cost} ({verdict})\n")
  }

  text
}
