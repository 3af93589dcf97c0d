// What's written beside the mosaic: the map of sources, and the seams' costs.
import ./grid { Grid }
import ./mosaic { Join, Sources }
import ./picture { Format, MaxSample, Picture, Pixel }
import ./wall { Wall }

// Each pixel of the map is its source's number, from 1. The last picture is white, so that a viewer
// shows the pictures in different shades.
pub fn source_map(sources: Sources, picture_count: MaxSample) -> Picture {
  claim result.format == Format { kind: :gray, max_sample: picture_count }
  claim result.pixels.width == sources.width and result.pixels.height == sources.height
  claim every y in 0..sources.height {
    every x in 0..sources.width { result.pixels.at(x, y).red == sources.at(x, y) + 1 }
  }

  Picture {
    format: Format { kind: :gray, max_sample: picture_count },
    pixels: Grid.filled_by(
      sources.width,
      sources.height,
      (x, y) => Pixel.gray(sources.at(x, y) + 1),
    ),
  }
}

// A line for each join, and then the part of the wall that the mosaic shows.
pub fn costs(wall: Wall, joins: [Join]) -> Text {
  var text = ""
  for index, join in joins {
    verdict = if join.is_old_legal { "legal" } else { "splits a feature" }
    text.add("pictures {index + 1} and {index + 2}: ")
    text.add("new seam {join.new_cost}, old seam {join.old_cost} ({verdict})\n")
  }

  text + "mosaic: {wall.width} by {wall.height} at {wall.left},{wall.top}\n"
}
