// Random pixels and marks for tests, and a slow way to list the features in them.
import random
import ./grid { Grid, Point }
import ./picture { Format, Pixel }

pub fn random_pixel(edit rng: random.Rng, format: Format) -> Pixel {
  samples = List.filled_by(3, _ => u16(rng.below(Int(format.max_sample) + 1)))
  match format.kind {
    :gray => Pixel.gray(samples[0])
    :color => Pixel { red: samples[0], green: samples[1], blue: samples[2] }
  }
}

pub fn random_marks(
  edit rng: random.Rng,
  width: Size,
  height: Size,
  percent_marked: Int,
) -> Grid<Bool> {
  flags = List.filled_by(width * height, _ => rng.below(100) < percent_marked)
  Grid.filled_by(width, height, (x, y) => flags[y * width + x])
}

// Lists each feature's pixels, by merging every group that a marked pixel touches.
pub fn listed_features(marks: Grid<Bool>) -> List<List<Point>> {
  var groups = List<List<Point>>()
  for y in 0..marks.height {
    for x in 0..marks.width {
      if not marks.at(x, y) { continue }
      var merged: List<Point> = [Point { x, y }], others = List<List<Point>>()
      for group in groups {
        touches = group.any(point => (point.x - x).abs() <= 1 and (point.y - y).abs() <= 1)
        if touches { merged.extend(group) } else { others.push(group) }
      }

      others.push(merged)
      groups = others
    }
  }

  groups
}
