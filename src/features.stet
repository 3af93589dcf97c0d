// Sorts the marked pixels into features, and finds how far each one reaches.
import ./grid { Grid, Point }

// One of the feature's pixels that's furthest in each direction.
pub data Feature { left: Point, right: Point, top: Point, bottom: Point }

// `numbers` has each marked pixel's feature, counted from 1, and 0 at the others.
pub data Features { numbers: Grid<u32>, all: List<Feature> }

// The feature that a place is part of. The place may be outside the marks.
pub fn Features.at(self, x: Int, y: Int) -> Feature? {
  if @numbers.has(x, y) and @numbers.at(x, y) > 0 { @all[@numbers.at(x, y) - 1] } else { none }
}

// Features are in the order of their first pixels, row by row.
pub fn find(marks: Grid<Bool>) -> Features {
  var numbers = Grid.filled_by(marks.width, marks.height, (_, _) => u32(0))
  var all = List<Feature>()
  for y in 0..marks.height {
    for x in 0..marks.width {
      if marks.at(x, y) and numbers.at(x, y) == 0 {
        all.push(spread(marks, Point { x, y }, u32(all.size + 1), edit numbers))
      }
    }
  }

  Features { numbers, all }
}

// Gives a number to all of the feature at `first`.
fn spread(marks: Grid<Bool>, first: Point, number: u32, edit numbers: Grid<u32>) -> Feature {
  var feature = Feature { left: first, right: first, top: first, bottom: first }
  var pending: List<Point> = [first]
  numbers.set(first.x, first.y, number)
  loop {
    point = pending.pop() else return feature
    feature = feature.including(point)
    for y in point.y - 1..point.y + 2 {
      for x in point.x - 1..point.x + 2 {
        if marks.has(x, y) and marks.at(x, y) and numbers.at(x, y) == 0 {
          numbers.set(x, y, number)
          pending.push(Point { x, y })
        }
      }
    }
  }
}

fn Feature.including(self, point: Point) -> Feature {
  Feature {
    left: if point.x < @left.x { point } else { @left },
    right: if point.x > @right.x { point } else { @right },
    top: if point.y < @top.y { point } else { @top },
    bottom: if point.y > @bottom.y { point } else { @bottom },
  }
}
