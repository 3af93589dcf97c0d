// A rectangle of values. x counts columns from the left and y counts rows from the top, from 0.

pub data Point { x: Int, y: Int }

// Whether two places share an edge or a corner.
pub spec fn touch(x: Int, y: Int, other_x: Int, other_y: Int) -> Bool {
  x - 1 <= other_x <= x + 1 and y - 1 <= other_y <= y + 1
}

// A list of places that only proofs build, and so may have any length.
pub spec data Chain { points: List<Point> }

// Whether each place touches the one before.
pub spec fn is_unbroken(points: [Point]) -> Bool {
  every i in 1..points.size {
    touch(points[i - 1].x, points[i - 1].y, points[i].x, points[i].y)
  }
}

pub type Grid<T: Plain> { pub readonly width: Size, pub readonly height: Size, rows: List<List<T>> }
  claim @rows.size == @height
  claim every row in @rows { row.size == @width }

pub fn Grid.filled_by<T: Plain>(width: Size, height: Size, value_at: fn(Int, Int) -> T) -> Grid<T> {
  Grid {
    width,
    height,
    rows: List.filled_by(height, y => List.filled_by(width, x => value_at(x, y))),
  }
}

pub fn Grid.has(self, x: Int, y: Int) -> Bool { 0 <= x < @width and 0 <= y < @height }

pub fn Grid.at(self, x: Int, y: Int) -> T {
  require @has(x, y)
  claim never panics

  @rows[y][x]
}

pub fn Grid.set(edit self, x: Int, y: Int, value: T) { @rows[y][x] = value }

// Returns the values row by row, from the top.
pub fn Grid.flat(self) -> List<T> {
  claim result.size == @width * @height
  claim every y in 0..@height {
    every x in 0..@width { identical(result[y * @width + x], @at(x, y)) }
  }

  var values = List<T>()
  for done, row in @rows {
    invariant values.size == @width * done

    values.extend(row)
  }

  values
}

test "a grid is laid out row by row" {
  var grid = Grid.filled_by(3, 2, (x, y) => 10 * y + x)
  grid.set(2, 0, 7)
  expect grid.flat() == [0, 1, 7, 10, 11, 12]
  expect grid.at(0, 1) == 10
  expect grid.has(2, 1) and not grid.has(3, 1) and not grid.has(0, -1)
}
