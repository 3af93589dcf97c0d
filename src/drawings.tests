// Lets a test draw an overlap, a seam or marks as text, with a word for each row, and make up a
// picture.
import ./grid { Grid }
import ./overlap { Cell, Overlap, Seam, Side }
import ./picture { Format, Picture, Pixel }
import ./strip { Placed }

// A digit is a score, and # is a marked cell that scores 0. L and R are like #, but pinned.
pub fn drawn_overlap(drawing: Str) -> Overlap {
  rows = drawing.words().list()
  Grid.filled_by(rows[0].size, rows.size, (x, y) => match rows[y][x] {
    '#' => Cell { score: 0, is_marked: true }
    'L' => Cell { score: 0, is_marked: true, pin: :left }
    'R' => Cell { score: 0, is_marked: true, pin: :right }
    else => Cell { score: u16(rows[y][x] - '0'), is_marked: false }
  })
}

// L is a cell from the left picture, and a dot is one from the right.
pub fn drawn_seam(drawing: Str) -> Seam {
  rows = drawing.words().list()
  Grid.filled_by(rows[0].size, rows.size, (x, y) => if rows[y][x] == 'L' {
    Side.left
  } else {
    Side.right
  })
}

// A # is a marked pixel.
pub fn drawn_marks(drawing: Str) -> Grid<Bool> {
  rows = drawing.words().list()
  Grid.filled_by(rows[0].size, rows.size, (x, y) => rows[y][x] == '#')
}

// A picture whose pixels show their own column and row.
pub fn placed_at(x: i32, y: i32, width: Size, height: Size, max_sample: u16 = 255) -> Placed {
  pixels = Grid.filled_by(width, height, (column, row) => Pixel.gray(u16(10 * row + column)))
  Placed { picture: Picture { format: Format { kind: :gray, max_sample }, pixels }, x, y }
}
