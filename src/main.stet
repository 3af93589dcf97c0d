// seams PICTURE --at X,Y PICTURE --at X,Y ... [--tiers N,N,...] [--marks FILE] --out FOLDER
//   [--replace]
//
// Reads the pictures, joins them, and saves the mosaic, its map and the seams' costs.
part saving, earlier_result

import cli
import error
import file_trees
import io
import system
import ./grid { Grid }
import ./netpbm
import ./out_folder
import ./picture { Kind, Picture, Pixel }
import ./report
import ./strip { Placed }
import ./tiers { Joined }
import ./wall { Wall }

claim never uses files except [files.read, save]

claim before file_trees.save_tree_with(_, tree, _) { tree.durable and not tree.allow_empty_target }

// Whatever is in the folder, and whenever it arrived, nothing is removed, moved or overwritten
// under any name but a result's.
claim before io.Folder.remove(_, path, _) { is_result_path(path) }
claim before io.Folder.rename(_, from, to, _, _) { is_result_path(from) and is_result_path(to) }
claim before io.Folder.rename_new(_, from, _, _, _) { is_result_path(from) }

claim before io.Folder.remove_folder_if_empty(_, path, _) {
  path is ".seams-new" | ".seams-earlier"
}

spec fn is_result_path(path: Str) -> Bool {
  any prefix in ["", ".seams-new/", ".seams-earlier/"] {
    any name in ["mosaic.pgm", "mosaic.ppm", "sources.pgm", "costs.txt"] { path == prefix + name }
  }
}

// Joins overlapping PGM or PPM pictures of a trench wall, given from left to right, a tier at a
// time.
data Options {
  pictures: List<cli.File>,
  at: List<Position>,  // where each picture's top left pixel is on the wall
  tiers: Text?,        // how many pictures each tier has, from the top
  marks: cli.File?,    // a picture of the mosaic's size, black except for protected features
  out: cli.File,       // a folder for the mosaic, its map and the costs
  replace: Bool,       // if that folder is already there, replace the result in it
} where at.size == pictures.size, "each picture needs one --at"

Options is cli.Cli {
  pictures as "PICTURE",
  at as "--at X,Y",
  tiers as "--tiers N,N,...",
  marks as "--marks FILE",
  out as "--out FOLDER"
}

fn Options.inputs(self) -> List<Path> {
  var paths = @pictures.map(file => file.path())
  if @marks is some(file) { paths.push(file.path()) }
  paths
}

data Position { x: i32, y: i32 }

Position is Shown {
  fn text(self) -> Text { "{@x},{@y}" }
}

Position is FromText {
  misfit = "must be two whole numbers of pixels, such as 380,-4"

  fn read(text: Str) -> Position? {
    (x, some(y)) = text.cut(',') else return none
    Position { x: try i32.of(try x.to_int()), y: try i32.of(try y.to_int()) }
  }
}

type Failure = refused(Text) | bad_input(Text) | write_failed(Text) | print_failed(Text)

fn read_picture(file: cli.File) -> Picture {
  bytes = io.read(file.path()) catch e { fail Failure.bad_input("{e}") }
  netpbm.decode(bytes) catch problem {
    fail Failure.bad_input("\"{file.text()}\": {problem.message}")
  }
}

// Reads the counts of --tiers, for a run of `total` pictures.
fn tier_sizes(counts: Text?, total: Size) -> List<Size> {
  given = counts else return [total]
  var sizes = List<Size>()
  for word in given.split(',') {
    size = word.parse_digits(10) else 0
    if not 1 <= size <= total {
      fail Failure.bad_input(
        "--tiers must give tier {sizes.size + 1} a whole number of pictures, from 1 to {total}"
      )
    }

    sizes.push(size)
  }

  if sizes.sum() != total {
    fail Failure.bad_input("--tiers adds up to {sizes.sum()}, but there are {total} pictures")
  }

  sizes
}

fn read_wall(options: Options) -> Wall {
  var groups = List<List<Placed>>(), first = 0
  for size in tier_sizes(options.tiers, options.pictures.size) {
    var pictures = List<Placed>()
    for index in first..first + size {
      Position { x, y } = options.at[index]
      pictures.push(Placed { picture: read_picture(options.pictures[index]), x, y })
    }

    groups.push(pictures)
    first += size
  }

  Wall.new(groups) catch problem {
    fail Failure.bad_input(match problem {
      :not_a_strip(_, reason) if options.tiers is none => "{reason}"
      else => "{problem}"
    })
  }
}

// Whether the marks are just the pixels of a picture that have some red, green or blue.
spec fn is_painted_on(marks: Grid<Bool>, pixels: Grid<Pixel>) -> Bool {
  marks.width == pixels.width and marks.height == pixels.height and every y in 0..marks.height {
    every x in 0..marks.width {
      Pixel { red, green, blue } = pixels.at(x, y)
      marks.at(x, y) == (red + green + blue > 0)
    }
  }
}

fn read_marks(file: cli.File?, wall: Wall) -> Grid<Bool> {
  claim if succeeds and file is not none {
    any read_picture(_) returned painting { is_painted_on(result, painting.pixels) }
  }

  claim if succeeds and file is none {
    every y in 0..result.height {
      every x in 0..result.width { not result.at(x, y) }
    }
  }

  named = file else return Grid.filled_by(wall.width, wall.height, (_, _) => false)
  pixels = read_picture(named).pixels
  if pixels.width != wall.width or pixels.height != wall.height {
    fail Failure.bad_input(
      "the marks are {pixels.width} by {pixels.height}, but the mosaic is {wall.width} by {wall.height}"
    )
  }

  Grid.filled_by(wall.width, wall.height, (x, y) => pixels.at(x, y) != Pixel.gray(0))
}

fn run(options: Options) {
  // What's saved is the mosaic of the pictures and the marks that were read.
  claim before tiers.assemble(wall, marks) {
    last read_wall returned given
      and identical(given, wall)
      and last read_marks returned painted
      and identical(painted, marks)
  }

  claim before save(_, _, joined) {
    last tiers.assemble returned made and identical(made, joined)
  }

  claim before save(given, _, _) { given.replace == options.replace }
  claim (save returned _) == (succeeds or fails Failure.print_failed(_))

  wall = read_wall(options)
  marks = read_marks(options.marks, wall)
  joined = tiers.assemble(wall, marks) catch refusal {
    fail Failure.refused(
      "can't join {refusal.parts}: "
        + "no picture holds all of the feature marked at {refusal.at.x},{refusal.at.y}"
    )
  }

  save_or_retry(options, wall, joined) catch e {
    fail Failure.write_failed("can't save \"{options.out.text()}\": {e}")
  }

  io.write_stdout(report.costs(wall, joined)) catch e {
    fail Failure.print_failed("the mosaic is saved, but its costs weren't printed: {e}")
  }
}

fn main() -> u8 {
  // A script can tell from the exit code whether the result was saved.
  claim (result is 0 | 4) == (save returned _) or cli.read failed _

  // Otherwise only the last --marks would count, and the features in the others could be split.
  options = cli.read<Options>("seams", reject_repeats: true) catch e { return cli.report(e) }
  run(options) catch failure {
    (exit_code, message) = match failure {
      :refused(message) => (1, message)
      :bad_input(message) => (2, message)
      :write_failed(message) => (3, message)
      :print_failed(message) => (4, message)
    }

    return io.report(u8(exit_code), "seams: {system.unquoted_line(message)}")
  }

  0
}
