// What the tests in runs/ share. They run the real main, and the real C module, on a simulated
// machine.
import server/scenarios {
  CommandResult, main_host, read_file, read_file_bytes, run_command, write_file,
}

pub const both = "west --at 0,0 east --at 1,0"
pub const wider = "west --at 0,0 east --at 2,0"

// A photograph of the user's, which no run may delete.
pub const north = "P2 1 1 9  7\n"

fn with_files(files: [(Str, Str)], scene: fn()) {
  scenarios.run(main, autostart: false, files: files.map(x => (x.0, x.1.bytes)), scene)
}

pub fn with_empty_disk(scene: fn()) { with_files([], scene) }

// Two pictures of one row. In the four columns that `both` overlaps, the scores are 5, 0, 0 and 3.
pub fn with_pictures(scene: fn()) {
  with_files([("west", "P2 5 1 9  1 1 1 1 1\n"), ("east", "P2 5 1 9  6 1 1 4 7\n")], scene)
}

// Two pictures of three rows, and marks for a cobble that the cheapest seam would split.
pub fn with_small_wall(scene: fn()) {
  files = [
    ("west", "P2 4 3 255  50 50 52 60  50 51 50 58  50 53 50 57\n"),
    ("east", "P2 4 3 255  54 53 70 70  55 51 66 70  59 52 64 70\n"),
    ("cobble", "P2 5 3 255  0 0 255 0 0  0 255 255 255 0  0 0 255 0 0\n"),
  ]

  with_files(files, scene)
}

pub fn expect_failure(command: Str, exit_code: u8, message: Str) {
  expect run_command("{command} --out out")
    == CommandResult { exit_code, stderr: "seams: {message}\n" }
  expect read_file("out/sources.pgm") is none
}

// `map` has a word for each row, and a digit for each pixel.
pub fn expect_join(command: Str, costs: Str, map: Str) {
  expect run_command("{command} --out out") == CommandResult { stdout: costs }
  expect read_file("out/costs.txt") == costs
  rows = map.words().list()
  header = "P5\n{rows[0].size} {rows.size}\n{command.count("--at")}\n"
  expect read_file_bytes("out/sources.pgm")
    == concat([header, rows.join("").bytes.map(digit => digit - '0')])
}

// Files' contents, by their paths.
pub type Files = Map<Text, List<u8>>

// Every file on the machine.
pub fn all_files() -> Files { main_host().edit_disk(disk => disk.files) }

// The files in a folder, by their names there.
pub fn files_in(folder: Str) -> Files {
  var files = Files()
  for path, bytes in all_files() {
    if path.strip_prefix("{folder}/") is some(name) { files[name] = bytes }
  }

  files
}

pub fn expect_no_change(command: Str, exit_code: u8, message: Str) {
  earlier = all_files()
  expect run_command(command) == CommandResult { exit_code, stderr: "seams: {message}\n" }
  expect all_files() == earlier
}

pub const small_wall_costs =
  "pictures 1 and 2: new seam 18, old seam 18 (legal)\nmosaic: 5 by 3 at 0,0\n"

pub const not_a_result = "may not be part of an earlier result"

// What's saved for the small wall, without marks.
pub fn write_small_result() {
  write_file("out/mosaic.pgm", "P5\n5 3\n255\n225FF233BF254@F")
  write_file("out/sources.pgm", concat([
    "P5\n5 3\n2\n",
    [1, 1, 2, 2, 2, 1, 1, 2, 2, 2, 1, 1, 2, 2, 2],
  ]))
  write_file("out/costs.txt", small_wall_costs)
}
