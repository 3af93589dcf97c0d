// Each word is a file's name.
fn step_of(shown: Str, earlier: Str, has_new_folder: Bool = true) -> Step {
  Traces {
    shown: shown.words().map(name => Text(name)),
    earlier: earlier.words().map(name => Text(name)),
    has_new_folder,
  }.step()
}

const whole = "costs.txt mosaic.pgm sources.pgm"

test "the traces give the step, as each file of a save moves" {
  expect step_of(whole, "") == :write_new
  expect step_of("costs.txt mosaic.pgm", "sources.pgm") == :move_earlier_out
  expect step_of("costs.txt", "mosaic.pgm sources.pgm") == :move_earlier_out
  expect step_of(each("", "costs.txt", "costs.txt mosaic.pgm"), whole) == :move_new_in
  expect step_of(whole, whole) == :clear_up
  expect step_of(whole, each(whole, "costs.txt"), has_new_folder: false) == :clear_up
}

test "a picture that's taken away doesn't undo a save that had begun to clear up" {
  expect step_of("costs.txt sources.pgm", whole, has_new_folder: false) == :clear_up
  expect step_of("costs.txt", whole, has_new_folder: false) == :move_new_in
}

test "in a folder that was empty, the costs count as new only until a picture joins them" {
  expect step_of("", "") == :write_new
  expect step_of("costs.txt", "") == :move_new_in
  expect step_of("costs.txt mosaic.pgm", "") == :write_new
}
