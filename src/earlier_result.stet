// What counts as an earlier result, which is all that --replace may delete.
//
// - It has its costs, a mosaic or a map or both, and nothing else (`find_flaw`).
// - Those are ordinary files (`check_names`).
// - The costs and the pictures' headers are as a run writes them (`check_contents`).
//
// An empty folder passes too. A save that was cut off may also have left its two hidden folders,
// with more such files in them, and may have left the costs without their pictures.
part of main

// Why some files aren't an earlier result's, going by their names.
type Flaw = stranger(Text) | no_costs(first: Text) | no_picture | second_mosaic

// The file that a message names.
fn Flaw.blamed_file(self) -> Text {
  match self {
    :stranger(name) | :no_costs(name) => name
    :no_picture => out_folder.costs_name
    :second_mosaic => out_folder.mosaic_name(:color)
  }
}

fn find_flaw(names: [Text]) -> Flaw? {
  claim if result is none {
    every name in names {
      name is "mosaic.pgm" | "mosaic.ppm" | "sources.pgm" | "costs.txt"
    }
  }

  claim if result is none and names.size > 0 { names.has("costs.txt") }

  if names.first_where(name => not out_folder.result_names.has(name)) is some(name) {
    return :stranger(name)
  }

  if lacks_costs(names) { return :no_costs(names[0]) }
  if names == [out_folder.costs_name] { return :no_picture }
  has_both = names.has(out_folder.mosaic_name(:gray)) and names.has(out_folder.mosaic_name(:color))
  if has_both { :second_mosaic } else { none }
}

// A photograph could have a result's name, so only the costs can vouch for a picture.
fn lacks_costs(names: [Text]) -> Bool {
  not names.is_empty() and not names.has(Text(out_folder.costs_name))
}

// Fails unless the folder has just an earlier result, and what a killed run may have left.
fn check_names(out: io.Folder) {
  claim if succeeds {
    every find_flaw(_) returned flaw { flaw is none | some(:no_picture) }
  }

  var names = out.list_names()
  for place in [Place.new, :earlier] {
    if out.stat(place.folder)?.kind != :folder { continue }
    names.retain(name => name != place.folder)
    own = files_at(out, place)
    for name in out.list_names(place.folder) {
      if not own.has(name) { fail InTheWay.stranger(place.prefix + name) }
    }
  }

  if find_flaw(names) is some(flaw) {
    is_half_moved =
      flaw == :no_picture and unfinished_step(out) is some(:move_earlier_out | :move_new_in)
    if not is_half_moved { fail InTheWay.stranger(flaw.blamed_file()) }
  }

  for name in names {
    if out.stat(name)?.kind != :file { fail InTheWay.stranger(name) }
  }
}

// Fails unless any costs and pictures' headers there are as a run writes them, for one size of
// mosaic.
fn check_contents(out: io.Folder, place: Place) {
  names = files_at(out, place)
  if lacks_costs(names) { fail InTheWay.stranger(names[0]) }
  costs = names.first() else return
  (width, height) =
    report.mosaic_size(out.read(place.prefix + costs)) else fail InTheWay.stranger(costs)
  for name in names[1..] {
    var start = List.filled(netpbm.max_header_size, u8(0))
    size = out.open(place.prefix + name).read_at(0, edit start)
    kind: Kind = if name == out_folder.mosaic_name(:color) { :color } else { :gray }
    if not netpbm.has_encoded_header(start[..size], kind, width, height) {
      fail InTheWay.stranger(name)
    }
  }
}
