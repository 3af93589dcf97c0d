// What counts as an earlier result, which is all that --replace may delete.
//
// - It has its costs, a mosaic or a map or both, and nothing else (`find_flaw`).
// - Those are ordinary files (`check_names`).
// - The costs and the pictures' headers are as a run writes them (`check_contents`).
//
// An empty folder passes too. A save that was cut off may also have left its two hidden folders,
// with more such files in them, and may have left the costs without their pictures.
part of main

// Why some files aren't an earlier result's, going by their names.
type Flaw = stranger(Text) | no_costs(first: Text) | no_picture | second_mosaic

// The file that a message names.
fn Flaw.blamed_file(self) -> Text {
  match self {
    :stranger(name) | :no_costs(name) => name
    :no_picture => out_folder.costs_name
    :second_mosaic => out_folder.mosaic_name(:color)
  }
}

fn find_flaw(names: [Text]) -> Flaw? {
  claim (result is none) == (names.size == 0 or is_result(names))
  claim if result is some(:no_picture) {
    every name in names { name == "costs.txt" }
  }

  if names.first_where(name => not out_folder.result_names.has(name)) is some(name) {
    return :stranger(name)
  }

  if names.is_empty() { return none }
  if lacks_costs(names) { return :no_costs(names[0]) }
  if names.all(name => name == out_folder.costs_name) { return :no_picture }
  has_both = names.has(out_folder.mosaic_name(:gray)) and names.has(out_folder.mosaic_name(:color))
  if has_both { :second_mosaic } else { none }
}

// A photograph could have a result's name, so only the costs can vouch for a picture.
fn lacks_costs(names: [Text]) -> Bool { not names.has(Text(out_folder.costs_name)) }

// Fails unless the folder has just an earlier result, and what a killed run may have left.
fn check_names(out: io.Folder) {
  claim if succeeds {
    any io.Folder.list_names(_, path) returned listing { path == "" and is_replaceable(listing) }
  }

  listing = out.list_names()
  has_new = check_leftovers(out, :new)
  has_earlier = check_leftovers(out, :earlier)
  names = listing.filter(name => {
    not (has_new and name == Place.new.folder)
      and not (has_earlier and name == Place.earlier.folder)
  })

  if find_flaw(names) is some(flaw) {
    is_half_moved =
      flaw == :no_picture and unfinished_step(out) is some(:move_earlier_out | :move_new_in)
    if not is_half_moved { fail InTheWay.stranger(flaw.blamed_file()) }
  }

  for name in names {
    if out.stat(name)?.kind != :file { fail InTheWay.stranger(name) }
  }
}

// Returns whether a hidden folder is there, and fails if it has anything but a result's files.
fn check_leftovers(out: io.Folder, place: Place) -> Bool {
  claim if succeeds and result { has_only_result_names(place.folder) }

  if out.stat(place.folder)?.kind != :folder { return false }
  own = files_at(out, place)
  for name in out.list_names(place.folder) {
    if not own.has(name) { fail InTheWay.stranger(place.prefix + name) }
  }

  true
}

// Fails unless any costs and pictures' headers there are as a run writes them, for one size of
// mosaic.
fn check_contents(out: io.Folder, place: Place) {
  names = files_at(out, place)
  if names.is_empty() { return }
  if lacks_costs(names) { fail InTheWay.stranger(names[0]) }
  costs = names[0]
  (width, height) =
    report.mosaic_size(out.read(place.prefix + costs)) else fail InTheWay.stranger(costs)
  for name in names[1..] {
    var start = List.filled(netpbm.max_header_size, u8(0))
    size = out.open(place.prefix + name).read_at(0, edit start)
    kind: Kind = if name == out_folder.mosaic_name(:color) { :color } else { :gray }
    if not netpbm.has_encoded_header(start[..size], kind, width, height) {
      fail InTheWay.stranger(name)
    }
  }
}

// The rest is the rule for names again, in terms that the claims use and the code doesn't.

spec fn is_result_name(name: Str) -> Bool {
  name is "mosaic.pgm" | "mosaic.ppm" | "sources.pgm" | "costs.txt"
}

// Whether a listing has the costs, a picture, and no second mosaic. It may have other names too.
spec fn has_result(listing: [Text]) -> Bool {
  listing.has("costs.txt")
    and (listing.has("mosaic.pgm") or listing.has("mosaic.ppm") or listing.has("sources.pgm"))
    and not (listing.has("mosaic.pgm") and listing.has("mosaic.ppm"))
}

spec fn is_result(names: [Text]) -> Bool {
  has_result(names) and every name in names { is_result_name(name) }
}

// Whether a subfolder was listed, and had nothing but a result's names.
spec fn has_only_result_names(folder: Str) -> Bool {
  any io.Folder.list_names(_, path) returned listing {
    path == folder and every name in listing { is_result_name(name) }
  }
}

spec fn is_leftover(name: Str) -> Bool {
  name is ".seams-new" | ".seams-earlier" and has_only_result_names(name)
}

// Whether a folder's whole listing is, apart from any leftovers, empty or an earlier result. While
// a hidden folder is there, it may be the costs alone.
spec fn is_replaceable(listing: [Text]) -> Bool {
  every name in listing { is_result_name(name) or is_leftover(name) }
    and (has_result(listing)
      or every name in listing { not is_result_name(name) }
      or (has_hidden_folder()
        and every name in listing { name == "costs.txt" or not is_result_name(name) }))
}

spec fn has_hidden_folder() -> Bool {
  any io.Folder.exists(_, path) returned true { path is ".seams-new" | ".seams-earlier" }
}
