// Saves a result in a new folder, or in place of an earlier one.
part of main

// A file that keeps its folder from being replaced.
type InTheWay = stranger(Text) | input(Text)

InTheWay is Shown {
  fn text(self) -> LogLine {
    match self {
      :stranger(name) => "that would delete {name}, which may not be part of an earlier result"
      :input(name) => "that would delete {name}, which this run reads"
    }
  }
}

// Replacing a folder deletes all that's in it. So this fails unless that's just an earlier result,
// which isn't among this run's inputs under any name.
fn check_replaceable(out: Path, inputs: [Path]) {
  claim if succeeds {
    io.list_names failed io.Error { reason: :missing, .. } or out_folder.find_stranger returned none
  }

  claim before out_folder.find_stranger(names) { io.list_names returned names }
  claim if succeeds { io.is_same_file never returned true }

  names = io.list_names(out) catch io.Error { reason: :missing, .. } { return }
  if out_folder.find_stranger(names) is some(index) { fail InTheWay.stranger(names[index]) }
  for name in names {
    file: Path = "{out}/{name}"
    if io.stat_no_follow(file)?.kind != :file { fail InTheWay.stranger(name) }
    for input in inputs {
      if io.is_same_file(input, file) { fail InTheWay.input(name) }
    }
  }

  if not names.is_empty() { check_contents(out, names) }
}

// Fails unless the costs and the pictures' headers are as a run writes them, for one size of
// mosaic.
fn check_contents(out: Path, names: [Text]) {
  (width, height) = report.mosaic_size(io.read("{out}/{out_folder.costs_name}"))
    else fail InTheWay.stranger(out_folder.costs_name)
  for name in names {
    if name == out_folder.costs_name { continue }
    var start = List.filled(netpbm.max_header_size, u8(0))
    size = io.open("{out}/{name}").read_at(0, edit start)
    kind: Kind = if name == out_folder.mosaic_name(:color) { :color } else { :gray }
    if not netpbm.has_encoded_header(start[..size], kind, width, height) {
      fail InTheWay.stranger(name)
    }
  }
}

// The folder appears, or takes the old one's place, whole or not at all. So no mosaic can be left
// beside another run's map.
fn save(options: Options, wall: Wall, joined: Joined) {
  claim before file_trees.save_tree_with(_, tree, _) { tree.replace_target == options.replace }

  // A save that replaces a folder deletes all that's in it by then, so none may ever go through.
  claim every file_trees.save_tree_with(_, tree, _) returned _ { not tree.replace_target }

  out = options.out.path()
  map = report.source_map(joined.sources, u16(wall.picture_count()))
  tree = system.TreeOptions {
    max_total_bytes: Size.largest(),
    mode: 0o666,
    replace_target: options.replace,
  }

  file_trees.save_tree_with(out, tree, (edit folder) => {
    claim if succeeds and options.replace { check_replaceable returned _ }

    folder.add_file(
      out_folder.mosaic_name(wall.format.kind),
      fill: add => add(netpbm.encode(joined.picture)),
    )
    folder.add_file(out_folder.map_name, fill: add => add(netpbm.encode(map)))
    folder.add_file(out_folder.costs_name, fill: add => add(report.costs(wall, joined)))

    // This comes last, so that it sees what was put there while the files were being written.
    if options.replace { check_replaceable(out, options.inputs()) }
  })
}

// If the disk fails just as the folders are swapped, the earlier result may be gone already. So
// this doesn't give up there, but saves again, from the start, since a failed sync can't be redone.
fn save_or_retry(options: Options, wall: Wall, joined: Joined) {
  save(options, wall, joined) catch e {
    if not (options.replace and e is error.Error { effect: :outcome_unknown, .. }) { fail e }
    save(options, wall, joined) catch _ {
      fail error.other("the disk keeps failing, so it may hold the earlier result or the new one")
    }
  }
}
