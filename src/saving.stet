// Saves a result in a new folder, or in place of an earlier one.
//
// A new folder appears whole or not at all. One that's there already is never swapped or removed,
// since a photograph could arrive in it at any moment. Only a result's files move, one at a time,
// in four steps. So the folder never shows files of two results.
part of main

// The order of the files within a step lets the costs tell how far a save got.
type Step =
  | write_new         // The new files are written in a hidden folder.
  | move_earlier_out  // The earlier ones move to another, with the costs last.
  | move_new_in       // The new ones take their place, with the costs first.
  | clear_up          // The earlier ones are removed, with the costs last.

// Where a result's files may be, in the folder that --out names.
table Place | folder: Str      | prefix: Str {
  shown     | ""               | ""
  new       | ".seams-new"     | ".seams-new/"
  earlier   | ".seams-earlier" | ".seams-earlier/"
}

// A result's files in one place, with the costs first.
fn files_at(out: io.Folder, place: Place) -> List<Text> {
  claim if succeeds {
    every name in result { out_folder.result_names.has(name) }
  }

  if out.stat(place.folder)?.kind != :folder { return [] }
  listed = out.list_names(place.folder)
  var names = List<Text>()
  for name in out_folder.result_names {
    if listed.has(name) and out.stat(place.prefix + name)?.kind == :file { names.push(name) }
  }

  names
}

// What a save that stopped has left: the files in two places, and whether the third is there.
data Traces { shown: List<Text>, earlier: List<Text>, has_new_folder: Bool }

fn read_traces(out: io.Folder) -> Traces {
  Traces {
    has_new_folder: out.exists(Place.new.folder),
    earlier: files_at(out, :earlier),
    shown: files_at(out, :shown),
  }
}

// The step that the save stopped in. This decides which files are deleted.
//
// With no earlier files aside, a result that's shown could be either run's, as in a folder that was
// empty. It's taken for the earlier one, and so is kept.
fn Traces.step(self) -> Step {
  if @earlier.has(out_folder.costs_name) {
    // Clearing up removes the new folder first. From then on the new files have all been in place,
    // even if the user has since taken a picture away.
    is_all_in = @shown.size >= 3 or (@shown.size == 2 and not @has_new_folder)
    return if is_all_in { :clear_up } else { :move_new_in }
  }

  if not @earlier.is_empty() { return :move_earlier_out }

  // Costs alone are no result, so they're the first file to move into an empty folder.
  if @shown == [out_folder.costs_name] { :move_new_in } else { :write_new }
}

// The step that a save is in or was cut off in, or none if it has left no hidden folder.
fn unfinished_step(out: io.Folder) -> Step? {
  if not out.exists(Place.new.folder) and not out.exists(Place.earlier.folder) { return none }
  read_traces(out).step()
}

// A file that keeps a result from being replaced.
type InTheWay = stranger(Text) | input(Text)

InTheWay is Shown {
  fn text(self) -> LogLine {
    match self {
      :stranger(name) => "that would delete {name}, which may not be part of an earlier result"
      :input(name) => "that would delete {name}, which this run reads"
    }
  }
}

fn is_path_to(path: Path, file: io.Stat) -> Bool {
  io.stat(path) is some(found) and found.is_same_file(file)
}

// Fails if a file that would be deleted is among this run's inputs, under any name.
fn check_inputs(out: io.Folder, inputs: [Path]) {
  claim if succeeds { is_path_to never returned true }

  for place in Place.all {
    for name in files_at(out, place) {
      file = out.stat(place.prefix + name) else continue
      for input in inputs {
        if is_path_to(input, file) { fail InTheWay.input(place.prefix + name) }
      }
    }
  }
}

// Repeats work that's safe to repeat, in case the disk's fault is a passing one.
fn keep_trying<E>(work: fn() fails E) {
  work() catch _ {
    work() catch _ { work() }
  }
}

// Keeps the order of two steps through a power cut. A disk that can't sync can often still move
// files, so that's no reason to stop putting them back.
fn sync_if_possible(out: io.Folder) {
  for place in [Place.shown, :earlier] {
    out.sync(place.folder) catch _ {}
  }
}

// Takes the new files out, and moves the earlier ones back. `known_step` overrides the traces.
fn put_back(out: io.Folder, known_step: Step?) {
  // On a full disk, this makes room for the moves.
  for name in files_at(out, :new) {
    out.remove(Place.new.prefix + name, durable: false) catch _ {}
  }

  traces = read_traces(out)
  are_new_files_shown = (known_step else traces.step()) is :move_new_in | :clear_up
  if are_new_files_shown {
    check_contents(out, :shown)
    for name in traces.shown.reversed() {
      out.remove(name, durable: false)
      sync_if_possible(out)
    }
  }

  for name in traces.earlier {
    hidden = Place.earlier.prefix + name
    out.rename_new(hidden, name, durable: false) catch e {
      // A move that was cut short can leave a file under both names.
      if e.reason != :exists or out.read(hidden) != out.read(name) { fail e }
    }

    sync_if_possible(out)
  }
}

// A failed save after which the earlier result may not be as it was.
type NotAsItWas = hidden(folder: Text, cause: Text) | unsynced

NotAsItWas is Shown {
  fn text(self) -> Text {
    match self {
      :hidden(folder, cause) => "the files couldn't be put back ({cause}), "
        + "so any earlier result may be partly or wholly in the hidden folder \"{folder}\""
      :unsynced => "the disk keeps failing, so it may hold the earlier result or the new one"
    }
  }
}

fn undo(out: io.Folder, known_step: Step?) {
  keep_trying(() => put_back(out, known_step)) catch e {
    fail NotAsItWas.hidden(out.name_of(Place.earlier.folder), "{e}")
  }

  out.sync() catch _ { fail NotAsItWas.unsynced }
  keep_trying(() => clear_up(out)) catch _ {}
}

// Undoes the work of a run that was cut off, unless all its files were in place.
fn recover(out: io.Folder) {
  step = unfinished_step(out) else return
  if step == :clear_up { check_contents(out, :earlier) } else { undo(out, none) }
  clear_up(out)
}

fn each_file<E>(wall: Wall, joined: Joined, write: fn(Str, [u8]) fails E) {
  write(out_folder.mosaic_name(wall.format.kind), netpbm.encode(joined.picture))
  map = report.source_map(joined.sources, u16(wall.picture_count()))
  write(out_folder.map_name, netpbm.encode(map))
  write(out_folder.costs_name, report.costs(wall, joined))
}

fn write_new(out: io.Folder, wall: Wall, joined: Joined) {
  out.make_folders(Place.new.folder)
  out.make_folders(Place.earlier.folder)
  each_file(wall, joined, (name, bytes) => {
    file = out.create_new(Place.new.prefix + name, none)
    file.add(bytes)
    file.sync()
  })
}

// Returns the names of the files that it moved.
fn move_earlier_out(out: io.Folder) -> List<Text> {
  check_names(out)  // Again, since writing takes a while.
  earlier = files_at(out, :shown)
  for name in earlier.reversed() { out.rename(name, Place.earlier.prefix + name) }
  check_contents(out, :earlier)  // Again, now that nothing can take these files' names.
  earlier
}

fn move_new_in(out: io.Folder, kind: Kind) {
  for name in [out_folder.costs_name, out_folder.mosaic_name(kind), out_folder.map_name] {
    out.rename_new(Place.new.prefix + name, name)
  }
}

// Removes the hidden folders, unless something else has been put in them.
fn clear_up(out: io.Folder) {
  for place in [Place.new, :earlier] {
    for name in files_at(out, place).reversed() { out.remove(place.prefix + name) }
    _ = out.remove_folder_if_empty(place.folder)
  }
}

fn replace_files(options: Options, wall: Wall, joined: Joined) {
  proved require options.replace

  claim never uses files except [
    files.read,
    io.sync_parent,
    io.Folder.open_to_edit,
    io.Folder.make_folders,
    io.Folder.create_new,
    io.Folder.rename,
    io.Folder.rename_new,
    io.Folder.remove,
    io.Folder.remove_folder_if_empty,
    io.Folder.sync,
    io.File.add,
    io.File.sync,
  ]

  // Nothing is changed until the folder has passed its checks.
  claim before recover(_) {
    check_names returned _ and check_inputs returned _ and check_contents returned _
  }

  claim before io.Folder.make_folders(_, _, _, _) { recover returned _ }

  out = io.Folder.open_to_edit(options.out.path())
  check_names(out)
  check_inputs(out, options.inputs())
  check_contents(out, :shown)
  recover(out)

  var known_step: Step? = none
  {
    io.sync_parent(options.out.path())  // The run that made it may have been killed before this.
    write_new(out, wall, joined)
    moved = move_earlier_out(out)

    // With nothing moved aside, the traces won't show that the next step has begun.
    if moved.is_empty() { known_step = :move_new_in }
    move_new_in(out, wall.format.kind)
  } catch e {
    undo(out, known_step)
    if e is io.Error { reason, .. } { fail reason }
    fail e
  }

  keep_trying(() => clear_up(out)) catch e {
    io.print_error("seams: the mosaic is saved, but its hidden folders weren't removed: {e}")
  }
}

fn tree_options(replace_target: Bool) -> system.TreeOptions {
  system.TreeOptions { max_total_bytes: Size.largest(), mode: 0o666, replace_target }
}

type Abandoned {}

// Keeps other runs out during `work`, even those on other machines, and refuses a file or a link.
// The library does both for a save that would replace the folder, so this begins one, and then
// abandons it.
fn with_lock<E>(out: Path, work: fn() fails E) {
  file_trees.save_tree_with(out, tree_options(true), (edit _) => {
    work()
    fail Abandoned {}
  }) catch Abandoned(_) {}

  // Otherwise a power cut could bring the lock's file back.
  io.sync_parent(out) catch _ {}
}

fn save(options: Options, wall: Wall, joined: Joined) {
  claim never uses files except [
    files.read,
    file_trees.save_tree_with,
    file_trees.TreeWriter.add_file,
    io.sync_parent,
    replace_files,
  ]

  claim before file_trees.save_tree_with(_, tree, _) { options.replace or not tree.replace_target }

  // A save that replaces a folder deletes all that's in it by then, so none may ever go through.
  claim every file_trees.save_tree_with(_, tree, _) returned _ { not tree.replace_target }

  out = options.out.path()
  file_trees.save_tree_with(out, tree_options(false), (edit folder) => {
    each_file(wall, joined, (name, bytes) => folder.add_file(name, fill: add => add(bytes)))
  }) catch e {
    if not options.replace or e.code != "exists" { fail e }
    with_lock(out, () => replace_files(options, wall, joined))
  }
}

// If the disk fails just as a new folder appears, it may not last. With --replace, this doesn't
// give up there, but saves again, from the start, since a failed sync can't be redone.
fn save_or_retry(options: Options, wall: Wall, joined: Joined) {
  claim before file_trees.save_tree_with(_, _, _) {
    options.replace or not file_trees.save_tree_with called
  }

  claim succeeds == (save returned _)

  save(options, wall, joined) catch e {
    if not (options.replace and e is error.Error { effect: :outcome_unknown, .. }) { fail e }
    save(options, wall, joined) catch again {
      if again is NotAsItWas(_) { fail again }
      fail NotAsItWas.unsynced
    }
  }
}
