// These tests, and those in runs/, run the real main and the real C module on a simulated machine.
import file_details
import sim
import server/scenarios {
  CommandResult, check_all_or_nothing, check_concurrent, main_host, read_file, read_file_bytes,
  remove_file, run_command, start_command, write_file,
}

pub const both = "west --at 0,0 east --at 1,0"

const wider = "west --at 0,0 east --at 2,0"

// A photograph of the user's, which no run may delete.
const north = "P2 1 1 9  7\n"

fn with_files(files: [(Str, Str)], scene: fn()) {
  scenarios.run(main, autostart: false, files: files.map(x => (x.0, x.1.bytes)), scene)
}

pub fn with_empty_disk(scene: fn()) { with_files([], scene) }

// Two pictures of one row. In the four columns that `both` overlaps, the scores are 5, 0, 0 and 3.
pub fn with_pictures(scene: fn()) {
  with_files([("west", "P2 5 1 9  1 1 1 1 1\n"), ("east", "P2 5 1 9  6 1 1 4 7\n")], scene)
}

// Two pictures of three rows, and marks for a cobble that the cheapest seam would split.
pub fn with_small_wall(scene: fn()) {
  files = [
    ("west", "P2 4 3 255  50 50 52 60  50 51 50 58  50 53 50 57\n"),
    ("east", "P2 4 3 255  54 53 70 70  55 51 66 70  59 52 64 70\n"),
    ("cobble", "P2 5 3 255  0 0 255 0 0  0 255 255 255 0  0 0 255 0 0\n"),
  ]

  with_files(files, scene)
}

pub fn expect_failure(command: Str, exit_code: u8, message: Str) {
  expect run_command("{command} --out out")
    == CommandResult { exit_code, stderr: "seams: {message}\n" }
  expect read_file("out/sources.pgm") is none
}

test "neither a photograph nor an earlier result is overwritten" with scenarios {
  with_pictures(() => {
    expect run_command("{both} --out first").exit_code == 0
    for name in ["west", "first"] {
      expect run_command("{wider} --out {name}") == CommandResult {
        exit_code: 3,
        stderr: "seams: can't save \"{name}\": it already exists\n",
      }
    }

    expect read_file("west") == "P2 5 1 9  1 1 1 1 1\n"
    expect read_file_bytes("first/sources.pgm") == concat(["P5\n6 1\n2\n", [1, 1, 1, 2, 2, 2]])
  })
}

test "of two runs that save to one folder at once, only one does" with scenarios {
  with_pictures(() => {
    narrow = start_command("{both} --out out")
    wide = start_command("{wider} --out out")
    exit_codes = (narrow.wait_for_exit(1m), wide.wait_for_exit(1m))
    expect exit_codes == (0, 3) or exit_codes == (3, 0)
    for name in ["mosaic", "sources"] {
      saved = read_file("out/{name}.pgm") else panic("{name} is missing")
      expect saved.starts_with(if exit_codes == (0, 3) { "P5\n6 1\n" } else { "P5\n7 1\n" })
    }
  })
}

test "whatever fails, all three files are saved or none is" with scenarios {
  with_pictures(() => check_all_or_nothing("{both} --out out"))
}

// `map` has a word for each row, and a digit for each pixel.
pub fn expect_join(command: Str, costs: Str, map: Str) {
  expect run_command("{command} --out out") == CommandResult { stdout: costs }
  expect read_file("out/costs.txt") == costs
  rows = map.words().list()
  header = "P5\n{rows[0].size} {rows.size}\n{command.count("--at")}\n"
  expect read_file_bytes("out/sources.pgm")
    == concat([header, rows.join("").bytes.map(digit => digit - '0')])
}

// Files' contents, by their paths.
type Files = Map<Text, List<u8>>

// Every file on the machine.
fn all_files() -> Files { main_host().edit_disk(disk => disk.files) }

// The files in a folder, by their names there.
fn files_in(folder: Str) -> Files {
  var files = Files()
  for path, bytes in all_files() {
    if path.strip_prefix("{folder}/") is some(name) { files[name] = bytes }
  }

  files
}

// The files in `out` that aren't hidden.
fn shown_files() -> Files {
  var files = files_in("out")
  files.retain((path, _) => not path.starts_with("."))
  files
}

pub fn expect_no_change(command: Str, exit_code: u8, message: Str) {
  earlier = all_files()
  expect run_command(command) == CommandResult { exit_code, stderr: "seams: {message}\n" }
  expect all_files() == earlier
}

// Expects `out` to hold just what the command saves in the new folder `fresh`.
fn expect_as_new(command: Str, fresh: Str) {
  expect run_command("{command} --out {fresh}").exit_code == 0
  expect files_in(fresh).size == 3 and files_in("out") == files_in(fresh)
}

pub const small_wall_costs =
  "pictures 1 and 2: new seam 18, old seam 18 (legal)\nmosaic: 5 by 3 at 0,0\n"

test "a wall is joined again and again in one folder, which keeps the last success" with scenarios {
  with_small_wall(() => {
    write_file("low", "P2 5 3 255  50 52 51 80 90  70 75 53 65 70  40 40 40 40 40\n")
    write_file("layer", "P2 5 3 255  0 0 0 0 0  255 255 255 255 255  0 0 0 0 0\n")
    expect_join(both, small_wall_costs, "11222 11222 11222")
    expect_no_change("{both} --marks cobble --out out", 3, "can't save \"out\": it already exists")

    expect_join(
      "{both} --marks cobble --replace",
      "pictures 1 and 2: new seam 28, old seam 18 (splits a feature)\nmosaic: 5 by 3 at 0,0\n",
      "12222 12222 12222",
    )
    expect_as_new("{both} --marks cobble", "marked")
    expect_no_change(
      "{both} --marks layer --out out --replace",
      1,
      "can't join pictures 1 and 2: no picture holds all of the feature marked at 4,1",
    )

    expect_join(
      "--replace {both} low --at 0,1 --tiers 2,1",
      "pictures 1 and 2: new seam 18, old seam 18 (legal)\n"
        + "tiers 1 and 2: new seam 8, old seam 8 (legal)\n"
        + "mosaic: 5 by 4 at 0,0\n",
      "11222 33222 33322 33333",
    )
    expect_as_new("{both} low --at 0,1 --tiers 2,1", "deep")
    expect_no_change(
      "{both} low --at 0,3 --tiers 2,1 --out out --replace",
      2,
      "tier 2 shares no row with tier 1",
    )
  })
}

test "--replace makes no difference to a new folder" with scenarios {
  with_small_wall(() => {
    expect_join("{both} --replace", small_wall_costs, "11222 11222 11222")
    expect_as_new(both, "fresh")
  })
}

test "an empty folder is taken only with --replace" with scenarios {
  with_pictures(() => {
    main_host().run_function(() => io.make_folders("out") catch e { panic("{e}") })
    expect_no_change("{both} --out out", 3, "can't save \"out\": it already exists")
    expect run_command("{both} --out out/ --replace").exit_code == 0
    expect_as_new(both, "fresh")
  })
}

test "a gray mosaic doesn't stay beside a color run's map, nor the reverse" with scenarios {
  with_pictures(() => {
    write_file("color", "P6 2 1 255\nabcdef")
    for turn, command in [both, "color --at 0,0 color --at 1,0", both] {
      expect run_command("{command} --out out --replace").exit_code == 0
      expect_as_new(command, "fresh{turn}")
    }
  })
}

fn expect_kept(command: Str, name: Str, why: Str) {
  expect_no_change(
    "{command} --out out --replace",
    3,
    "can't save \"out\": that would delete {name}, which {why}",
  )
}

const not_a_result = "may not be part of an earlier result"

fn make_link(target: Str, at: Str) {
  main_host().run_function(() => {
    file_details.make_symlink_below(io.Folder.open_to_edit("."), at, target) catch e {
      panic("{e}")
    }
  })
}

test "a photograph that's kept in the folder is never replaced" with scenarios {
  has_result = each(false, true)
  path = each("north.pgm", ".north", "day2/north.pgm", "mosaic.ppm")
  with_pictures(() => {
    if has_result { expect run_command("{both} --out out").exit_code == 0 }
    write_file("out/{path}", north)
    expect_kept(both, path.cut('/').0, not_a_result)
  })
}

test "two photographs with a result's names aren't replaced" with scenarios {
  with_small_wall(() => {
    write_file("out/mosaic.ppm", "P6\n2 1\n255\nABCDEF")
    write_file("out/sources.pgm", "P2\n4 3\n255\n50 50 52 60\n50 51 50 58\n50 53 50 57\n")
    expect_kept(both, "mosaic.ppm", not_a_result)
    expect run_command("out/sources.pgm --at 0,0 east --at 1,0 --out wall")
      == CommandResult { stdout: small_wall_costs }
  })
}

// What's saved for the small wall, without marks.
pub fn write_small_result() {
  write_file("out/mosaic.pgm", "P5\n5 3\n255\n225FF233BF254@F")
  write_file("out/sources.pgm", concat([
    "P5\n5 3\n2\n",
    [1, 1, 2, 2, 2, 1, 1, 2, 2, 2, 1, 1, 2, 2, 2],
  ]))
  write_file("out/costs.txt", small_wall_costs)
}

test "a result with a note, a retouched mosaic or another map isn't replaced" with scenarios {
  (name, contents) = each(
    ("costs.txt", small_wall_costs + "check the step at column 2\n"),
    ("mosaic.pgm", Text("P5\n# retouched\n5 3\n255\n225FF233BF254@F")),
    ("sources.pgm", Text("P5\n4 3\n255\nABCDEFGHIJKL")),
  )
  with_small_wall(() => {
    write_small_result()
    write_file("out/{name}", contents)
    expect_kept(both, name, not_a_result)
  })
}

test "an untouched result is replaced, even without its mosaic or its map" with scenarios {
  missing: Str? = each(none, "mosaic.pgm", "sources.pgm")
  with_small_wall(() => {
    write_small_result()
    if missing is some(name) { remove_file("out/{name}") }
    expect_join(
      "{both} --marks cobble --replace",
      "pictures 1 and 2: new seam 28, old seam 18 (splits a feature)\nmosaic: 5 by 3 at 0,0\n",
      "12222 12222 12222",
    )
  })
}

// A text with N in place of each number that's written plainly, and those numbers.
fn outline(text: [u8]) -> (Text, List<Int>) {
  var form = "", numbers = List<Int>()
  for piece in text.chunks_by(byte => byte.is_digit()) {
    if piece.parse_digits(10) is some(number) and piece == "{number}".bytes {
      form.add("N")
      numbers.push(number)
    } else {
      form.add(piece.utf8_lossy().replace("N", "?"))
    }
  }

  (form, numbers)
}

fn is_line_of_join(line: [u8]) -> Bool {
  (form, numbers) = outline(line)
  form.replace("tiers", "pictures").replace("splits a feature", "legal")
      == "pictures N and N: new seam N, old seam N (legal)"
    and numbers[1] - 1 == numbers[0]
}

// A plain model of the rule for an earlier result, given a folder's files by their names.
fn is_result(files: Files) -> Bool {
  costs = files.get("costs.txt") else return false
  var lines = (costs.strip_suffix("\n") else return false).split('\n').list()
  last = lines.pop() else return false
  (form, size) = outline(last)
  lines.all(line => is_line_of_join(line))
    and form.replace("at -N", "at N").replace(",-N", ",N") == "mosaic: N by N at N,N"
    and not last.contains("-0")
    and files.size >= 2
    and files.all((name, file) => {
      (header, numbers) = outline(file)
      version = if name.ends_with(".ppm") { 6 } else { 5 }
      name == "costs.txt"
        or (header.starts_with("PN\nN N\nN\n")
          and numbers[..3] == [version, size[0], size[1]]
          and 1 <= numbers[3] <= 65_535)
    })
}

// What an edit may put in a file.
table Scrap | text: Str {
  nothing   | ""
  zero      | "0"
  two       | "2"
  six       | "6"
  minus     | "-"
  plus      | "+"
  blank     | " "
  line_end  | "\n"
  cr        | "\r"
  comment   | "# checked\n"
  join      | "tiers 2 and 3: new seam 0, old seam 7 (legal)\n"
  size      | "mosaic: 4 by 2 at -1,-1\n"
}

test "a result with any edit is replaced just if it still fits the rule, and otherwise kept" (
  scraps: [Scrap; 16],
) with scenarios {
  with_empty_disk(() => {
    write_file("photo", "P6 3 1 999\n\u{1}a\u{1}b\u{1}c\u{1}d\u{1}e\u{1}f\u{1}g\u{1}h\u{1}i")
    write_file("deep", "P5 3 2 255\nabcdef")
    command = sim.one_of([
      "photo --at 0,0 photo --at 1,0",
      "deep --at -1,-12 deep --at 0,-12 deep --at -1,-11 --tiers 2,1",
    ])
    expect run_command("{command} --out fresh").exit_code == 0
    fresh = files_in("fresh")
    for scrap in scraps {
      var files = copy fresh
      if Sim.below(3) == 0 { _ = files.swap_remove(sim.one_of(files.keys())) }
      name = sim.one_of(files.keys())
      file = files.get(name) else panic("it's a key")
      at = Sim.below(file.size + 1)
      cut = min(at + sim.one_of([0, 0, 1, 1, 2, file.size]), file.size)
      files[name] = concat([file[..at], scrap.text, file[cut..]])

      for path in files_in("out").keys() { remove_file("out/{path}") }
      for path, contents in files { write_file("out/{path}", contents) }
      result = run_command("{command} --out out --replace")
      if is_result(files) {
        expect result.exit_code == 0 and files_in("out") == fresh
      } else {
        expect result.exit_code == 3 and files_in("out") == files
        expect files.any((path, _) => result.stderr.contains("delete {path}, which"))
      }
    }
  })
}

test "a subfolder or a link isn't taken for the result's file of that name" with scenarios {
  is_link = each(false, true)
  with_pictures(() => {
    write_file("out/costs.txt", "")
    write_file("out/sources.pgm", "")
    if is_link {
      make_link("costs.txt", "out/mosaic.pgm")
    } else {
      write_file("out/mosaic.pgm/north", north)
    }

    expect_kept(both, "mosaic.pgm", not_a_result)
  })
}

test "a run doesn't replace a file that it reads, by whatever name" with scenarios {
  name = each("mosaic.pgm", "sources.pgm")
  with_pictures(() => {
    expect run_command("{both} --out out").exit_code == 0
    write_file("out/{name}", "P2 6 1 9  0 0 1 1 0 0\n")
    make_link("out/{name}", "link")
    for input in ["out/{name}", "./out/../out/{name}", "link"] {
      expect_kept("{input} --at 0,0 east --at 2,0", name, "this run reads")
      expect_kept("west --at 0,0 {input} --at 1,0", name, "this run reads")
      expect_kept("{both} --marks {input}", name, "this run reads")
    }
  })
}

test "--replace takes neither a photograph nor a link for its folder" with scenarios {
  with_pictures(() => {
    expect run_command("{both} --out out").exit_code == 0
    make_link("out", "link")
    for (name, kind) in [("west", "file"), ("link", "link")] {
      expect_no_change(
        "{wider} --out {name} --replace",
        3,
        "can't save \"{name}\": it's a {kind}, and only a folder can be replaced",
      )
    }
  })
}

test "two runs that replace one folder at once don't mix their results" with scenarios {
  has_result = each(false, true)
  with_pictures(() => {
    if has_result {
      expect run_command("west --at 0,0 east --at 3,0 --out out").exit_code == 0
    }

    check_concurrent("{both} --out out --replace", "{wider} --out out --replace", busy: ["busy"])
  })
}

// A local disk, a network share, and a memory card.
type DiskKind = ext4 | nfs | exfat

fn use_disk(kind: DiskKind) {
  main_host().edit_disk(disk => {
    disk.supports_swaps = kind == :ext4
    disk.supports_new_renames = kind == :ext4
    disk.supports_links = kind != :exfat
  })
}

// Replaces a result again and again, with a fault one step later each time, until a run misses it.
fn replace_with_each_fault(
  set_fault: fn(Int),
  clear_fault: fn() -> Bool,
  judge: fn(CommandResult, Held),
) {
  expect run_command("{wider} --out fresh").exit_code == 0
  var step = 0
  loop {
    expect run_command("{both} --out out --replace").exit_code == 0
    earlier = files_in("out")
    set_fault(step)
    result = run_command("{wider} --out out --replace")
    was_met = clear_fault()
    expect shown_files() == earlier or shown_files() == files_in("fresh")
    judge(result, if shown_files() == earlier { :earlier } else { :new })
    if not was_met { break }
    step += 1
  }

  expect step > 3
}

type Held = earlier | new

test "a run that can't save leaves the earlier result, whichever call fails" with scenarios {
  kind = each(DiskKind.all)
  with_pictures(() => {
    use_disk(kind)
    replace_with_each_fault(
      step => main_host().edit_disk(disk => { disk.failing_calls = [step] }),
      () => main_host().edit_disk(disk => replace(edit disk.failing_calls, []).is_empty()),
      (result, held) => {
        expect (result.exit_code == 0) == (held == :new)
        expect files_in("out") == shown_files()
      },
    )
  })
}

test "if the disk keeps failing, the message says that the result may be the new one"
    with scenarios {
  with_pictures(
    () => replace_with_each_fault(
      step => main_host().edit_disk(disk => { disk.syncs_before_failure = step }),
      () => main_host().edit_disk(disk => {
        disk.syncs_before_failure = none
        replace(edit disk.has_met_fault, false)
      }),
      (result, held) => {
        message = "seams: can't save \"out\": "
          + "the disk keeps failing, so it may hold the earlier result or the new one\n"
        expect if result.exit_code == 0 {
          held == :new
        } else {
          result == CommandResult { exit_code: 3, stderr: message }
        }
      },
    )
  )
}

test "a full disk leaves the earlier result" with scenarios {
  room = each(0, 20, 40)
  with_pictures(() => {
    expect run_command("{both} --out out").exit_code == 0
    main_host().edit_disk(disk => { disk.free_bytes = room })
    expect_no_change("{wider} --out out --replace", 3, "can't save \"out\": the disk is full")
  })
}

// What's at `out` before a run.
type Start = result | empty | missing

// Clears the machine of all that runs have saved, and sets `out` up.
fn begin_with(start: Start) {
  main_host().run_function(() => {
    {
      io.remove_tree("out")
      if start == :empty { io.make_folders("out") }
    } catch e {
      panic("{e}")
    }
  })

  if start == :result { expect run_command("{both} --out out").exit_code == 0 }
}

// Runs --replace again and again from one start, and pauses each run one file operation later for
// `interrupt`, until a run gets to its end first. `judge` is given the run's result, the files that
// it started from, and what `interrupt` returned. The folder `fresh` has what the run should save.
fn interrupt_each_step<T>(
  start: Start,
  interrupt: concurrent fn(Int) -> T,
  judge: fn(CommandResult, Files, T),
) {
  expect run_command("{wider} --out fresh").exit_code == 0
  var operation = 0
  loop {
    operation += 1
    begin_with(start)
    earlier = files_in("out")
    (result, interruption) = sim.pause_at_file_operation(
      operation,
      1m,
      () => run_command("{wider} --out out --replace"),
      interrupt,
    )

    judge(result, earlier, interruption else break)
  }

  expect operation > 3
}

test "a photograph that's put in the folder while the new files are written is kept"
    with scenarios {
  set_time_limit(120s)
  var was_written = false
  with_pictures(
    () => interrupt_each_step(
      :result,
      _ => {
        write_file("out/north", north)
        read_file("out/.seams-new/costs.txt") is not none
      },
      (result, earlier, is_written) => {
        if was_written { return }  // A later one needn't stop the run.
        was_written = is_written
        expect result.exit_code == 3 and read_file("out/north") == north
        remove_file("out/north")
        expect files_in("out") == earlier
      },
    )
  )

  expect was_written
}

test "a photograph that arrives after the new costs are written is kept" with scenarios {
  set_time_limit(120s)
  with_pictures(
    () => interrupt_each_step(
      :result,
      _ => {
        is_written = all_files()
          .any((path, file) => not path.starts_with("fresh/") and file.contains("mosaic: 7 by 1"))
        if is_written { write_file("out/north.pgm", north) }
        is_written
      },
      (_, _, has_arrived) => {
        if has_arrived {
          expect read_file("out/north.pgm") == north
          remove_file("out/north.pgm")
        }

        expect run_command("{both} --out out --replace").exit_code == 0
      },
    )
  )
}

// The paths of a file, of one in a folder, and of some that could pass for a run's own.
const arrivals = ["north.pgm", "day2/mosaic.pgm", ".north", "mosaic.pgm.new"]

test "whatever arrives at whatever moment is kept, beside one whole result" with scenarios {
  set_time_limit(120s)
  start = each(Start.all)
  with_pictures(
    () => interrupt_each_step(
      start,
      _ => for path in arrivals { write_file("out/{path}", north) },
      (result, earlier, _) => {
        expect result.exit_code is 0 | 3
        var expected = if result.exit_code == 0 { files_in("fresh") } else { copy earlier }
        for path in arrivals { expected[path] = copy north.bytes }
        expect files_in("out") == expected
      },
    )
  )
}

test "a photograph that arrives at any step is kept, even under the mosaic's name" with scenarios {
  set_time_limit(120s)
  with_pictures(
    () => interrupt_each_step(
      :result,
      _ => write_file("out/mosaic.pgm", north),
      (_, _, _) => { expect read_file("out/mosaic.pgm") == north },
    )
  )
}

fn is_among(files: Files, all: Files) -> Bool { files.all((name, file) => all.get(name) == file) }

// What the exit code and the message say of the earlier result has to be so.
fn expect_true_report(result: CommandResult, earlier: Files, fresh: Files) {
  shown = shown_files()
  expect result.exit_code is 0 | 3
  expect is_among(shown, earlier) or is_among(shown, fresh)
  if result.exit_code == 0 {
    expect shown == fresh
  } else if result.stderr.cut_text("the hidden folder \"") is (_, some(rest)) {
    hidden = files_in(rest.cut('"').0)
    expect earlier.all((name, file) => hidden.get(name) == file or shown.get(name) == file)
  } else if result.stderr.contains("may hold the earlier result or the new one") {
    expect shown == earlier or shown == fresh
  } else {
    expect shown == earlier
  }
}

test "however long the disk fails, the run says truly where the earlier result is" with scenarios {
  set_time_limit(120s)
  kind = each(DiskKind.all)
  failures = each(2, 3, 1000)
  with_pictures(() => {
    use_disk(kind)
    expect run_command("{wider} --out fresh").exit_code == 0
    var step = 0
    loop {
      expect run_command("{both} --out out --replace").exit_code == 0
      earlier = files_in("out")
      expect earlier.size == 3
      main_host()
        .edit_disk(disk => { disk.failing_changes = [step] + List.filled(failures - 1, 0) })
      result = run_command("{wider} --out out --replace")
      left = main_host().edit_disk(disk => replace(edit disk.failing_changes, []).size)
      expect_true_report(result, earlier, files_in("fresh"))
      if left == failures { break }
      step += 1
    }

    expect step > 3
  })
}

// Expects a run to leave nothing but its result, in `out` or beside it, and that to last.
fn expect_cleared_up() {
  expect run_command("{wider} --out out --replace").exit_code == 0
  expect all_files().keys().filter(path => path.starts_with(".") or path.contains("/.")) == []
  scenarios.power_loss()
  expect files_in("out") == files_in("fresh")
}

test "whatever fails in two runs, no results are mixed, and the next run clears up" with scenarios {
  set_time_limit(120s)
  (kind, start) =
    each((DiskKind.ext4, Start.result), (:nfs, :result), (:exfat, :empty), (:ext4, :missing))
  with_pictures(() => {
    use_disk(kind)
    expect run_command("{wider} --out fresh").exit_code == 0
    begin_with(start)
    earlier = files_in("out")
    simulate(
      () => for turn in 0..2 {
        result = run_command("{wider} --out out --replace")
        expect is_among(shown_files(), earlier) or is_among(shown_files(), files_in("fresh"))
        if result.exit_code == 0 {
          expect shown_files() == files_in("fresh")
          break
        }
      }
    )

    expect_cleared_up()
  })
}

// `then` is given the files that the killed run started from.
fn kill_at_each_step(then: fn(Files)) {
  interrupt_each_step(:result, caller => sim.kill(caller), (_, earlier, _) => then(earlier))
}

test "after a kill, a run that can't save still leaves one whole result" with scenarios {
  set_time_limit(120s)
  kind = each(DiskKind.all)
  with_pictures(() => {
    use_disk(kind)
    kill_at_each_step(earlier => {
      expected = if shown_files() == files_in("fresh") { files_in("fresh") } else { copy earlier }
      main_host().edit_disk(disk => { disk.syncs_before_failure = 0 })
      expect run_command("west --at 0,0 east --at 3,0 --out out --replace").exit_code == 3
      main_host().edit_disk(disk => { disk.syncs_before_failure = none })
      expect shown_files() == expected
      expect_cleared_up()
    })
  })
}

test "after a kill, a file of the user's stops the next run, even among the hidden ones"
    with scenarios {
  set_time_limit(120s)
  path = each("north.pgm", ".seams-new/north.pgm", ".seams-earlier/north.pgm", "costs.txt")
  with_pictures(() => kill_at_each_step(_ => {
    write_file("out/{path}", north)
    earlier = files_in("out")
    expect run_command("{wider} --out out --replace").stderr
      == "seams: can't save \"out\": that would delete {path}, which {not_a_result}\n"
    expect files_in("out") == earlier
  }))
}

test "a run doesn't delete a hidden file that it reads" with scenarios {
  path = each(".seams-new/mosaic.pgm", ".seams-earlier/mosaic.pgm")
  with_pictures(() => {
    write_file("out/{path}", "P5\n5 1\n9\n\u{1}\u{1}\u{1}\u{1}\u{1}")
    expect_kept("out/{path} --at 0,0 east --at 1,0", path, "this run reads")
  })
}
