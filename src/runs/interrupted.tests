// Saves that meet a failing disk, a file that arrives, a kill or a power cut, at each step.
import io
import sim
import server/scenarios {
  CommandResult, main_host, read_file, remove_file, run_command, write_file,
}
import ../main {
  Files, all_files, both, expect_no_change, files_in, north, not_a_result, wider, with_pictures,
}

// The files in `out` that aren't hidden.
fn shown_files() -> Files {
  var files = files_in("out")
  files.retain((path, _) => not path.starts_with("."))
  files
}

// A local disk, a network share, and a memory card.
type DiskKind = ext4 | nfs | exfat

fn use_disk(kind: DiskKind) {
  main_host().edit_disk(disk => {
    disk.supports_swaps = kind == :ext4
    disk.supports_new_renames = kind == :ext4
    disk.supports_links = kind != :exfat
  })
}

type Held = earlier | new

// Replaces a result again and again, with a fault one step later each time, until a run misses it.
fn replace_with_each_fault(
  set_fault: fn(Int),
  clear_fault: fn() -> Bool,
  judge: fn(CommandResult, Held),
) {
  expect run_command("{wider} --out fresh").exit_code == 0
  var step = 0
  loop {
    expect run_command("{both} --out out --replace").exit_code == 0
    earlier = files_in("out")
    set_fault(step)
    result = run_command("{wider} --out out --replace")
    was_met = clear_fault()
    expect shown_files() == earlier or shown_files() == files_in("fresh")
    judge(result, if shown_files() == earlier { :earlier } else { :new })
    if not was_met { break }
    step += 1
  }

  expect step > 3
}

test "a run that can't save leaves the earlier result, whichever call fails" with scenarios {
  kind = each(DiskKind.all)
  with_pictures(() => {
    use_disk(kind)
    replace_with_each_fault(
      step => main_host().edit_disk(disk => { disk.failing_calls = [step] }),
      () => main_host().edit_disk(disk => replace(edit disk.failing_calls, []).is_empty()),
      (result, held) => {
        expect (result.exit_code == 0) == (held == :new)
        expect files_in("out") == shown_files()
      },
    )
  })
}

test "if the disk keeps failing, the message says that the result may be the new one"
    with scenarios {
  with_pictures(
    () => replace_with_each_fault(
      step => main_host().edit_disk(disk => { disk.syncs_before_failure = step }),
      () => main_host().edit_disk(disk => {
        disk.syncs_before_failure = none
        replace(edit disk.has_met_fault, false)
      }),
      (result, held) => {
        message = "seams: can't save \"out\": "
          + "the disk keeps failing, so it may hold the earlier result or the new one\n"
        expect if result.exit_code == 0 {
          held == :new
        } else {
          result == CommandResult { exit_code: 3, stderr: message }
        }
      },
    )
  )
}

test "a full disk leaves the earlier result" with scenarios {
  room = each(0, 20, 40)
  with_pictures(() => {
    expect run_command("{both} --out out").exit_code == 0
    main_host().edit_disk(disk => { disk.free_bytes = room })
    expect_no_change("{wider} --out out --replace", 3, "can't save \"out\": the disk is full")
  })
}

fn is_among(files: Files, all: Files) -> Bool { files.all((name, file) => all.get(name) == file) }

// What the exit code and the message say of the earlier result has to be so.
fn expect_true_report(result: CommandResult, earlier: Files, fresh: Files) {
  shown = shown_files()
  expect result.exit_code is 0 | 3
  expect is_among(shown, earlier) or is_among(shown, fresh)
  if result.exit_code == 0 {
    expect shown == fresh
  } else if result.stderr.cut_text("the hidden folder \"") is (_, some(rest)) {
    hidden = files_in(rest.cut('"').0)
    expect earlier.all((name, file) => hidden.get(name) == file or shown.get(name) == file)
  } else if result.stderr.contains("may hold the earlier result or the new one") {
    expect shown == earlier or shown == fresh
  } else {
    expect shown == earlier
  }
}

test "however long the disk fails, the run says truly where the earlier result is" with scenarios {
  set_time_limit(120s)
  kind = each(DiskKind.all)
  failures = each(2, 3, 1000)
  with_pictures(() => {
    use_disk(kind)
    expect run_command("{wider} --out fresh").exit_code == 0
    var step = 0
    loop {
      expect run_command("{both} --out out --replace").exit_code == 0
      earlier = files_in("out")
      expect earlier.size == 3
      main_host()
        .edit_disk(disk => { disk.failing_changes = [step] + List.filled(failures - 1, 0) })
      result = run_command("{wider} --out out --replace")
      left = main_host().edit_disk(disk => replace(edit disk.failing_changes, []).size)
      expect_true_report(result, earlier, files_in("fresh"))
      if left == failures { break }
      step += 1
    }

    expect step > 3
  })
}

// What's at `out` before a run.
type Start = result | empty | missing

// Clears the machine of all that runs have saved, and sets `out` up.
fn begin_with(start: Start) {
  main_host().run_function(() => {
    {
      io.remove_tree("out")
      if start == :empty { io.make_folders("out") }
    } catch e {
      panic("{e}")
    }
  })

  if start == :result { expect run_command("{both} --out out").exit_code == 0 }
}

// Runs --replace again and again from one start, and pauses each run one file operation later for
// `interrupt`, until a run gets to its end first. `judge` is given the run's result, the files that
// it started from, and what `interrupt` returned. The folder `fresh` has what the run should save.
fn interrupt_each_step<T>(
  start: Start,
  interrupt: concurrent fn(Int) -> T,
  judge: fn(CommandResult, Files, T),
) {
  expect run_command("{wider} --out fresh").exit_code == 0
  var operation = 0
  loop {
    operation += 1
    begin_with(start)
    earlier = files_in("out")
    (result, interruption) = sim.pause_at_file_operation(
      operation,
      1m,
      () => run_command("{wider} --out out --replace"),
      interrupt,
    )

    judge(result, earlier, interruption else break)
  }

  expect operation > 3
}

test "a photograph that's put in the folder while the new files are written is kept"
    with scenarios {
  set_time_limit(120s)
  var was_written = false
  with_pictures(
    () => interrupt_each_step(
      :result,
      _ => {
        write_file("out/north", north)
        read_file("out/.seams-new/costs.txt") is not none
      },
      (result, earlier, is_written) => {
        if was_written { return }  // A later one needn't stop the run.
        was_written = is_written
        expect result.exit_code == 3 and read_file("out/north") == north
        remove_file("out/north")
        expect files_in("out") == earlier
      },
    )
  )

  expect was_written
}

test "a photograph that arrives after the new costs are written is kept" with scenarios {
  set_time_limit(120s)
  with_pictures(
    () => interrupt_each_step(
      :result,
      _ => {
        is_written = all_files()
          .any((path, file) => not path.starts_with("fresh/") and file.contains("mosaic: 7 by 1"))
        if is_written { write_file("out/north.pgm", north) }
        is_written
      },
      (_, _, has_arrived) => {
        if has_arrived {
          expect read_file("out/north.pgm") == north
          remove_file("out/north.pgm")
        }

        expect run_command("{both} --out out --replace").exit_code == 0
      },
    )
  )
}

// The paths of a file, of one in a folder, and of some that could pass for a run's own.
const arrivals = ["north.pgm", "day2/mosaic.pgm", ".north", "mosaic.pgm.new"]

test "whatever arrives at whatever moment is kept, beside one whole result" with scenarios {
  set_time_limit(120s)
  start = each(Start.all)
  with_pictures(
    () => interrupt_each_step(
      start,
      _ => for path in arrivals { write_file("out/{path}", north) },
      (result, earlier, _) => {
        expect result.exit_code is 0 | 3
        var expected = if result.exit_code == 0 { files_in("fresh") } else { copy earlier }
        for path in arrivals { expected[path] = copy north.bytes }
        expect files_in("out") == expected
      },
    )
  )
}

test "a photograph that arrives at any step is kept, even under the mosaic's name" with scenarios {
  set_time_limit(120s)
  with_pictures(
    () => interrupt_each_step(
      :result,
      _ => write_file("out/mosaic.pgm", north),
      (_, _, _) => { expect read_file("out/mosaic.pgm") == north },
    )
  )
}

// Expects a run to leave nothing but its result, in `out` or beside it, and that to last.
fn expect_cleared_up() {
  expect run_command("{wider} --out out --replace").exit_code == 0
  expect all_files().keys().filter(path => path.starts_with(".") or path.contains("/.")) == []
  scenarios.power_loss()
  expect files_in("out") == files_in("fresh")
}

test "whatever fails in two runs, no results are mixed, and the next run clears up" with scenarios {
  set_time_limit(120s)
  (kind, start) =
    each((DiskKind.ext4, Start.result), (:nfs, :result), (:exfat, :empty), (:ext4, :missing))
  with_pictures(() => {
    use_disk(kind)
    expect run_command("{wider} --out fresh").exit_code == 0
    begin_with(start)
    earlier = files_in("out")
    simulate(
      () => for turn in 0..2 {
        result = run_command("{wider} --out out --replace")
        expect is_among(shown_files(), earlier) or is_among(shown_files(), files_in("fresh"))
        if result.exit_code == 0 {
          expect shown_files() == files_in("fresh")
          break
        }
      }
    )

    expect_cleared_up()
  })
}

// `then` is given the files that the killed run started from.
fn kill_at_each_step(then: fn(Files)) {
  interrupt_each_step(:result, caller => sim.kill(caller), (_, earlier, _) => then(earlier))
}

test "after a kill, a run that can't save still leaves one whole result" with scenarios {
  set_time_limit(120s)
  kind = each(DiskKind.all)
  with_pictures(() => {
    use_disk(kind)
    kill_at_each_step(earlier => {
      expected = if shown_files() == files_in("fresh") { files_in("fresh") } else { copy earlier }
      main_host().edit_disk(disk => { disk.syncs_before_failure = 0 })
      expect run_command("west --at 0,0 east --at 3,0 --out out --replace").exit_code == 3
      main_host().edit_disk(disk => { disk.syncs_before_failure = none })
      expect shown_files() == expected
      expect_cleared_up()
    })
  })
}

test "after a kill, a file of the user's stops the next run, even among the hidden ones"
    with scenarios {
  set_time_limit(120s)
  path = each("north.pgm", ".seams-new/north.pgm", ".seams-earlier/north.pgm", "costs.txt")
  with_pictures(() => kill_at_each_step(_ => {
    write_file("out/{path}", north)
    earlier = files_in("out")
    expect run_command("{wider} --out out --replace").stderr
      == "seams: can't save \"out\": that would delete {path}, which {not_a_result}\n"
    expect files_in("out") == earlier
  }))
}
