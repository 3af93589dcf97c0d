// Saving in a new folder, and in place of an earlier result.
import io
import server/scenarios {
  CommandResult, check_all_or_nothing, check_concurrent, main_host, read_file, read_file_bytes,
  run_command, start_command, write_file,
}
import ../main {
  both, expect_join, expect_no_change, files_in, small_wall_costs, wider, with_pictures,
  with_small_wall,
}

test "neither a photograph nor an earlier result is overwritten" with scenarios {
  with_pictures(() => {
    expect run_command("{both} --out first").exit_code == 0
    for name in ["west", "first"] {
      expect run_command("{wider} --out {name}") == CommandResult {
        exit_code: 3,
        stderr: "seams: can't save \"{name}\": it already exists\n",
      }
    }

    expect read_file("west") == "P2 5 1 9  1 1 1 1 1\n"
    expect read_file_bytes("first/sources.pgm") == concat(["P5\n6 1\n2\n", [1, 1, 1, 2, 2, 2]])
  })
}

test "of two runs that save to one folder at once, only one does" with scenarios {
  with_pictures(() => {
    narrow = start_command("{both} --out out")
    wide = start_command("{wider} --out out")
    exit_codes = (narrow.wait_for_exit(1m), wide.wait_for_exit(1m))
    expect exit_codes == (0, 3) or exit_codes == (3, 0)
    for name in ["mosaic", "sources"] {
      saved = read_file("out/{name}.pgm") else panic("{name} is missing")
      expect saved.starts_with(if exit_codes == (0, 3) { "P5\n6 1\n" } else { "P5\n7 1\n" })
    }
  })
}

test "whatever fails, all three files are saved or none is" with scenarios {
  with_pictures(() => check_all_or_nothing("{both} --out out"))
}

// Expects `out` to hold just what the command saves in the new folder `fresh`.
fn expect_as_new(command: Str, fresh: Str) {
  expect run_command("{command} --out {fresh}").exit_code == 0
  expect files_in(fresh).size == 3 and files_in("out") == files_in(fresh)
}

test "a wall is joined again and again in one folder, which keeps the last success" with scenarios {
  with_small_wall(() => {
    write_file("low", "P2 5 3 255  50 52 51 80 90  70 75 53 65 70  40 40 40 40 40\n")
    write_file("layer", "P2 5 3 255  0 0 0 0 0  255 255 255 255 255  0 0 0 0 0\n")
    expect_join(both, small_wall_costs, "11222 11222 11222")
    expect_no_change("{both} --marks cobble --out out", 3, "can't save \"out\": it already exists")

    expect_join(
      "{both} --marks cobble --replace",
      "pictures 1 and 2: new seam 28, old seam 18 (splits a feature)\nmosaic: 5 by 3 at 0,0\n",
      "12222 12222 12222",
    )
    expect_as_new("{both} --marks cobble", "marked")
    expect_no_change(
      "{both} --marks layer --out out --replace",
      1,
      "can't join pictures 1 and 2: no picture holds all of the feature marked at 4,1",
    )

    expect_join(
      "--replace {both} low --at 0,1 --tiers 2,1",
      "pictures 1 and 2: new seam 18, old seam 18 (legal)\n"
        + "tiers 1 and 2: new seam 8, old seam 8 (legal)\n"
        + "mosaic: 5 by 4 at 0,0\n",
      "11222 33222 33322 33333",
    )
    expect_as_new("{both} low --at 0,1 --tiers 2,1", "deep")
    expect_no_change(
      "{both} low --at 0,3 --tiers 2,1 --out out --replace",
      2,
      "tier 2 shares no row with tier 1",
    )
  })
}

test "--replace makes no difference to a new folder" with scenarios {
  with_small_wall(() => {
    expect_join("{both} --replace", small_wall_costs, "11222 11222 11222")
    expect_as_new(both, "fresh")
  })
}

test "an empty folder is taken only with --replace" with scenarios {
  with_pictures(() => {
    main_host().run_function(() => io.make_folders("out") catch e { panic("{e}") })
    expect_no_change("{both} --out out", 3, "can't save \"out\": it already exists")
    expect run_command("{both} --out out/ --replace").exit_code == 0
    expect_as_new(both, "fresh")
  })
}

test "a gray mosaic doesn't stay beside a color run's map, nor the reverse" with scenarios {
  with_pictures(() => {
    write_file("color", "P6 2 1 255\nabcdef")
    for turn, command in [both, "color --at 0,0 color --at 1,0", both] {
      expect run_command("{command} --out out --replace").exit_code == 0
      expect_as_new(command, "fresh{turn}")
    }
  })
}

test "two runs that replace one folder at once don't mix their results" with scenarios {
  has_result = each(false, true)
  with_pictures(() => {
    if has_result {
      expect run_command("west --at 0,0 east --at 3,0 --out out").exit_code == 0
    }

    check_concurrent("{both} --out out --replace", "{wider} --out out --replace", busy: ["busy"])
  })
}
