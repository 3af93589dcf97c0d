// What --replace takes for an earlier result, and what it stops at and keeps.
import file_details
import io
import sim
import server/scenarios { CommandResult, main_host, remove_file, run_command, write_file }
import ../main {
  Files, both, expect_join, expect_no_change, files_in, north, not_a_result, small_wall_costs,
  wider, with_empty_disk, with_pictures, with_small_wall, write_small_result,
}

fn expect_kept(command: Str, name: Str, why: Str) {
  expect_no_change(
    "{command} --out out --replace",
    3,
    "can't save \"out\": that would delete {name}, which {why}",
  )
}

fn make_link(target: Str, at: Str) {
  main_host().run_function(() => {
    file_details.make_symlink_below(io.Folder.open_to_edit("."), at, target) catch e {
      panic("{e}")
    }
  })
}

test "a photograph that's kept in the folder is never replaced" with scenarios {
  has_result = each(false, true)
  path = each("north.pgm", ".north", "day2/north.pgm", "mosaic.ppm")
  with_pictures(() => {
    if has_result { expect run_command("{both} --out out").exit_code == 0 }
    write_file("out/{path}", north)
    expect_kept(both, path.cut('/').0, not_a_result)
  })
}

test "two photographs with a result's names aren't replaced" with scenarios {
  with_small_wall(() => {
    write_file("out/mosaic.ppm", "P6\n2 1\n255\nABCDEF")
    write_file("out/sources.pgm", "P2\n4 3\n255\n50 50 52 60\n50 51 50 58\n50 53 50 57\n")
    expect_kept(both, "mosaic.ppm", not_a_result)
    expect run_command("out/sources.pgm --at 0,0 east --at 1,0 --out wall")
      == CommandResult { stdout: small_wall_costs }
  })
}

test "a result with a note, a retouched mosaic or another map isn't replaced" with scenarios {
  (name, contents) = each(
    ("costs.txt", small_wall_costs + "check the step at column 2\n"),
    ("mosaic.pgm", Text("P5\n# retouched\n5 3\n255\n225FF233BF254@F")),
    ("sources.pgm", Text("P5\n4 3\n255\nABCDEFGHIJKL")),
  )
  with_small_wall(() => {
    write_small_result()
    write_file("out/{name}", contents)
    expect_kept(both, name, not_a_result)
  })
}

test "an untouched result is replaced, even without its mosaic or its map" with scenarios {
  missing: Str? = each(none, "mosaic.pgm", "sources.pgm")
  with_small_wall(() => {
    write_small_result()
    if missing is some(name) { remove_file("out/{name}") }
    expect_join(
      "{both} --marks cobble --replace",
      "pictures 1 and 2: new seam 28, old seam 18 (splits a feature)\nmosaic: 5 by 3 at 0,0\n",
      "12222 12222 12222",
    )
  })
}

// A text with N in place of each number that's written plainly, and those numbers.
fn outline(text: [u8]) -> (Text, List<Int>) {
  var form = "", numbers = List<Int>()
  for piece in text.chunks_by(byte => byte.is_digit()) {
    if piece.parse_digits(10) is some(number) and piece == "{number}".bytes {
      form.add("N")
      numbers.push(number)
    } else {
      form.add(piece.utf8_lossy().replace("N", "?"))
    }
  }

  (form, numbers)
}

fn is_line_of_join(line: [u8]) -> Bool {
  (form, numbers) = outline(line)
  form.replace("tiers", "pictures").replace("splits a feature", "legal")
      == "pictures N and N: new seam N, old seam N (legal)"
    and numbers[1] - 1 == numbers[0]
}

// A plain model of the rule for an earlier result, given a folder's files by their names.
fn is_result(files: Files) -> Bool {
  costs = files.get("costs.txt") else return false
  var lines = (costs.strip_suffix("\n") else return false).split('\n').list()
  last = lines.pop() else return false
  (form, size) = outline(last)
  lines.all(line => is_line_of_join(line))
    and form.replace("at -N", "at N").replace(",-N", ",N") == "mosaic: N by N at N,N"
    and not last.contains("-0")
    and files.size >= 2
    and files.all((name, file) => {
      (header, numbers) = outline(file)
      version = if name.ends_with(".ppm") { 6 } else { 5 }
      name == "costs.txt"
        or (header.starts_with("PN\nN N\nN\n")
          and numbers[..3] == [version, size[0], size[1]]
          and 1 <= numbers[3] <= 65_535)
    })
}

// What an edit may put in a file.
table Scrap | text: Str {
  nothing   | ""
  zero      | "0"
  two       | "2"
  six       | "6"
  minus     | "-"
  plus      | "+"
  blank     | " "
  line_end  | "\n"
  cr        | "\r"
  comment   | "# checked\n"
  join      | "tiers 2 and 3: new seam 0, old seam 7 (legal)\n"
  size      | "mosaic: 4 by 2 at -1,-1\n"
}

test "a result with any edit is replaced just if it still fits the rule, and otherwise kept" (
  scraps: [Scrap; 16],
) with scenarios {
  with_empty_disk(() => {
    write_file("photo", "P6 3 1 999\n\u{1}a\u{1}b\u{1}c\u{1}d\u{1}e\u{1}f\u{1}g\u{1}h\u{1}i")
    write_file("deep", "P5 3 2 255\nabcdef")
    command = sim.one_of([
      "photo --at 0,0 photo --at 1,0",
      "deep --at -1,-12 deep --at 0,-12 deep --at -1,-11 --tiers 2,1",
    ])
    expect run_command("{command} --out fresh").exit_code == 0
    fresh = files_in("fresh")
    for scrap in scraps {
      var files = copy fresh
      if Sim.below(3) == 0 { _ = files.swap_remove(sim.one_of(files.keys())) }
      name = sim.one_of(files.keys())
      file = files.get(name) else panic("it's a key")
      at = Sim.below(file.size + 1)
      cut = min(at + sim.one_of([0, 0, 1, 1, 2, file.size]), file.size)
      files[name] = concat([file[..at], scrap.text, file[cut..]])

      for path in files_in("out").keys() { remove_file("out/{path}") }
      for path, contents in files { write_file("out/{path}", contents) }
      result = run_command("{command} --out out --replace")
      if is_result(files) {
        expect result.exit_code == 0 and files_in("out") == fresh
      } else {
        expect result.exit_code == 3 and files_in("out") == files
        expect files.any((path, _) => result.stderr.contains("delete {path}, which"))
      }
    }
  })
}

test "a subfolder or a link isn't taken for the result's file of that name" with scenarios {
  is_link = each(false, true)
  with_pictures(() => {
    write_file("out/costs.txt", "")
    write_file("out/sources.pgm", "")
    if is_link {
      make_link("costs.txt", "out/mosaic.pgm")
    } else {
      write_file("out/mosaic.pgm/north", north)
    }

    expect_kept(both, "mosaic.pgm", not_a_result)
  })
}

test "a run doesn't replace a file that it reads, by whatever name" with scenarios {
  name = each("mosaic.pgm", "sources.pgm")
  with_pictures(() => {
    expect run_command("{both} --out out").exit_code == 0
    write_file("out/{name}", "P2 6 1 9  0 0 1 1 0 0\n")
    make_link("out/{name}", "link")
    for input in ["out/{name}", "./out/../out/{name}", "link"] {
      expect_kept("{input} --at 0,0 east --at 2,0", name, "this run reads")
      expect_kept("west --at 0,0 {input} --at 1,0", name, "this run reads")
      expect_kept("{both} --marks {input}", name, "this run reads")
    }
  })
}

test "an untouched mosaic isn't replaced by a run that extends it" with scenarios {
  with_small_wall(() => {
    write_small_result()
    expect_kept("out/mosaic.pgm --at 0,0 east --at 3,0", "mosaic.pgm", "this run reads")
  })
}

test "--replace takes neither a photograph nor a link for its folder" with scenarios {
  with_pictures(() => {
    expect run_command("{both} --out out").exit_code == 0
    make_link("out", "link")
    for (name, kind) in [("west", "file"), ("link", "link")] {
      expect_no_change(
        "{wider} --out {name} --replace",
        3,
        "can't save \"{name}\": it's a {kind}, and only a folder can be replaced",
      )
    }
  })
}

// What a run leaves if it's killed just after its costs have moved in.
fn write_half_moved_result() {
  write_small_result()
  for name, contents in files_in("out") {
    write_file("out/.seams-earlier/{name}", contents)
    if name != "costs.txt" {
      write_file("out/.seams-new/{name}", contents)
      remove_file("out/{name}")
    }
  }
}

test "costs alone are replaced if a killed run left them so" with scenarios {
  with_small_wall(() => {
    write_half_moved_result()
    expect_join(
      "{both} --marks cobble --replace",
      "pictures 1 and 2: new seam 28, old seam 18 (splits a feature)\nmosaic: 5 by 3 at 0,0\n",
      "12222 12222 12222",
    )
    expect files_in("out").keys().sorted() == ["costs.txt", "mosaic.pgm", "sources.pgm"]
  })
}

test "costs alone are kept if no run left them so" with scenarios {
  with_small_wall(() => {
    write_file("out/costs.txt", small_wall_costs)
    expect_kept(both, "costs.txt", not_a_result)
  })
}

test "a photograph among a killed run's leftovers keeps them all as they are" with scenarios {
  with_small_wall(() => {
    write_half_moved_result()
    write_file("out/.seams-earlier/north.pgm", north)
    expect_kept(both, ".seams-earlier/north.pgm", not_a_result)
  })
}

test "a run doesn't delete a hidden file that it reads" with scenarios {
  path = each(".seams-new/mosaic.pgm", ".seams-earlier/mosaic.pgm")
  with_pictures(() => {
    write_file("out/{path}", "P5\n5 1\n9\n\u{1}\u{1}\u{1}\u{1}\u{1}")
    expect_kept("out/{path} --at 0,0 east --at 1,0", path, "this run reads")
  })
}
