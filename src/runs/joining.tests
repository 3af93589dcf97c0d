// What a run makes of pictures and marks that fit: the mosaic, the map and the costs, or a refusal.
import server/scenarios { CommandResult, read_file, read_file_bytes, run_command, write_file }
import ../main { both, expect_failure, expect_join, with_empty_disk, with_pictures }

test "it saves the mosaic, the map and both costs" with scenarios {
  with_pictures(() => {
    costs = "pictures 1 and 2: new seam 0, old seam 0 (legal)\nmosaic: 6 by 1 at 0,0\n"
    expect run_command("{both} --out out") == CommandResult { stdout: costs }
    expect read_file_bytes("out/mosaic.pgm") == concat(["P5\n6 1\n9\n", [1, 1, 1, 1, 4, 7]])
    expect read_file_bytes("out/sources.pgm") == concat(["P5\n6 1\n2\n", [1, 1, 1, 2, 2, 2]])
    expect read_file("out/costs.txt") == costs
  })
}

test "any color but black marks a feature, however dark" with scenarios {
  with_pictures(() => {
    write_file("marks", "P3 6 1 255  0 0 0  0 0 0  0 0 1  255 0 0  0 0 0  0 0 0\n")
    costs = "pictures 1 and 2: new seam 3, old seam 0 (splits a feature)\nmosaic: 6 by 1 at 0,0\n"
    expect run_command("{both} --marks marks --out out") == CommandResult { stdout: costs }
    expect read_file_bytes("out/sources.pgm") == concat(["P5\n6 1\n2\n", [1, 1, 1, 1, 2, 2]])
  })
}

test "the faintest paint in any one color marks a feature, at any depth" with scenarios {
  (maximum, faint) = each((255, 1), (65_535, 1), (65_535, 256))
  paint = each("{faint} 0 0", "0 {faint} 0", "0 0 {faint}")
  with_pictures(() => {
    write_file("marks", "P3 6 1 {maximum}  0 0 0  0 0 0  {paint}  {paint}  0 0 0  0 0 0\n")
    costs = "pictures 1 and 2: new seam 3, old seam 0 (splits a feature)\nmosaic: 6 by 1 at 0,0\n"
    expect run_command("{both} --marks marks --out out") == CommandResult { stdout: costs }
    expect read_file_bytes("out/sources.pgm") == concat(["P5\n6 1\n2\n", [1, 1, 1, 1, 2, 2]])
  })
}

// Picture n is two pixels wide, and shows 200 times n in both.
test "the saved map names each of many pictures, in two bytes beyond 255" with scenarios {
  count = each(4, 255, 256, 300)
  with_empty_disk(() => {
    var command = "", costs = ""
    for n in 1..=count {
      write_file("p{n}", "P2 2 1 65535  {200 * n} {200 * n}\n")
      command.add("p{n} --at {n},0 ")
      if n > 1 {
        costs.add("pictures {n - 1} and {n}: new seam 400, old seam 400 (legal)\n")
      }
    }

    costs.add("mosaic: {count + 1} by 1 at 1,0\n")
    expect run_command("{command} --out out") == CommandResult { stdout: costs }
    expect read_file("out/costs.txt") == costs
    map = saved_samples("out/sources.pgm", count + 1, count)
    expect saved_samples("out/mosaic.pgm", count + 1, 65_535) == map.map(n => 200 * n)
    for x, n in map { expect n == max(x, 1) or n == min(x + 1, count) }
  })
}

// Reads a gray picture of one row, without the program's own reader.
fn saved_samples(path: Str, width: Int, maximum: Int) -> List<Int> {
  file = read_file_bytes(path) else panic("{path} is missing")
  bytes = file.strip_prefix("P5\n{width} 1\n{maximum}\n") else panic("{path} has the wrong header")
  size = if maximum < 256 { 1 } else { 2 }
  expect bytes.size == size * width
  List.filled_by(width, x => {
    if size == 1 { Int(bytes[x]) } else { 256 * Int(bytes[2 * x]) + bytes[2 * x + 1] }
  })
}

test "each join's line has its own costs, which can pass 16 bits" with scenarios {
  with_empty_disk(() => {
    write_file("west", "P2 3 1 65535  0 0 0\n")
    write_file("middle", "P2 4 1 65535  40000 9000 9000 9000\n")
    write_file("east", "P2 3 1 65535  9300 9700 5\n")
    write_file("marks", "P2 7 1 1  0 0 0 1 1 0 0\n")
    costs = "pictures 1 and 2: new seam 80000, old seam 80000 (legal)\n"
      + "pictures 2 and 3: new seam 1000, old seam 600 (splits a feature)\n"
      + "mosaic: 7 by 1 at 0,0\n"
    expect run_command("west --at 0,0 middle --at 2,0 east --at 4,0 --marks marks --out out")
      == CommandResult { stdout: costs }
    expect read_file("out/costs.txt") == costs
  })
}

test "a tall join of black to white costs more than 32 bits hold" with scenarios {
  with_empty_disk(() => {
    header = "P5 2 33000 65535\n"
    write_file("west", concat([header, List.filled(4 * 33_000, u8(0))]))
    write_file("east", concat([header, List.filled(4 * 33_000, u8(255))]))
    cost = 33_000 * 2 * 65_535
    costs =
      "pictures 1 and 2: new seam {cost}, old seam {cost} (legal)\n" + "mosaic: 3 by 33000 at 0,0\n"
    expect run_command("{both} --out out") == CommandResult { stdout: costs }
  })
}

test "color pictures that aren't level are cropped to the rows that they share" with scenarios {
  with_empty_disk(() => {
    write_file("west", "P6 2 2 255\nabcdefghijkl")
    write_file("east", "P6 2 2 255\njklmnopqrstu")
    expect run_command("west --at -7,-1 east --at -6,0 --out out").exit_code == 0
    expect read_file("out/mosaic.ppm") == "P6\n3 1\n255\nghijklmno"
  })
}

test "the last line shows that rows were dropped" with scenarios {
  with_empty_disk(() => {
    write_file("west", "P2 3 3 255  1 2 3  4 5 6  7 8 9\n")
    write_file("east", "P2 3 3 255  9 5 3  4 5 6  7 8 9\n")
    costs = "pictures 1 and 2: new seam 2, old seam 2 (legal)\nmosaic: 4 by 1 at 5,-1\n"
    expect run_command("west --at 5,-3 east --at 6,-1 --out out") == CommandResult { stdout: costs }
  })
}

test "a seam between color pictures goes round a diagonal feature" with scenarios {
  with_empty_disk(() => {
    write_file(
      "a",
      "P3 4 3 255  136 74 71 74 119 107 106 94 46 100 81 139\n"
        + "40 47 139 56 45 55 46 48 101 44 131 51\n"
        + "105 104 102 80 60 80 49 84 89 122 89 115\n",
    )
    write_file(
      "b",
      "P3 4 3 255  78 86 73 64 82 94 55 56 111 40 131 132\n"
        + "88 50 112 62 45 87 98 117 123 140 109 88\n"
        + "121 45 119 95 46 87 120 103 137 129 80 93\n",
    )
    write_file("marks", "P2 5 3 1  0 1 0 0 0  0 0 1 0 0  0 0 0 1 0\n")
    expect_join(
      "a --at 0,0 b --at 1,0 --marks marks",
      "pictures 1 and 2: new seam 98, old seam 74 (splits a feature)\nmosaic: 5 by 3 at 0,0\n",
      "12222 12222 12222",
    )
  })
}

test "three pictures of 16 bits can all overlap" with scenarios {
  with_empty_disk(() => {
    write_file("a", "P2 5 2 65535  40000 51000 12000 38000 24000  53000 15000 65000 50000 43000\n")
    write_file("b", "P2 5 2 65535  52000 23000 50000 46000 24000  47000 54000 57000 30000 57000\n")
    write_file("c", "P2 5 2 65535  62000 45000 35000 22000 65000  50000 63000 6000 20000 22000\n")
    expect_join(
      "a --at 0,0 b --at 1,0 c --at 2,0",
      "pictures 1 and 2: new seam 41000, old seam 41000 (legal)\n"
        + "pictures 2 and 3: new seam 46000, old seam 46000 (legal)\n"
        + "mosaic: 7 by 2 at 0,0\n",
      "1112333 1112333",
    )
  })
}

test "a feature that no picture holds is refused, and nothing is saved" with scenarios {
  with_pictures(() => {
    write_file("marks", "P2 6 1 1  1 1 1 1 1 1\n")
    expect_failure(
      "{both} --marks marks",
      1,
      "can't join pictures 1 and 2: no picture holds all of the feature marked at 5,0",
    )
  })
}

// The mosaic begins at -3,11 on the wall. The feature fits neither of the last two pictures.
test "a refusal gives its join, and a column and row of the mosaic" with scenarios {
  with_empty_disk(() => {
    write_file("photo", "P2 3 4 9  1 1 1  1 1 1  1 1 1  1 1 1\n")
    write_file("marks", "P2 7 3 1  0 0 0 0 0 0 0  0 0 0 1 1 0 0  0 0 0 0 0 1 0\n")
    expect_failure(
      "photo --at -3,10 photo --at -1,11 photo --at 1,10 --marks marks",
      1,
      "can't join pictures 2 and 3: no picture holds all of the feature marked at 5,2",
    )
  })
}

test "a feature that only a corner holds together is refused as one" with scenarios {
  with_empty_disk(() => {
    write_file("a", "P2 3 2 255  1 2 3  4 5 6\n")
    write_file("marks", "P2 7 2 1  0 0 0 1 1 0 0  0 0 0 0 0 1 0\n")
    expect_failure(
      "a --at 0,0 a --at 2,0 a --at 4,0 --marks marks",
      1,
      "can't join pictures 2 and 3: no picture holds all of the feature marked at 5,1",
    )
  })
}

test "a seam between tiers can run where the old one can't" with scenarios {
  with_empty_disk(() => {
    write_file("a", "P2 4 4 255  50 50 50 50  50 50 50 50  50 50 50 50  50 50 50 50\n")
    write_file("b", "P2 4 4 255  51 51 51 70  70 52 52 70  70 51 51 51  50 50 50 50\n")
    expect_join(
      "a --at 0,0 b --at 0,1 --tiers 1,1",
      "tiers 1 and 2: new seam 16, old seam 18 (legal)\n" + "mosaic: 4 by 5 at 0,0\n",
      "1111 2211 2211 2211 2222",
    )
  })
}

test "the mosaic has just the columns that every tier has" with scenarios {
  with_empty_disk(() => {
    write_file("a", "P2 4 4 255  34 36 12 26  42 41 35 29  40 32 47 23  42 18 28 18\n")
    write_file("b", "P2 4 4 255  16 49 26 44  48 19 29 16  14 31 40 45  16 32 37 30\n")
    write_file("c", "P2 3 3 255  49 23 45  40 38 43  26 13 45\n")
    write_file("d", "P2 4 3 255  10 15 35 10  49 41 31 25  30 14 22 46\n")
    write_file("e", "P2 3 4 255  24 25 19  44 38 15  15 30 42  41 16 29\n")
    expect_join(
      "a --at -1,-2 b --at 1,-1 c --at 0,0 d --at 1,0 e --at 3,0 --tiers 2,3",
      "pictures 1 and 2: new seam 68, old seam 68 (legal)\n"
        + "pictures 3 and 4: new seam 82, old seam 82 (legal)\n"
        + "pictures 4 and 5: new seam 62, old seam 62 (legal)\n"
        + "tiers 1 and 2: new seam 146, old seam 146 (legal)\n"
        + "mosaic: 5 by 4 at 0,-1\n",
      "12222 34455 34455 34455",
    )
  })
}

test "a feature that only the lower tier holds comes from there" with scenarios {
  with_empty_disk(() => {
    write_file("a", "P2 4 3 255  18 46 14 26  17 41 38 40  34 23 16 41\n")
    write_file("b", "P2 4 3 255  11 34 37 48  10 38 27 24  47 16 30 11\n")
    write_file("c", "P2 5 3 255  11 11 44 10 34  23 37 11 43 24  38 41 45 24 32\n")
    write_file("d", "P2 3 3 255  24 24 39  28 11 36  45 16 21\n")
    write_file("marks", "P2 6 4 255  0 0 0 0 0 0  0 255 255 255 255 0  0 0 0 0 0 0  0 0 0 0 0 0\n")
    expect_join(
      "a --at 0,0 b --at 2,0 c --at 0,1 d --at 3,1 --tiers 2,2 --marks marks",
      "pictures 1 and 2: new seam 70, old seam 70 (legal)\n"
        + "pictures 3 and 4: new seam 78, old seam 78 (legal)\n"
        + "tiers 1 and 2: new seam 188, old seam 125 (splits a feature)\n"
        + "mosaic: 6 by 4 at 0,0\n",
      "111122 333334 333334 333334",
    )
  })
}

test "a feature that only the upper tier holds comes from there" with scenarios {
  with_empty_disk(() => {
    write_file("a", "P2 3 3 255  18 46 14  26 17 41  38 40 34\n")
    write_file("b", "P2 5 3 255  23 16 41 11 34  37 48 10 38 27  24 47 16 30 11\n")
    write_file("c", "P2 4 3 255  11 11 44 10  34 23 37 11  43 24 38 41\n")
    write_file("d", "P2 4 3 255  45 24 32 24  24 39 28 11  36 45 16 21\n")
    write_file("marks", "P2 6 4 255  0 0 0 0 0 0  0 0 0 0 0 0  0 255 255 255 255 0  0 0 0 0 0 0\n")
    expect_join(
      "a --at 0,0 b --at 1,0 c --at 0,1 d --at 2,1 --tiers 2,2 --marks marks",
      "pictures 1 and 2: new seam 106, old seam 44 (splits a feature)\n"
        + "pictures 3 and 4: new seam 32, old seam 32 (legal)\n"
        + "tiers 1 and 2: new seam 106, old seam 84 (splits a feature)\n"
        + "mosaic: 6 by 4 at 0,0\n",
      "111222 111222 122222 334444",
    )
  })
}

test "a feature waits for the tier that holds it" with scenarios {
  with_empty_disk(() => {
    write_file("a", "P2 3 4 255  34 36 12  26 42 41  35 29 40  32 47 23\n")
    write_file("b", "P2 3 4 255  42 18 28  18 16 49  26 44 48  19 29 16\n")
    write_file("c", "P2 3 4 255  14 31 40  45 16 32  37 30 49  23 45 40\n")
    write_file("marks", "P2 3 6 255  0 0 0  0 0 0  0 255 0  0 255 0  0 255 0  0 255 0\n")
    expect_join(
      "a --at 0,0 b --at 0,1 c --at 0,2 --tiers 1,1,1 --marks marks",
      "tiers 1 and 2: new seam 68, old seam 68 (legal)\n"
        + "tiers 2 and 3: new seam 46, old seam 46 (legal)\n"
        + "mosaic: 3 by 6 at 0,0\n",
      "111 111 333 333 333 333",
    )
  })
}

test "a feature that no tier holds is refused" with scenarios {
  with_empty_disk(() => {
    write_file("a", "P2 4 3 255  18 46 14 26  17 41 38 40  34 23 16 41\n")
    write_file("b", "P2 4 3 255  11 34 37 48  10 38 27 24  47 16 30 11\n")
    write_file("c", "P2 5 3 255  11 11 44 10 34  23 37 11 43 24  38 41 45 24 32\n")
    write_file("d", "P2 3 3 255  24 24 39  28 11 36  45 16 21\n")
    write_file("marks", "P2 6 4 255  0 255 0 0 0 0  0 0 255 255 255 0  0 0 0 0 0 0  0 0 0 0 0 0\n")
    expect_failure(
      "a --at 0,0 b --at 2,0 c --at 0,1 d --at 3,1 --tiers 2,2 --marks marks",
      1,
      "can't join the tiers: no picture holds all of the feature marked at 1,0",
    )
  })
}

test "one tier is joined just as it is without --tiers" with scenarios {
  with_pictures(() => {
    costs = "pictures 1 and 2: new seam 0, old seam 0 (legal)\nmosaic: 6 by 1 at 0,0\n"
    expect_join("{both} {each("", "--tiers 2")}", costs, "111222")
  })
}
