// Wrong input gives exit code 2 and says why, and nothing is saved.
import server/scenarios { write_file }
import ../main {
  both, expect_failure, expect_join, expect_no_change, small_wall_costs, with_empty_disk,
  with_pictures, with_small_wall, write_small_result,
}

test "wrong input is explained" with scenarios {
  with_pictures(() => {
    write_file("photo", "JFIF")
    expect_failure("west --at 0,0 north --at 1,0", 2, "\"north\": no such file or folder")
    expect_failure("west --at 0,0 photo --at 1,0", 2, "\"photo\": it isn't a PGM or PPM picture")
    expect_failure("west --at 0,0 east --at 5,0", 2, "pictures 1 and 2 don't overlap")
    expect_failure("west --at 0,0 east", 2, "each picture needs one --at (see --help)")
    expect_failure("{both} --out other", 2, "--out was given twice (see --help)")
    expect_failure("{both} --marks west", 2, "the marks are 5 by 1, but the mosaic is 6 by 1")
    write_file("tall", "P2 6 2 1  0 0 0 0 0 0  1 1 1 1 1 1\n")
    expect_failure("{both} --marks tall", 2, "the marks are 6 by 2, but the mosaic is 6 by 1")
    expect_failure("{both} --marks lost", 2, "\"lost\": no such file or folder")
    expect_failure("{both} --marks photo", 2, "\"photo\": it isn't a PGM or PPM picture")
    expect_failure(
      "west --at 0,0 east --at 1,3000000000",
      2,
      "--at must be two whole numbers of pixels, such as 380,-4 (see --help)",
    )
  })
}

test "a second layer of marks is refused, so that the first isn't left unprotected" with scenarios {
  with_pictures(() => {
    write_file("fault", "P2 6 1 1  0 0 1 1 0 0\n")
    write_file("cobbles", "P2 6 1 1  1 0 0 0 0 0\n")
    expect_failure(
      "{both} --marks fault --marks cobbles",
      2,
      "--marks was given twice (see --help)",
    )
  })
}

test "a tier that doesn't overlap the rows shared above it is refused" with scenarios {
  with_empty_disk(() => {
    write_file("a", "P2 3 3 255  1 2 3  1 2 3  1 2 3\n")
    write_file("b", "P2 3 3 255  1 2 3  1 2 3  1 2 3\n")
    write_file("c", "P2 4 2 255  1 2 3 4  1 2 3 4\n")
    expect_failure(
      "a --at 0,0 b --at 1,-1 c --at 0,2 --tiers 2,1",
      2,
      "tier 2 shares no row with tier 1",
    )
  })
}

test "wrong counts are explained" with scenarios {
  with_pictures(() => {
    for count in ["0", "-1", "3", "", "1.0", "one", "+1", "99999999999999999999"] {
      for tier, counts in ["{count},1", "1,{count}"] {
        expect_failure(
          "{both} --tiers {counts}",
          2,
          "--tiers must give tier {tier + 1} a whole number of pictures, from 1 to 2",
        )
      }
    }

    expect_failure("{both} --tiers 1", 2, "--tiers adds up to 1, but there are 2 pictures")
    expect_failure("{both} --tiers 1,2", 2, "--tiers adds up to 3, but there are 2 pictures")
    expect_failure("{both} --tiers 2 --tiers 2", 2, "--tiers was given twice (see --help)")
    expect_failure("west --at 0,0 --tiers 1", 2, "it takes at least two pictures to make a join")
  })
}

test "a wrong layout is explained, by tier" with scenarios {
  with_empty_disk(() => {
    write_file("a", "P2 2 2 9  1 1  1 1\n")
    write_file("deep", "P2 2 2 99  1 1  1 1\n")
    for (rest, message) in [
      ("a --at 1,0 --tiers 1,1", "tier 2 must start and end lower than tier 1 does"),
      ("a --at 2,1 --tiers 1,1", "tier 2 has no column that's in every tier above it"),
      (
        "deep --at 0,1 --tiers 1,1",
        "tier 2 and tier 1 must both be gray or both color, with one maximum",
      ),
      ("a --at 0,1 a --at 2,1 --tiers 1,2", "tier 2: pictures 2 and 3 don't overlap"),
      ("a --at 0,1 a --at 1,3 --tiers 1,2", "tier 2: no row of the wall is in every picture"),
      ("a --at 2,0 --tiers 2", "tier 1: pictures 1 and 2 don't overlap"),
    ] {
      expect_failure("a --at 0,0 {rest}", 2, message)
    }
  })
}

test "a plain picture or marks file that's cut off inside its last sample is refused"
    with scenarios {
  (name, contents) = each(
    ("east", "P2\n4 3\n255\n54 53 70 70\n55 51 66 70\n59 52 64 7"),
    ("cobble", "P3\n5 3\n255\n{"0 ".repeat(44)}25"),
  )
  with_small_wall(() => {
    write_file(name, contents)
    expect_no_change(
      "{both} --marks cobble --out out",
      2,
      "\"{name}\": it ends in a digit, so it may be cut short, or needs a line end",
    )
  })
}

test "a blank after a plain picture's last sample is enough" with scenarios {
  with_small_wall(() => {
    write_small_result()
    write_file("east", "P2\n4 3\n255\n54 53 70 70\n55 51 66 70\n59 52 64 70 ")
    expect_join("{both} --replace", small_wall_costs, "11222 11222 11222")
  })
}

test "a raw picture whose header ends in CR LF is refused, even with its last byte cut off"
    with scenarios {
  with_empty_disk(() => {
    write_file("a", "P2 3 2 255  1 2 3  4 5 6\n")
    write_file("b", "P5\r\n3 2\r\n255\r\nABCDE")
    expect_failure("a --at 0,0 b --at 1,0", 2, "\"b\": it ends before its last pixel")
  })
}
