import ./drawings { drawn_overlap, drawn_seam }

test "a seam pays for the edges that it runs down and across" {
  overlap = drawn_overlap("1234 5678")
  expect cost(overlap, drawn_seam("LL.. LL..")) == (2 + 3) + (6 + 7)
  expect cost(overlap, drawn_seam("L... LLL.")) == (1 + 2) + (2 + 6) + (3 + 7) + (7 + 8)
}

test "a margin has to come from the picture that reaches it" {
  overlap = drawn_overlap("000 000")
  expect is_legal(overlap, drawn_seam("L.. LL."))
  expect not is_legal(overlap, drawn_seam(each("L.. ...", "LLL L..", "L..", "L. L.")))
}

test "a seam can't pass between marked cells that touch, even at a corner" {
  seam = drawn_seam("LL.. LL..")
  expect not is_legal(drawn_overlap(each("0##0 0000", "0#00 00#0", "00#0 0#00")), seam)
  expect not is_legal(drawn_overlap("0#0 0#0"), drawn_seam("LL. L.."))
  expect is_legal(drawn_overlap(each("0#00 0#00", "0#0# #00#")), seam)
}

test "a pinned cell has to come from its own side" {
  overlap = drawn_overlap("00L0 0000 0R00")
  expect is_legal(overlap, drawn_seam(each("LLL. LL.. L...", "L.L. L... L.L.")))
  expect not is_legal(overlap, drawn_seam(each("LL.. LL.. L...", "LLL. LL.. LL..")))
}
