const joins = "pictures 9 and 10: new seam 0, old seam 4325310000 (legal)\n"
  + "tiers 1 and 2: new seam 28, old seam 18 (splits a feature)\n"

const last = "mosaic: 940 by 502 at -2147483648,6\n"

expect mosaic_size(joins + last) == (940, 502)

test "costs that a run couldn't have written give no size" {
  file = each(
    Text(""),
    Text(joins),
    last + joins,
    joins + last + "\n",
    joins + last + joins + last,
    joins + last.trim(),
    "checked\n" + joins + last,
    (joins + last).replace("\n", "\r\n"),
    joins.replace("legal", "illegal") + last,
    joins.replace("28", "-28") + last,
    joins.replace("28", "028") + last,
    joins.replace("9 and 10", "9223372036854775807 and 0") + last,
    joins + last.replace("940", "+940"),
  )
  expect mosaic_size(file) is none
}
