#!/bin/sh
# If the costs can't be printed, the built program says so, keeps what it has saved, and gives an
# exit code that no failed save gives.
set -eu
if [ ! -c /dev/full ]; then
  echo "there's no /dev/full to print to" > "$SKIP_FILE"
  exit 0
fi

# Joins the photograph to itself at the first argument, and expects a mosaic as wide as the second.
expect_saved() {
  code=0
  "$PROGRAM" photo --at 0,0 photo --at "$1,0" --out wall ${3-} > /dev/full 2> message || code=$?
  test "$code" = 4
  grep -q "^seams: the mosaic is saved, but its costs weren't printed: " message
  diff - wall/costs.txt <<END
pictures 1 and 2: new seam 0, old seam 0 (legal)
mosaic: $2 by 1 at 0,0
END
}

echo "P2 3 1 9  1 1 1" > photo
expect_saved 1 4
expect_saved 2 5 --replace
