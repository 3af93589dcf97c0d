#!/bin/sh
# If the costs can't be printed, the built program says so, and keeps what it has saved.
set -eu
if [ ! -c /dev/full ]; then
  echo "there's no /dev/full to print to" > "$SKIP_FILE"
  exit 0
fi

echo "P2 2 1 9  1 1" > photo
code=0
"$PROGRAM" photo --at 0,0 photo --at 1,0 --out wall > /dev/full 2> message || code=$?
test "$code" = 3
grep -q "^seams: the mosaic is saved, but its costs weren't printed: " message
diff - wall/costs.txt <<END
pictures 1 and 2: new seam 0, old seam 0 (legal)
mosaic: 3 by 1 at 0,0
END
