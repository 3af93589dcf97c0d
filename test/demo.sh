#!/bin/sh
# Runs README.md's example with the built program, $PROGRAM.
set -eu
python3 "$(dirname "$0")/../demo/draw_wall.py"
"$PROGRAM" west.ppm --at 0,0 middle.ppm --at 260,-4 east.ppm --at 520,6 --marks marks.pgm --out wall > printed
diff - printed <<END
pictures 1 and 2: new seam 2946, old seam 2839 (splits a feature)
pictures 2 and 3: new seam 3329, old seam 3748 (legal)
mosaic: 940 by 300 at 0,6
END
diff printed wall/costs.txt
