#!/bin/sh
# Runs README.md's examples with the built program, $PROGRAM.
set -eu
python3 "$(dirname "$0")/../demo/draw_wall.py"
"$PROGRAM" west.ppm --at 0,0 middle.ppm --at 260,-4 east.ppm --at 520,6 --out wall > printed
diff - printed <<END
pictures 1 and 2: new seam 2556, old seam 2839 (legal)
pictures 2 and 3: new seam 3329, old seam 3748 (legal)
mosaic: 940 by 300 at 0,6
END

"$PROGRAM" west.ppm --at 0,0 middle.ppm --at 260,-4 east.ppm --at 520,6 --marks marks.pgm --out wall --replace > printed
diff - printed <<END
pictures 1 and 2: new seam 2946, old seam 2839 (splits a feature)
pictures 2 and 3: new seam 3329, old seam 3748 (legal)
mosaic: 940 by 300 at 0,6
END
diff printed wall/costs.txt
"$PROGRAM" west.ppm --at 0,0 middle.ppm --at 260,-4 east.ppm --at 520,6 --marks marks.pgm --out fresh > printed
diff -r fresh wall

"$PROGRAM" west.ppm --at 0,0 middle.ppm --at 260,-4 east.ppm --at 520,6 \
  low_west.ppm --at -10,200 low_middle.ppm --at 300,204 low_east.ppm --at 540,198 \
  --tiers 3,3 --marks deep_marks.pgm --out deep_wall > printed
diff - printed <<END
pictures 1 and 2: new seam 2946, old seam 2839 (splits a feature)
pictures 2 and 3: new seam 3329, old seam 3748 (legal)
pictures 4 and 5: new seam 3592, old seam 2537 (splits a feature)
pictures 5 and 6: new seam 1724, old seam 1757 (legal)
tiers 1 and 2: new seam 6546, old seam 6445 (splits a feature)
mosaic: 940 by 502 at 0,6
END
diff printed deep_wall/costs.txt
