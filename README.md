# Seams across a trench wall
Joins overlapping pictures of a trench wall along minimum-cut seams that avoid marked features, so that a join is less likely to pass for a shifted soil layer. The crew's old C module (legacy/) still scores the mismatch, and its top-to-bottom seam is reported beside the new one, which can also run sideways or upward.

## Running it
Build it, with a C compiler installed. The program is tmp/main, and needs the folder main.foreign beside it.

    stet build

Then draw three made-up photographs and join them:

    cd tmp
    python3 ../demo/draw_wall.py
    ./main west.ppm --at 0,0 middle.ppm --at 260,-4 east.ppm --at 520,6 --marks marks.pgm --out wall

It prints:

    pictures 1 and 2: new seam 2946, old seam 2839 (splits a feature)
    pictures 2 and 3: new seam 3329, old seam 3748 (legal)

- **Pictures** are PGM or PPM files of up to 16 bits, all of one kind and depth, already aligned and given from left to right. Each has an `--at`, which is where its top left pixel is on the wall, with y running down. The mosaic has the rows that all of them share.
- **Marks** are optional. Run once without them, paint the features on a black layer over that mosaic, and save the layer as a PGM or PPM file. Every pixel that isn't black is protected, and pixels that touch, even at a corner, are one feature. Paint generously, since a feature sits a little differently in each picture.
- **`--out`** names a folder that doesn't exist yet. It gets mosaic.ppm (or mosaic.pgm), sources.pgm, in which each pixel is the number of its picture from 1, and costs.txt.
- **A seam's cost** adds up the difference in brightness between the pictures, on both sides of each pixel edge that it runs along.

The exit code is 1 if a join is refused because no picture holds all of a feature, 2 for wrong input, and 3 if the result can't be saved or printed.

Two 24-megapixel pictures that overlap by a third take about 4 seconds and 1 GB of memory. Ten take about 30 seconds and 4.5 GB.

## How sure it is
**Proved,** of the pictures in memory, whenever a run gets as far as an answer:
- Each pixel of the mosaic equals the pixel at the same place on the wall in the picture that the map names.
- If each seam keeps touching marked pixels together, then so does the whole mosaic, and every feature has one source. That holds even where three or more pictures overlap.
- A cut is refused only if every seam through that overlap would split a feature.

**Checked on every join.** The search itself isn't proved, so the program checks its answer, and stops without saving if that's wrong. It's proved that a seam which passes:
- splits no feature;
- costs no more than any other legal seam of any shape, and so no more than a legal old seam.

The old module's own cost for its seam is also checked against the measure that's used for the new one.

**Only tested:**
- The C module's scores, which brightnesses it's given, and that its seam is the cheapest downward one.
- That the search always finds its seam. It's compared with trying every seam, and with a textbook maximum flow.
- That a refusal names a feature which no picture holds.
- Reading and writing the files, which rows are kept, and that the printed costs belong to the seams on the map.
- That nothing is overwritten, and that the output folder appears whole or not at all.
