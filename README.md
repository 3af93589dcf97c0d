# Seams across a trench wall
This command joins overlapping photographs of a trench wall into one mosaic. A bad join could look like a shifted soil layer, so it runs each seam where the pictures agree best, and keeps it out of any features that you mark. It never blends or changes a pixel, and it saves a map of which picture each pixel came from.

The crew's old C module (legacy/) still scores the mismatch between pictures. Its seam can only run downward. The new seam is a minimum cut, which can also run sideways or upward, and each run reports the costs of both.

## Making a first mosaic
You need Stet and a C compiler, and Python 3 for the demo. These commands build the program as tmp/main, draw some made-up photographs, and join three of them:

    stet build
    cd tmp
    python3 ../demo/draw_wall.py
    ./main west.ppm --at 0,0 middle.ppm --at 260,-4 east.ppm --at 520,6 --out wall

The pictures are given from left to right. Each has an `--at`, which is where its top left pixel is on the wall, with y running down. The run prints:

    pictures 1 and 2: new seam 2556, old seam 2839 (legal)
    pictures 2 and 3: new seam 3329, old seam 3748 (legal)
    mosaic: 940 by 300 at 0,6

A seam's cost adds up the difference in brightness between the pictures, on both sides of each pixel edge that it runs along, so lower is better. The old seam is *legal* if it splits no marked feature. The last line gives the mosaic's width and height, and the place of its top left pixel on the wall.

The new folder wall has three files:
- mosaic.ppm is the mosaic. For gray pictures it's mosaic.pgm.
- sources.pgm is the map, in which each pixel is the number of its picture. Pictures are numbered from 1 across the whole command.
- costs.txt has the lines that were printed.

Your own pictures have to be aligned already. They can be PGM or PPM files of up to 16 bits, plain (P2, P3) or raw (P5, P6), and must all have one kind and depth.

## Protecting features
Open wall/mosaic.ppm, paint its features on a black layer, and save that layer as a PGM or PPM file beside the folder, not in it. The demo has painted one already, marks.pgm. Join the wall again with `--replace`, as often as you change the marks:

    ./main west.ppm --at 0,0 middle.ppm --at 260,-4 east.ppm --at 520,6 --marks marks.pgm --out wall --replace

The new result takes the old one's place, and the run prints:

    pictures 1 and 2: new seam 2946, old seam 2839 (splits a feature)
    pictures 2 and 3: new seam 3329, old seam 3748 (legal)
    mosaic: 940 by 300 at 0,6

**`--replace` can't see an edit to pixels alone, so such an edit is lost.** Save retouched pictures somewhere else.

Every pixel of the marks that isn't black is protected, and pixels that touch, even at a corner, are one feature. Paint generously, since a feature sits a little differently in each picture. A run takes one file of marks, so merge any layers first.

Each feature comes entirely from one picture. So some picture has to *hold* it, by having all of it within the picture's columns and its tier's rows, or the run is refused.

## Joining a deeper wall
A *tier* is one row of pictures across the wall, and without `--tiers` there's just one. For a wall that's deeper than one picture, give the tiers from the top, and say how many pictures each has:

    ./main west.ppm --at 0,0 middle.ppm --at 260,-4 east.ppm --at 520,6 \
      low_west.ppm --at -10,200 low_middle.ppm --at 300,204 low_east.ppm --at 540,198 \
      --tiers 3,3 --marks deep_marks.pgm --out deep_wall

It prints:

    pictures 1 and 2: new seam 2946, old seam 2839 (splits a feature)
    pictures 2 and 3: new seam 3329, old seam 3748 (legal)
    pictures 4 and 5: new seam 3592, old seam 2537 (splits a feature)
    pictures 5 and 6: new seam 1724, old seam 1757 (legal)
    tiers 1 and 2: new seam 6546, old seam 6445 (splits a feature)
    mosaic: 940 by 502 at 0,6

A tier has the rows that its pictures share, and the mosaic has the columns that all tiers share. Each tier has to start and end lower than the one before, and share a row with it. Each is joined from left to right, and then the tiers are joined from the top down, with the old module turned on its side.

No picture holds a fault that runs down through several tiers, so paint it in pieces that don't touch.

## Replacing a result
`--out` has to name a folder that doesn't exist yet, unless you give `--replace`. Then the folder may be empty, or hold an earlier result. The pictures, marks and tiers may all differ from last time. If the folder holds anything else, or a file that the run reads, the run names that file and changes nothing. Whatever arrives there during a run, under any name but a result's, is kept.

An earlier result has a costs.txt with nothing but lines that a run prints, ending with the mosaic's. Its mosaic and its map, of which one may be missing, have headers just as a run writes them (raw, with no comment), with that line's width and height. Any edit that passes this rule is lost.

A run that fails leaves the earlier result as it was, or says that it may not have. If the disk keeps failing, the folder may hold either result, or the earlier one may be left in the hidden folder .seams-earlier inside `--out`, and the message says which. A kill, Ctrl-C or a power cut can leave a result with files missing, but never with files of two runs. In each case, the next run with `--replace` clears up.

## Exit codes
| Code | Meaning |
|-|-|
| 0 | The result is saved. |
| 1 | The join is refused, because no picture holds all of a feature. |
| 2 | The input is wrong, or main.foreign is missing. |
| 3 | The result can't be saved. |
| 4 | The result is saved, but its costs can't be printed. |
| 101 | The C module's process failed, or the program found a bug in itself. |

## Limits
- The program needs the folder main.foreign beside it, which has the C module. If that's missing, the exit code is 2, just as for wrong input.
- Two 24-megapixel pictures that overlap by a third take about 4 seconds and 1 GB of memory. Ten take about 30 seconds and 4.5 GB. Three tiers of four 12-megapixel pictures take about 25 seconds and 2.5 GB.
- A join of tiers takes a slower search if the cheapest seam would give a feature to a side that doesn't hold it. On those three tiers, with pictures of pure noise, each such join adds 30 to 45 seconds, and the run takes 3 GB (slow/deep_wall.sh runs that case). Noise isn't the worst case. On seven 12-megapixel, 16-bit pictures in two tiers that differed by a smooth gradient, that search took a run from 7 seconds to 74.
- A plain picture or marks file needs a line end or a blank after its last sample, or it's taken to be cut short.
- A raw file that was already malformed, and is then cut by just as many bytes as it had too many, can't always be told from a good one. For example, extra blanks after its header would then be read as its first samples.

## What is proved, and what is only tested
### Proved
These rules are proved whenever a run gets as far as a mosaic or a refusal. No proof says that it gets that far. The rules about joining are proved of the pictures and marks in memory. Getting those from your files, and the result into the saved files, is partly only tested (below).
- **Pixels.** Each pixel of the mosaic is copied unchanged from the picture that the map names, from the same place on the wall.
- **Layout.** Pictures are accepted just when they make a wall: they're of one kind and depth, and overlap in order, across and down (NOTES.md has the details). Each tier has every row that its pictures share, and the mosaic has every column that the tiers share.
- **Features.** A pixel is marked just when it isn't black in the marks picture. Each feature comes from one picture, even where four pictures meet, or three or more pictures or tiers overlap. That relies on each seam being legal, which is checked on every join (below).
- **Refusals.** A run is refused for a feature only if no picture holds it, and the refusal has one of that feature's pixels.
- **Costs.** Each join's two costs are the true costs of the seam that it drew on the map and of the old module's seam. Both are measured on the same scores, which compare the new picture or tier with the mosaic so far. A seam's cost includes any part that a later picture covers, or that's in columns which the mosaic drops.
- **Legal seams.** Within a tier, a seam is called legal just when it splits no feature that the tier holds. Between tiers, it's called legal just when it leaves whole every feature that's held in the tiers so far, the new one included.
- **Files.** A raw (P5, P6) file's pixels are read unchanged and in order, provided that its header was read rightly. A picture is written as its header and then its pixels in order. The map numbers the pictures from 1.
- **Saving.** The saving routine is given the mosaic of the pictures and marks that were read. Without `--replace`, the only change that it asks for is that Stet's library save a new folder. No request that the library replace a folder ever goes through.
- **Replacing.** In a folder that's there already, the program removes, moves or overwrites only what's named mosaic.pgm, mosaic.ppm, sources.pgm or costs.txt, there or in its two hidden folders. Apart from that, it only removes those two folders, if they're empty.
- **The folder's listing.** Before `--replace` clears up after a killed run or makes its hidden folders, it has listed the folder. Apart from those two, the listing is empty, or has just costs.txt with one mosaic, the map or both. While a hidden folder is there, costs.txt may be alone. The hidden folders have nothing but a result's names. That a file under such a name is really an earlier result's is only tested.
- **Exit codes.** Once the command line has been read, the exit code is 0 or 4 just when the saving routine succeeded.

### Checked on every join
The searches and the C module aren't proved, so the program checks their answers, and stops without saving if one is wrong. It's proved that a new seam which passes is legal, and costs no more than any other legal seam of any shape. So it costs no more than a legal old seam.

Each of the C module's scores is checked to be the difference in brightness, and its own cost for its seam is checked against the measure that's used for the new one.

### Only tested
- There's always a legal seam once every feature is held, and the searches find one that passes those checks. They're compared with trying every seam, and with a textbook maximum flow.
- The C module's seam is the cheapest downward one, or between tiers, the cheapest from left to right.
- The command line is read rightly, so each picture gets its position and tier, and the file given as `--marks` is really used.
- What's read from each file is handed on unchanged.
- Headers and plain (P2, P3) files are read rightly, and a file is refused if it's unclear where its pixels start.
- A file that's cut off inside its pixels is refused, with the exception under Limits. The tests cut files at every byte.
- Each saved file gets the right contents, for up to 65,535 pictures, and what's printed has the right text.
- The folder that's saved or changed is `--out`.
- `--replace` takes an earlier result, and stops at a link, a subfolder, one of the run's inputs, or costs or a header that don't fit. Random edits are judged by a plain model of that rule.
- Stet's library overwrites nothing, and a new folder appears whole or not at all.
- A file or a folder that arrives at any step of a save is kept.
- Two results are never mixed, through kills, power cuts, a failing disk and a second run at the same time, and the next run clears up. The tests simulate a local disk, a network share and a memory card.
- A replaced folder holds just what a new one would.
- The earlier result stays as it was if a run is refused, is given wrong input or can't save, or else the message says truly where it is.

## Finding your way in the code
- src/main.stet reads the command line and the files, and src/netpbm.stet knows their format.
- `assemble` in src/tiers.stet joins the whole wall, and `join_strip` in src/mosaic.stet joins one tier. The main claims are on those two, and their terms are defined in src/tier_rules.stet and src/mosaic_rules.stet.
- src/saving.stet saves the result, and src/earlier_result.stet says what `--replace` may delete.
- The tests in src/runs/ run the whole command on a simulated machine, and the scripts in test/ run the built program.

`stet prove` proves the claims, `stet prove --list-claims` lists them, and `stet test --scripts` runs the tests. NOTES.md has the rules that must always hold.
