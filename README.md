# Seams across a trench wall
Joins overlapping pictures of a trench wall along minimum-cut seams that avoid marked features, so that a join is less likely to pass for a shifted soil layer. The crew's old C module (legacy/) still scores the mismatch, and its top-to-bottom seam is reported beside the new one, which can also run sideways or upward.

## Running it
Build it, with a C compiler installed. The program is tmp/main, and needs the folder main.foreign beside it.

    stet build

Then draw some made-up photographs and join three of them:

    cd tmp
    python3 ../demo/draw_wall.py
    ./main west.ppm --at 0,0 middle.ppm --at 260,-4 east.ppm --at 520,6 --out wall

Look at wall/mosaic.ppm, paint its features on a black layer, and save that layer beside the folder, not in it. The demo has painted one already, marks.pgm. Join the wall again with `--replace`, as often as you change the marks:

    ./main west.ppm --at 0,0 middle.ppm --at 260,-4 east.ppm --at 520,6 --marks marks.pgm --out wall --replace

The new result takes the old one's place, and the run prints:

    pictures 1 and 2: new seam 2946, old seam 2839 (splits a feature)
    pictures 2 and 3: new seam 3329, old seam 3748 (legal)
    mosaic: 940 by 300 at 0,6

For a wall that's deeper than one picture, give the tiers from the top, and say how many pictures each has:

    ./main west.ppm --at 0,0 middle.ppm --at 260,-4 east.ppm --at 520,6 \
      low_west.ppm --at -10,200 low_middle.ppm --at 300,204 low_east.ppm --at 540,198 \
      --tiers 3,3 --marks deep_marks.pgm --out deep_wall

It prints:

    pictures 1 and 2: new seam 2946, old seam 2839 (splits a feature)
    pictures 2 and 3: new seam 3329, old seam 3748 (legal)
    pictures 4 and 5: new seam 3592, old seam 2537 (splits a feature)
    pictures 5 and 6: new seam 1724, old seam 1757 (legal)
    tiers 1 and 2: new seam 6546, old seam 6445 (splits a feature)
    mosaic: 940 by 502 at 0,6

- **Pictures** are PGM or PPM files of up to 16 bits, all of one kind and depth, already aligned and given from left to right. Each has an `--at`, which is where its top left pixel is on the wall, with y running down. They're numbered from 1 across the whole command. A plain (P2, P3) picture or marks file needs a line end or a blank after its last sample, or it's taken to be cut short.
- **Tiers** each have the rows that their pictures share. Without `--tiers` there's one. Each has to start and end lower than the one before, and share a row with it. The mosaic has the columns that all tiers share, and the last line gives its width, height and top left place on the wall. Each tier is joined from left to right, and then the tiers from the top down, with the old module turned on its side.
- **Marks** are optional. Run once without them, paint the features on a black layer over that mosaic, and save the layer as a PGM or PPM file. A run takes one such file, so merge any layers first. Every pixel that isn't black is protected, and pixels that touch, even at a corner, are one feature. Paint generously, since a feature sits a little differently in each picture. Some picture has to *hold* each feature, by having all of it within its columns and its tier's rows. So a fault that runs down through several tiers has to be painted in pieces that don't touch.
- **`--out`** names a folder that doesn't exist yet, unless you give `--replace`. It gets mosaic.ppm (or mosaic.pgm), sources.pgm, in which each pixel is the number of its picture from 1, and costs.txt.
- **`--replace`** lets `--out` be a folder that holds an earlier result, or is empty. The pictures, marks and tiers may all differ from last time. If the folder holds anything else, or a file that the run reads, the run names that file and changes nothing. Whatever arrives there during a run, under any name but a result's, is kept: the run either succeeds and leaves it, or gives exit code 3.
- **A run that fails** leaves the earlier result as it was, or says that it may not have. If the disk keeps failing, the folder may hold either result, or the earlier one may be left in the hidden folder .seams-earlier inside `--out`, and the message says which. A kill, Ctrl-C or a power cut can leave a result with files missing, but never with files of two runs. In each case, the next run with `--replace` clears up.
- **An earlier result** has a costs.txt with nothing but lines that a run prints, ending with the mosaic's. Its mosaic and its map, of which one may be missing, have headers just as a run writes them (raw, with no comment), with that line's width and height. **An edit that passes this rule, such as one to pixels alone, is lost,** so save retouched pictures somewhere else.
- **A seam's cost** adds up the difference in brightness between the pictures, on both sides of each pixel edge that it runs along.

The exit code is 1 if a join is refused because no picture holds all of a feature, 2 for wrong input, 3 if the result can't be saved, and 4 if it's saved but its costs can't be printed.

Two 24-megapixel pictures that overlap by a third take about 4 seconds and 1 GB of memory. Ten take about 30 seconds and 4.5 GB.

Three tiers of four 12-megapixel pictures that overlap by a third take about 25 seconds and 2.5 GB. A join of tiers takes a slower search if the cheapest seam would give a feature to a side that doesn't hold it. On pictures of pure noise, each such join adds 30 to 45 seconds, and the run takes 3 GB. slow/deep_wall.sh runs that case.

## How sure it is
**Proved,** whenever a run gets as far as a mosaic or a refusal. No proof says that it gets that far. The rules about joining are proved of the pictures and marks in memory. Getting those from your files, and the result into the saved files, is partly only tested (below).
- **Pixels.** Each pixel of the mosaic is copied unchanged from the picture that the map names, from the same place on the wall.
- **Layout.** Pictures are accepted just when they make a wall: they're of one kind and depth, and overlap in order, across and down (NOTES.md has the exact rules). Each tier has every row that its pictures share, and the mosaic has every column that the tiers share.
- **Features.** A pixel is marked just when it isn't black in the marks picture. Each feature comes from one picture, even where four pictures meet, or three or more pictures or tiers overlap. That relies on each seam being legal, which is checked on every join (below).
- **Refusals.** A run is refused for a feature only if no picture holds it, and the refusal has one of that feature's pixels.
- **Costs.** Each join's two costs are the true costs of the seam that it drew on the map and of the old module's seam. Both are measured on the same scores, which compare the new picture or tier with the mosaic so far. A seam's cost includes any part that a later picture covers, or that's in columns which the mosaic drops.
- **Legal seams.** Within a tier, a seam is called legal just when it splits no feature that the tier holds. Between tiers, it's called legal just when it leaves whole every feature that's held in the tiers so far, the new one included.
- **Files.** A raw (P5, P6) file's pixels are read unchanged and in order, provided that its header was read rightly. A picture is written as its header and then its pixels in order. The map numbers the pictures from 1.
- **Saving.** The saving routine is given the mosaic of the pictures and marks that were read. Without `--replace`, the only change that it asks for is that Stet's library save a new folder. No request that the library replace a folder ever goes through.
- **Replacing.** In a folder that's there already, the program removes, moves or overwrites only what's named mosaic.pgm, mosaic.ppm, sources.pgm or costs.txt, there or in its two hidden folders. Apart from that, it only removes those two folders, if they're empty. That a file under such a name is really an earlier result's is only tested.
- **Exit codes.** Once the command line has been read, the exit code is 0 or 4 just when the saving routine succeeded.

**Checked on every join.** The searches and the C module aren't proved, so the program checks their answers, and stops without saving if one is wrong. It's proved that a new seam which passes:
- is legal;
- costs no more than any other legal seam of any shape, and so no more than a legal old seam.

Each of the C module's scores is checked to be the difference in brightness, and its own cost for its seam is checked against the measure that's used for the new one.

**Only tested:**
- That there's always a legal seam once every feature is held, and that the searches find one that passes those checks. They're compared with trying every seam, and with a textbook maximum flow.
- That the C module's seam is the cheapest downward one, or between tiers, the cheapest from left to right.
- Reading the command line, giving each picture its position and tier, and that the file given as `--marks` is really used.
- That what's read from each file is handed on unchanged.
- Reading a file's header, and so where its pixels start, refusing a file in which that's unclear, and reading plain (P2, P3) files.
- That a file which is cut off inside its pixels is refused. Drawn files are cut at every byte.
- That each saved file gets the right contents, for up to 65,535 pictures, and the text of the costs, of the mosaic's size and place, and of every message.
- That the folder which is saved or changed is `--out`.
- That `--replace` takes an earlier result, and stops at a lone file, a second mosaic, a link, a subfolder, one of the run's inputs, or costs or a header that don't fit. Random edits are judged by a plain model of that rule.
- That Stet's library overwrites nothing, and that a new folder appears whole or not at all.
- That a file or a folder which arrives at any step of a save is kept.
- That two results are never mixed, through kills, power cuts, a failing disk and a second run at the same time, and that the next run clears up. The tests include disks that can't swap folders or make links.
- That a replaced folder holds just what a new one would.
- That the earlier result stays as it was if a run is refused, is given wrong input or can't save, or else that the message says truly where it is.

`stet prove --list-claims` lists the claims themselves. The main ones are on `assemble` in src/tiers.stet for the whole wall, and on `join_strip` in src/mosaic.stet for one tier. Their terms are defined in src/tier_rules.stet and src/mosaic_rules.stet.
