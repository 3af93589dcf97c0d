# Notes

## Open questions about the spec
There are none.

## Rules that must always hold
1. Every pixel of the mosaic is copied unchanged from one picture, from the same place on the wall.
2. The map names the picture that each pixel really came from.
3. A marked feature comes entirely from one picture, even where four meet, or the run is refused.
4. A run is refused for a feature only if no picture holds it, within the picture's columns and its tier's rows.
5. No new seam, within or between tiers, costs more than a legal old seam.
6. A run never damages my photographs. It deletes nothing but an earlier result and its own leftovers, whatever arrives in the folder meanwhile, and never leaves a mosaic beside another run's map.
7. After a run that succeeds, the mosaic, the map and the costs are just those that the same command would save in a new folder.
8. A run that's refused or is given wrong input leaves the earlier result as it was. So does one that can't save (exit code 3), or its message warns that it may not have, and names any hidden folder that holds it.
9. A picture that's cut off inside its pixels never gives a mosaic. The one accepted exception is a raw file that was already malformed, and is then cut by just as many bytes as it had too many.

## Other rules that a user would notice
These are the ones that neither SPEC.md nor README.md gives.

### Layout
- A run takes from 2 to 65,535 pictures over all its tiers, which is as many as a PGM map can number. A tier may be one picture.
- In a tier, each picture has to start and end further right than the one before, and share at least one column with it.
- The mosaic runs from the first tier's top row to the last tier's bottom row. The tiers have to share at least one column.

### Seams
- Each tier is joined at its full width, and protects only the features that one of its own pictures holds. The tiers are joined in the mosaic's columns.
- Each seam is the cheapest given the earlier ones, which aren't moved to suit it.
- A seam may cross a fault in the gaps between its painted pieces.
- A seam may run along the overlap's border, where it pays the one score there twice.
- A seam between tiers may leave an island: a feature that only one side holds can end up ringed by the other side's pixels, where that's cheapest.
- The old module isn't told of features. Its seam moves at most one column between rows, or between tiers, one row between columns.
- Between tiers, the mosaic so far is the old module's left picture, and the mosaic's left edge is its top. That decides which old seam is reported where they tie.
- The brightness of a color is 0.299 red, 0.587 green and 0.114 blue, rounded. Colors of equal brightness count as a match.

### Picture files
- A file with a second picture in it is refused.
- A comment will do in place of the blank or line end after a plain file's last sample.
- A raw file's header has to end in just one blank, so one that ends in CR LF is refused, even if the LF could be the first sample. Only blanks may follow its pixels, and not even those if the pixels' first byte could be more of the header (a blank or #), since the file could then be read in two ways.

### Messages
- A refusal gives one pixel of the feature, counted from 0 at the mosaic's top left. With one tier, it also names the two pictures that can't be joined.
- With `--tiers`, a message about a bad count or layout names the tier, even if there's only one.
- Wrong input and refusals are reported before anything that's wrong with `--out`.

### Saving
- `--replace` keeps the folder itself, with its permissions, so `--out` has to end in the folder's own name. A link to it, or `.`, gives exit code 3.
- An earlier result has only ordinary files, and no second mosaic. A link, a subfolder or even a Mac's .DS_Store gives exit code 3. Each line of its costs.txt is judged alone, byte for byte, and its pictures' headers may have any maximum.
- A file that arrives while the new files are written gives exit code 3. One that arrives later is left beside the new result, and stops the next `--replace`.
- A run that's killed while it saves may leave the hidden folder .partial-tree-of-NAME beside `--out`, which the next save removes. With `--replace` it may also leave .seams-new and .seams-earlier inside `--out`. The next `--replace` first puts the earlier result back, unless all of the killed run's files were in place. Anything in those two folders that hasn't a result's name gives exit code 3, and is kept.
- If the new result is saved but the hidden folders can't be removed, the run warns and gives exit code 0.
