# Notes

## Open questions about the spec
- **Can rule 9 hold for a raw file that was already malformed?** One with extra blanks or a comment after its header's last blank is refused when it's whole. If it then loses exactly that many bytes, it's a well-formed file whose first samples look like blanks, and is read as one. Refusing those would refuse real photographs, so only the usual case, CR LF, is refused.

## Rules that must always hold
1. Every pixel of the mosaic is copied unchanged from one picture, from the same place on the wall.
2. The map names the picture that each pixel really came from.
3. A marked feature comes entirely from one picture, even where four meet, or the run is refused.
4. A run is refused for a feature only if no picture holds it, within the picture's columns and its tier's rows.
5. No new seam, within or between tiers, costs more than a legal old seam.
6. A run never damages my photographs. It deletes nothing but an earlier result and its own leftovers, whatever arrives in the folder meanwhile, and never leaves a mosaic beside another run's map.
7. After a run that succeeds, the mosaic, the map and the costs are just those that the same command would save in a new folder.
8. A run that's refused or is given wrong input leaves the earlier result as it was. So does one that can't save (exit code 3), or its message warns that it may not have, and names any hidden folder that holds it.
9. A picture that's cut off inside its pixels never gives a mosaic.

## Other rules that a user would notice
- A tier has only the rows that its pictures share, and may be one picture. Its rows have to start and end lower than those of the tier before, and share at least one row with them.
- The mosaic runs from the first tier's top row to the last tier's bottom row, in the columns that all tiers share. There has to be at least one. Every run that succeeds ends by giving the mosaic's size and place.
- Each tier is joined first, at its full width. It protects the features that one of its own pictures holds, and ignores the others, also in calling an old seam legal.
- Then each tier is joined to the mosaic so far, from the top down, in the mosaic's columns. That seam is legal if it leaves whole every feature that's held in the tiers so far, the new one included.
- A fault that runs down through several tiers is painted in pieces, since no picture holds all of it. A seam can cross it in the gaps.
- A seam between tiers may leave an island: a feature that only one side holds can end up ringed by the other side's pixels, where that's cheapest.
- Between tiers, the mosaic so far is the old module's left picture, and the mosaic's left edge is its top. That decides which old seam is reported where they tie.
- Pictures, and then tiers, are joined one at a time, each to the mosaic so far. So each seam is the cheapest given the earlier ones, and where three overlap, a later seam can cover part or all of an earlier one, whose cost is still reported whole.
- The old and the new seam are measured alike. The old module isn't told of features, and its seam is legal if it happens to split none.
- The old seam moves at most one column between rows, or between tiers, one row between columns.
- A seam may run along the overlap's border, where it pays the one score there twice.
- The brightness of a color is 0.299 red, 0.587 green and 0.114 blue, rounded. Colors of equal brightness count as a match.
- In a tier, each picture has to start and end further right than the one before, and share at least one column with it.
- A run takes from 2 to 65,535 pictures over all its tiers, which is as many as a PGM map can number.
- Plain (P2, P3) and raw (P5, P6) files are read, and raw ones are written. A file with a second picture in it is refused.
- A plain file needs a blank, a line end or a comment after its last sample, or it could have been cut off there.
- A raw file's header has to end in just one blank, so one that ends in CR LF is refused, even if the LF could be the first sample. Only blanks may follow its pixels, and not even those if the pixels' first byte could be more of the header (a blank or #), since the file could then be read in two ways.
- A refusal gives one pixel of the feature, counted from 0 at the mosaic's top left. With one tier, it also names the two pictures that can't be joined.
- With `--tiers`, a message about a bad count or layout names the tier, even if there's only one.
- `--replace` takes an empty folder, or one with only an earlier result: costs.txt, with sources.pgm or one mosaic or both. A lone file, a second mosaic, a link, a subfolder or any other file, even a Mac's .DS_Store, gives exit code 3.
- Each line of an earlier costs.txt has to be one that a run could print, byte for byte, and only the last is the mosaic's. The lines aren't compared with each other, and the pictures' headers may have any maximum.
- `--replace` gives exit code 3 if one of the run's own pictures, or its marks, is a file of the earlier result.
- With `--replace`, `--out` has to end in the folder's own name. A link to it, or `.`, gives exit code 3.
- Wrong input and refusals are reported before anything that's wrong with `--out`.
- `--replace` keeps the folder itself, with its permissions, and replaces only the result's files.
- A file that arrives while the new files are written gives exit code 3. One that arrives later is left beside the new result, and stops the next `--replace`.
- A run that's killed while it saves may leave the hidden folder .partial-tree-of-NAME beside `--out`, which the next save removes. With `--replace` it may also leave .seams-new and .seams-earlier inside `--out`.
- The next `--replace` first puts the earlier result back, unless all of the killed run's files were in place. Anything in those two hidden folders that hasn't a result's name gives exit code 3, and is kept.
- If the new result is saved but the hidden folders can't be removed, the run warns and gives exit code 0.
