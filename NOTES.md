# Notes

## Open questions about the spec
SPEC.md is a short brief, so these were decided here. The owner may want another answer.
- **How are features marked?** By painting a mask of the mosaic's size. Marked pixels that touch, even at a corner, are one feature. To keep two separate patches together, such as the halves of an offset layer, join them with a line.
- **What does a seam cost?** A pixel's score is the difference between the two pictures' brightness there. A seam costs the two scores on either side of each pixel edge that it runs along. The old and the new seam are measured alike, or their costs couldn't be compared.
- **When is an old seam legal?** When it splits no feature. The old module knows nothing of features, so it isn't asked to go round them.
- **What if the pictures aren't level?** The mosaic has only the rows that all of them share, since filling a ragged edge would invent pixels. Nothing says how many are dropped, so a mistyped `--at` can turn pictures of 300 rows into a mosaic of one. The run could print the rows that it kept, or refuse below some share of them.
- **How are pictures laid out?** In one strip along the wall, from left to right, as a top-to-bottom seam implies. A second tier of pictures needs a run of its own.
- **Should the costs be those of the finished mosaic?** They're those of each join as it was made. Where three pictures overlap, the third can cover all of the second, and costs.txt then lists a seam that isn't on the map. The seams that remain could be reported too.
- **Should color count as mismatch?** Only brightness does, since the old scores are kept. So a seam between red (255, 0, 0) and green (0, 130, 0) costs 0, and soils that differ only in hue could be joined unnoticed, unless they're marked. Counting color would take new scores.
- **Must a plain file end in a blank?** It needn't. So one that's cut off inside its very last number is accepted, with that one sample wrong, such as 20 for 200. Requiring a blank would catch that, but refuse whole files that lack a last line end.

## Rules that must always hold
1. Every pixel of the mosaic is copied unchanged from one picture, from the same place on the wall.
2. The map names the picture that each pixel really came from.
3. A marked feature comes entirely from one picture, or the join is refused.
4. A join is refused for a feature only if no seam could keep the features whole.
5. The new seam never costs more than a legal old seam.
6. A run never damages my photographs, and never leaves a mosaic beside another run's map.

## Other rules that a user would notice
- Pictures are joined one at a time, each to the mosaic so far. So each seam is the cheapest given the earlier ones, and where three pictures overlap, a later seam can cover part of an earlier one, whose cost is still reported whole.
- The old seam moves at most one column between rows.
- A seam may run along the overlap's border, where it pays the one score there twice.
- The brightness of a color is 0.299 red, 0.587 green and 0.114 blue, rounded. Colors of equal brightness count as a match.
- Each picture has to start and end further right than the one before, and share at least one column with it.
- A run takes from 2 to 65,535 pictures, which is as many as a PGM map can number.
- Plain (P2, P3) and raw (P5, P6) files are read, and raw ones are written. A file with a second picture in it is refused.
- A raw file's header has to end in just one blank, so one that ends in CR LF is refused. Only blanks may follow its pixels, and not even those if the pixels' first byte could be more of the header (a blank or #), since the file could then be read in two ways.
- A refusal gives one pixel of the feature, counted from 0 at the mosaic's top left.
- If the costs can't be printed, the saved folder stays.
- A run that's killed while it saves may leave the hidden folder .partial-tree-of-NAME beside `--out`. The next save to that name removes it.
