# Reviews

## 2027-01-07, at 1f1e946 (after `--replace`)
**No bug found,** beyond the gaps that NOTES.md already names. The first two of those below lose files without a warning.

### What I tried
- 16,000 random walls of 1 to 4 tiers, saved again and again with `--replace`: all four formats, 1 to 16 bits, many ties, three-way overlaps, dense marks and positions at the limits. A separate script checked every pixel, feature and refusal. It also worked out both costs of each tier's first join, and of the first join of tiers where those were one picture each. All agreed.
- 600 runs sent a signal at a random moment, 80 rounds of three runs at once, and a limit on file size. The folder always held one run's whole result.
- `--replace` in odd places, and `--out` as a link, a file, an odd name or a result with another inside it. Inputs through pipes and a hard link, the run's own mosaic as an input, and a raw file cut at every byte, doubled or given a huge header.
- README.md's three examples, a pair of 100-megapixel pictures (69 s on a busy machine), and about 30 large made-up walls with uneven exposure and long features. The slowest was two tiers of four 24-megapixel pictures, which took 43 s unmarked and 125 s with the slower search. For its size, that's in line with README.md.

### For the owner to decide
Here JOIN is `west.pgm --at 0,0 east.pgm --at 1,0`, with any pictures that fit. Worst first:
1. **Should `--replace` look inside the files that it deletes?** It goes by names alone. I put two photographs in a new folder, as ph/mosaic.ppm and ph/sources.pgm, and ran `JOIN --out ph --replace`. It gave exit code 0 and both were gone, in spite of rule 6. A hand-written costs.txt beside a mosaic.pgm went the same way. The likelier loss is work saved into a real result: a changed wall/mosaic.pgm, and a note added to wall/costs.txt, were lost too.
2. **Is it acceptable to lose a file that arrives during a save?** I joined two 24-megapixel pictures with `--out wall --replace`, and moved north.ppm into wall 10 ms after the new costs.txt appeared in the hidden folder. Five times out of five, the photograph was deleted, with exit code 0 and no message, in spite of rule 6. The gap lasted about 50 ms here, and would be longer on a slow disk.
3. **Should a run that saved but couldn't print have its own exit code?** `JOIN --out wall --replace >/dev/full` gives 3, with the earlier result already replaced. The message says that the mosaic is saved, but a script can't tell that 3 from the one that leaves the earlier result.
4. **Should a plain file have to end in a blank?** I cut the last two bytes off a P2 file that ended in `170` and a line end. The run gave exit code 0, and the mosaic had 17 there.

I also saw two things that NOTES.md gives as rules: a seam crosses a fault in the gap between its painted pieces, and red (255, 0, 0) against green (0, 130, 0) costs 0. I didn't try a disk that keeps failing at the swap, or one that can't swap.

### Noticed, and not written down elsewhere
Neither loses anything.
- `--replace` doesn't keep a folder's sharing. After `chgrp staff wall; chmod 775 wall` it gives exit code 3, "access is denied". With the user's own group and a umask of 022, it succeeds, and the folder goes back to 755.
- From inside wall, `--out ../wall --replace` gives exit code 3, "access is denied", after a line from Stet's runtime that says why.

### What's called proved
I made four slips in a scratch copy of src/main.stet. The proofs caught two: checking only some of the folder's names, and skipping that check when there are marks. The other two left all 157 claims proved, and README.md now says so plainly:
- A second call of `save_tree_with`, in `save_or_retry`, that replaces the folder with no check and without `--replace`. The claims that forbid this cover only `save`.
- Ignoring `--marks` whenever `--replace` is given.
