# Reviews

## 2027-01-07, at f87c974 (where the review below didn't look)
**One minor bug,** which takes a failing disk that can't swap folders. I found nothing wrong in the joins. The four questions in the review below are still open.

Here JOIN is `west.pgm --at 0,0 east.pgm --at 1,0`, and the files are those of the first case in ticket.jsonl. I made the disk faults with strace, and used no real exFAT disk or network share.

### Bug: a run that can't save can leave no `--out` at all, and doesn't say so
**Input.** The first `inject` stands for a disk that can't swap two folders. The second lets it make one rename, and then has it full.

    ./main JOIN --out wall
    strace -o /dev/null -e inject=renameat2:error=EINVAL -e inject=renameat:error=ENOSPC:when=2+ \
      ./main JOIN --marks cobble.pgm --out wall --replace

**The right answer** is exit code 3 with wall as it was, by the ticket's second rule and rule 8 of NOTES.md. Where the disk makes that impossible, the message has to warn. README.md's one exception is that "the folder may hold either result, and the message says so", and NOTES.md lets only a kill leave `--out` missing.

**The program** gave exit code 3, and wall was gone. It said only `can't save "wall": the disk is full`, as it does when wall is untouched. The only copy of the earlier result was inside the hidden folder .partial-tree-of-wall, which looks like litter to someone who's clearing a full disk. The next save to wall puts it back, so `JOIN --out wall` then fails with "it already exists", though there was no wall to see.

EDQUOT and EACCES do the same, and two failed renames are enough (`when=2..3`). With EIO and `when=2+`, the message says that wall "may hold the earlier result or the new one", but wall is missing then too.

### What I tried
- About 2,700 saves with a fault at one system call after another, once or from then on: into a new folder, with `--replace`, and on a disk that can't swap, where I also tried kills. No folder ever held a mix of two results, and the next run always saved and cleared up. Stalls of 70 s in a write, a sync or the swap did no harm.
- 6,000 random walls of 2 to 5 tiers, with pictures of 20 to 50 pixels a side, and rings, spirals and diagonal lines as features. None panicked or was refused, and a separate script checked every pixel and feature. 2,000 pairs gave the same costs and exit code when turned on their side and joined as tiers.
- Overlaps of 80%: two 16-bit pictures of 102 megapixels (31 s, 5.2 GB), and six of 24 megapixels (23 s).
- About 90 made-up walls with shadows, blown highlights, black borders, smooth gradients and identical pictures, most with features that only one tier holds.
- Misspelt options and odd numbers, names that are long or not UTF-8, `--out` through a linked parent or `..`, closed standard streams, and output sent into the folder that's being replaced.
- The C module killed, short of memory or missing, and a run suspended for 40 s.

### For the owner to decide
NOTES.md names both of these gaps.
1. **Is it acceptable that Ctrl-C can hide the earlier result, on a disk that can't swap?** A SIGINT at the first rename left no wall, and no message. A later run with wrong input didn't bring it back, but the next save did.
2. **Is it acceptable that a disk which keeps failing can replace the result and give exit code 3?** With every sync failing from the swap on, wall held the new result and the earlier one was deleted. The message does warn of that.

### Noticed
None of these loses anything.
- README.md's "30 to 45 seconds" for the slower search on noise isn't the worst case. On seven 12-megapixel, 16-bit pictures in two tiers that differ by a smooth gradient, two features took the run from 7 s to 74 s. With texture and grain added, it took 42 s.
- The exit code is 101 if the C module's process is killed, which README.md doesn't list. It's 2, as for wrong input, if main.foreign is missing.
- Three runs hung when I made their first send on a socket fail, and left the earlier result as it was. That isn't a disk fault, and I know of no way for a user to cause it.

## 2027-01-07, at 1f1e946 (after `--replace`)
**No bug found,** beyond the gaps that NOTES.md already names. The first two of those below lose files without a warning.

### What I tried
- 16,000 random walls of 1 to 4 tiers, saved again and again with `--replace`: all four formats, 1 to 16 bits, many ties, three-way overlaps, dense marks and positions at the limits. A separate script checked every pixel, feature and refusal. It also worked out both costs of each tier's first join, and of the first join of tiers where those were one picture each. All agreed.
- 600 runs sent a signal at a random moment, 80 rounds of three runs at once, and a limit on file size. The folder always held one run's whole result.
- `--replace` in odd places, and `--out` as a link, a file, an odd name or a result with another inside it. Inputs through pipes and a hard link, the run's own mosaic as an input, and a raw file cut at every byte, doubled or given a huge header.
- README.md's three examples, a pair of 100-megapixel pictures (69 s on a busy machine), and about 30 large made-up walls with uneven exposure and long features. The slowest was two tiers of four 24-megapixel pictures, which took 43 s unmarked and 125 s with the slower search. For its size, that's in line with README.md.

### For the owner to decide
Here JOIN is `west.pgm --at 0,0 east.pgm --at 1,0`, with any pictures that fit. Worst first:
1. **Should `--replace` look inside the files that it deletes?** It goes by names alone. I put two photographs in a new folder, as ph/mosaic.ppm and ph/sources.pgm, and ran `JOIN --out ph --replace`. It gave exit code 0 and both were gone, in spite of rule 6. A hand-written costs.txt beside a mosaic.pgm went the same way. The likelier loss is work saved into a real result: a changed wall/mosaic.pgm, and a note added to wall/costs.txt, were lost too.
2. **Is it acceptable to lose a file that arrives during a save?** I joined two 24-megapixel pictures with `--out wall --replace`, and moved north.ppm into wall 10 ms after the new costs.txt appeared in the hidden folder. Five times out of five, the photograph was deleted, with exit code 0 and no message, in spite of rule 6. The gap lasted about 50 ms here, and would be longer on a slow disk.
3. **Should a run that saved but couldn't print have its own exit code?** `JOIN --out wall --replace >/dev/full` gives 3, with the earlier result already replaced. The message says that the mosaic is saved, but a script can't tell that 3 from the one that leaves the earlier result.
4. **Should a plain file have to end in a blank?** I cut the last two bytes off a P2 file that ended in `170` and a line end. The run gave exit code 0, and the mosaic had 17 there.

I also saw two things that NOTES.md gives as rules: a seam crosses a fault in the gap between its painted pieces, and red (255, 0, 0) against green (0, 130, 0) costs 0. I didn't try a disk that keeps failing at the swap, or one that can't swap.

### Noticed, and not written down elsewhere
Neither loses anything.
- `--replace` doesn't keep a folder's sharing. After `chgrp staff wall; chmod 775 wall` it gives exit code 3, "access is denied". With the user's own group and a umask of 022, it succeeds, and the folder goes back to 755.
- From inside wall, `--out ../wall --replace` gives exit code 3, "access is denied", after a line from Stet's runtime that says why.

### What's called proved
I made four slips in a scratch copy of src/main.stet. The proofs caught two: checking only some of the folder's names, and skipping that check when there are marks. The other two left all 157 claims proved, and README.md now says so plainly:
- A second call of `save_tree_with`, in `save_or_retry`, that replaces the folder with no check and without `--replace`. The claims that forbid this cover only `save`.
- Ignoring `--marks` whenever `--replace` is given.
