# Reviews

## 2027-01-07, at ccb13af

**No bug found.**

### What was tried
All of it was on the built program.
- 1,369 pictures in 120 random trees, with random recipes, backdrops, allowances and headers,
  against a separate model of README.md. The bytes, list, warnings and exit codes all agreed.
- Names of 255 bytes, names that aren't UTF-8 or hold line ends, odd dates, pipes and empty files.
- One of PHOTOS and OUT inside the other, run twice, and reached by links, hard links and `..`. With
  `--subfolders`, no picture that the search found was replaced.
- Folders that can't be listed, entered or written, a limit on file size, a full disk at the rename,
  and errors from a listing or a sync. Each failure was reported.
- A picture that's replaced, cut, rewritten or removed during a run. A kill, Ctrl-C, two runs at
  once, and output that's slow, full or closed.
- 50,000 pictures in one folder (11 s), and a text and a binary one of 108 megapixels (13 s).

Not tried: a disk that ignores capitals (the second question in NOTES.md), since there was none.

### For the owner to decide
Each of these was seen, and none breaks a written rule. Those that could hurt most come first. The
recipe is `brighten 25` unless another is given.

1. **Originals in OUT are kept only if the search finds them.** With `photos/front.ppm` and
   `photos/mugs/front.ppm`, `adjust look photos photos/mugs` replaces the second with the first, and
   exits with 0. `--subfolders` refuses that, but does replace `photos/.old/front.ppm` if OUT is
   `photos/.old`. Should an OUT inside PHOTOS be refused?
2. **An OUT inside PHOTOS can't be run twice.** A second `adjust look photos photos/out --subfolders`
   leaves the first run's pictures, reports each as "one of the originals", and brightens them again
   into `photos/out/out`. This is the first question in NOTES.md. A hidden OUT, such as
   `photos/.out`, avoids that until any subfolder can't be listed. Then a second run replaces
   nothing, and gives the same message.
3. **A wrong picture can be written with no warning, in two ways.** `P3 1 1 255 200 200 20`, cut
   from `… 200`, is accepted, and its blue comes out as 25 and not 250. And an original that was
   rewritten during the run through a memory map, which kept its size and time, came out part old
   and part new in 12 of 15 tries.
4. **Detail can be lost with no warning.** The reds 210, 40, 40 and 250, 40, 40 both become 255, 50,
   50, with no easing. With `backdrop 235`, a product's edge at 238 turns pure white with the paper.
5. **OUT can hold a picture that the run doesn't account for.** One that fails keeps its earlier
   version, which may be from another recipe. If the last sync fails, the new picture is there, but
   is reported as failed and its easing isn't listed. Ctrl-C prints no list, and leaves hidden files.
6. **A private original gets a public copy.** One with mode 600 came out with 644.
7. **Extreme depth is slow.** One picture 1,000 folders down took 0.6 s, 1,500 down 16 s, and 2,000
   down 84 s. No shop files that deep, so it isn't counted as a bug.
