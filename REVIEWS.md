# Reviews

## 2027-01-07, at ccb13af

**No bug found.**

### What was tried
All of it was on the built program.
- 1,369 pictures in 120 random trees, with random recipes, backdrops, allowances and headers,
  against a separate model of README.md. The bytes, list, warnings and exit codes all agreed.
- Names of 255 bytes, names that aren't UTF-8 or hold line ends, odd dates, pipes and empty files.
- One of PHOTOS and OUT inside the other, run twice, and reached by links, hard links and `..`. With
  `--subfolders`, no picture that the search found was replaced.
- Folders that can't be listed, entered or written, a limit on file size, a full disk at the rename,
  and errors from a listing or a sync. Each failure was reported.
- A picture that's replaced, cut, rewritten or removed during a run. A kill, Ctrl-C, two runs at
  once, and output that's slow, full or closed.
- 50,000 pictures in one folder (11 s), and a text and a binary one of 108 megapixels (13 s).

Not tried: a disk that ignores capitals (the second question in NOTES.md), since there was none.

### For the owner to decide
Each of these was seen, and none breaks a written rule. Those that could hurt most come first. The
recipe is `brighten 25` unless another is given.

1. **Originals in OUT are kept only if the search finds them.** With `photos/front.ppm` and
   `photos/mugs/front.ppm`, `adjust look photos photos/mugs` replaces the second with the first, and
   exits with 0. `--subfolders` refuses that, but does replace `photos/.old/front.ppm` if OUT is
   `photos/.old`. Should an OUT inside PHOTOS be refused?
2. **An OUT inside PHOTOS can't be run twice.** A second `adjust look photos photos/out --subfolders`
   leaves the first run's pictures, reports each as "one of the originals", and brightens them again
   into `photos/out/out`. This is the first question in NOTES.md. A hidden OUT, such as
   `photos/.out`, avoids that until any subfolder can't be listed. Then a second run replaces
   nothing, and gives the same message.
3. **A wrong picture can be written with no warning, in two ways.** `P3 1 1 255 200 200 20`, cut
   from `… 200`, is accepted, and its blue comes out as 25 and not 250. And an original that was
   rewritten during the run through a memory map, which kept its size and time, came out part old
   and part new in 12 of 15 tries.
4. **Detail can be lost with no warning.** The reds 210, 40, 40 and 250, 40, 40 both become 255, 50,
   50, with no easing. With `backdrop 235`, a product's edge at 238 turns pure white with the paper.
5. **OUT can hold a picture that the run doesn't account for.** One that fails keeps its earlier
   version, which may be from another recipe. If the last sync fails, the new picture is there, but
   is reported as failed and its easing isn't listed. Ctrl-C prints no list, and leaves hidden files.
6. **A private original gets a public copy.** One with mode 600 came out with 644.
7. **Extreme depth is slow.** One picture 1,000 folders down took 0.6 s, 1,500 down 16 s, and 2,000
   down 84 s. No shop files that deep, so it isn't counted as a bug.

## 2027-01-07, at 3bd5081

**Two bugs found.** This review looked where the one above didn't.

### Bugs, worst first

#### 1. A picture that's replaced by a longer file while it's being read isn't read again
**Input.** A text picture gets a retouched version copied over it, 6,000 bytes longer and with a new
modification time. The pause, like Ctrl-Z and `fg`, only makes the timing sure. In bash:

    pic() { echo 'P3 2000 2000 255'; yes "$1 $1 $1" | head -n 3998000; yes "$2 $2 $2" | head -n 2000; }
    mkdir photos; echo 'brighten 25' > look
    pic 100 99 > photos/a.ppm; pic 150 149 > new.ppm
    adjust look photos out & p=$!
    until [ "$(sed -n 's/^rchar: //p' /proc/$p/io)" -gt 3000000 ]; do :; done
    kill -STOP $p; cp new.ppm photos/a.ppm; kill -CONT $p; wait -f $p
    uniq -c out/a.ppm

**Right answer.** The new version, adjusted: 3,998,000 pixels at 188, and then 2,000 at 186. NOTES.md
says that a picture that's seen to change is read again, and excuses only a rewrite that keeps its
size and modification time. This one keeps neither. README.md also says that it's read again.

**What it did.** It printed `wrote 1 of 1 picture`, exited with 0, and saved a picture that's part
old and part new: 524,286 pixels at 125, one of 125, 125, 188, and the rest from the new version.
It saved such a mix in 13 of 13 tries, and in 10 of 10 with no pause, when the file was overwritten
in place. With a new version of the same size or a shorter one, all 40 tries were right.

The two versions' values line up in that input. Where they don't, a sound picture is called damaged.
With `backdrop 235`, a binary one of 4000 by 3000 was replaced in the same two ways by one with
`# retouched` in its header. It failed with `it goes on after its last pixel` in 20 of 20 tries.
With no `backdrop` line, that one was read again and written correctly.

#### 2. A failure at a path of about 1,000 bytes or more doesn't name the picture
This is minor, since few shops have such paths.

**Input.** `DEEP` is ten folders, one inside another, each with a name of 99 letters. There are sound
pictures at `photos/DEEP/blue/front.ppm` and `photos/DEEP/red/front.ppm`, and a file at
`out/DEEP/red`. Run `adjust look photos out --subfolders`.

**Right answer.** `adjust: out/DEEP/red/front.ppm: it isn't a folder`. TICKET.md and README.md take
in pictures at any depth, and say that a failure has the picture's path.

**What it did.** It cut the path off in the ninth folder, as `adjust: out/ddd…ddd...: it isn't a
folder`, so the message doesn't tell which picture failed. The exit code was 1, as it should be. A
picture that's a link is cut off too. The list, the warnings and the message for a damaged picture
had the whole path, at up to 4,800 bytes.

### What else was tried
All of it was on the built program.
- 300 binary pictures against a separate model, with AVX-512 and without. Their sizes were within a
  few bytes of a piece's end, their headers up to 256 KB, and many burned just the allowance or one
  pixel more. The bytes and the lists all agreed.
- One picture of 4.4 GB, with a `backdrop` line and without (11 s each), 20,000 pictures in a tree
  of 10,000 end folders (6 s), and a recipe of 3,000 steps (11 s for 24 megapixels).
- 19 spellings of the allowance, misplaced arguments, and recipes from a pipe, in other encodings or
  with stray characters. Each was read correctly or refused.
- Names that differ only in their accents' encoding or after 250 bytes, and names with backslashes,
  joiners or direction marks. None was mixed up, and `--subfolders` kept their order.
- Memory limits from 16 MB up, one core, few open files, reads and syncs that stall for 70 s, and
  disks with no locks, attributes or permissions. No wrong picture was written.

Not tried: a disk that ignores capitals, or a real network disk or memory card.

### For the owner to decide
These were seen too, and add to the list above.

1. **Swapping PHOTOS and OUT replaces the originals.** After `adjust look photos out`, the slip
   `adjust look out photos` saves twice-brightened pictures over them all, and exits with 0. Should
   replacing a file in OUT need an option?
2. **Other files are passed over in silence.** With `a.ppm`, `b.pnm` and `c.jpg`, it says `wrote 1 of
   1 picture` and exits with 0, though `b.pnm` is a sound PPM picture. Should it count what it skips?
3. **A binary picture with CR LF after its 255 is refused with a misleading reason,** `it goes on
   after its last pixel`. One with just a line end after its pixels is refused too.
4. **At the very edge of a limit, a batch does worse than its pictures do alone.** At
   `--allow-white 40`, one that fitted by itself in 184 MB failed in a batch until it had 186 MB. With
   a hard limit of 32 open files, 12 of 16 pictures failed. Those were all reported. But with a limit
   of 16, or when no thread could be started, the run could stop with exit code 102 and no list.
