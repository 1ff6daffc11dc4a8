# Notes

## Open questions
- With `--subfolders` and PHOTOS inside OUT, should a picture whose path under OUT leads back into
  PHOTOS be refused? `adjust look photos . --subfolders` saves `photos/photos/a.ppm` as
  `photos/a.ppm` if that name is free, and the next run takes it for an original.

## Rules that must always hold
1. An empty recipe gives me every pixel back unchanged. One with a `backdrop` line isn't empty.
2. Every backdrop pixel comes out pure white. Every other pixel is exactly what I'd get by running
   each step on it in turn, at the strength reported. Neither merging nor SIMD changes a single
   value.
3. Brightening never burns more of the product than I allow. Backdrop pixels never count as burned.
4. Brightening is reduced only when it would break that limit, and no further than it has to be.
   Every picture whose brightening was reduced is listed, and no other.
5. My white backdrop stays white.
6. My originals are never changed, and I never get a half-written picture. `--replace` trusts me
   that the files in OUT aren't originals, unless the run itself found them in PHOTOS.
7. A picture that can't be adjusted is reported, and doesn't stop the others.
8. Without `everywhere`, a highlight that the product encloses is never taken for backdrop.
9. A recipe with no `backdrop` line finds no backdrop and warns of none. The whole picture is then
   the product, so paper that's nearly white counts against the allowance.
10. A picture in a subfolder gets exactly the pixels and the easing that it would get directly in
    PHOTOS.
11. Every picture found is written or reported, and pictures with the same name in different folders
    are never mixed up.
12. Without `--subfolders`, no subfolder of PHOTOS is entered, and none is made in OUT.
13. Without `--replace`, no picture that was there when the run began is replaced.
14. A picture whose size or modification time changes while it's read is never saved as a mix of two
    versions.
15. Every failure names its picture in full.

## Other rules that a user would notice
- `.ppm` may be in capitals. Other names, and those that start with a dot, are passed over. It's an
  error if no pictures are found.
- A folder whose name ends in `.ppm` is entered with `--subfolders`. Without it, it counts as a
  picture that fails.
- A symbolic link to a folder isn't entered. In PHOTOS it's passed over, unless its name makes it a
  picture. In OUT, the pictures that would be saved through it fail.
- Without `--replace`, a picture fails if its path in OUT couldn't be looked up at the start, since
  a file may be there. A pipe or a device at that path fails it too, and doesn't stop the run.
- With `--subfolders --replace`, a picture fails if an original is at its path under OUT, which can
  happen when PHOTOS is inside OUT.
- A folder under OUT is made only when a picture is about to be saved there. It stays if that save
  fails.
- A subfolder that can't be listed is named in order among the failures, and so is a name whose kind
  can't be found out. Neither counts as a picture. The exit code is then 1, even if no pictures were
  found, since some may be in there.
- A picture that's a symbolic link, in PHOTOS or in OUT, is reported and not followed.
- OUT is made if it's missing. It can't be the same folder as PHOTOS. That refusal, and the one for
  an OUT inside PHOTOS, come before the one that asks for `--replace`.
- An OUT that's a link to a missing folder is refused as missing, wherever the link points.
- A picture that runs out of memory is tried again by itself. If it still doesn't fit, it's reported
  like any other that fails. Each time, the runtime prints some lines of its own on standard error.
- A picture that fails leaves any earlier version of it in OUT. But if the disk fails at the save's
  last sync, the new picture is there whole. It's still reported as failed, and isn't listed.
- A new picture gets the system's usual permissions, or those of the file that it replaces, and not
  the original's.
- A picture that's seen to change while it's being read is read again, once it has stayed the same
  for half a second. It fails if it goes on changing for 10 s, or changes during 20 readings.
- A rewrite may go unseen if it keeps the picture's size and modification time, or if it's paused
  for the whole of a reading. One that stalls for over half a second is taken to be finished. The
  new picture can then mix old pixels with new, but it's eased by the pixels that it was made of.
- A new picture keeps the original's form and header, which is all that comes before its first
  pixel, comments included. The text form is written one pixel to a line, without any comments that
  were among its pixels.
- A binary picture has exactly one space or line-end byte between its 255 and its pixels. One with
  a comment or CR LF there is refused.
- A file with anything after its last pixel, such as a second picture, is refused. The text form may
  end with spaces and comments.
- A step's name may be in capitals, and its amount may end with `%`. A mistake in the recipe stops
  the run before anything is written. An unknown first word is named as the mistake, whatever
  follows it.
- A recipe's lines may end with LF, CR LF, CR, or any other of Unicode's line breaks.
- The allowance has up to four decimal places, and rounds down to whole pixels.
- The list is printed in order of the whole path under PHOTOS, once the whole batch is done.
- A pixel counts against the allowance only if brightening is to blame: it ends up pure white, and
  wouldn't with the brighten steps left out. One or two clipped channels don't count, so a strong
  red can lose detail without any easing.
- A text picture needn't end with a space or a line end. So one that's cut off inside its very last
  number is accepted, with that one level wrong.
- Ctrl-C doesn't tidy up or print the list so far. The pictures that were finished stay in OUT
  unlisted, beside a hidden `.saving~` file for each one that was under way. Running the batch again
  with `--replace` gives the whole list, and usually removes those files.
- The list shows a control character in a name, or a byte that isn't UTF-8, as U+FFFD. So two such
  names can look alike there.
- A recipe may have one line `backdrop LEVEL` or `backdrop LEVEL everywhere`, in any place and in
  capitals or not. LEVEL is a whole number from 1 to 255, without `%`.
- The backdrop is found in the original. It's the pixels with no channel below LEVEL that are joined
  to the picture's edge through others like them, never diagonally. With `everywhere`, they needn't
  be joined.
- A picture with no backdrop, or one of 95% or more, is written and named on standard error. One
  that's all backdrop fails. A picture that fails is named only for its failure.
