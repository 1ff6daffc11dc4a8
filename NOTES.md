# Notes

## Rules that must always hold
1. An empty recipe gives me every pixel back unchanged. One with a `backdrop` line isn't empty.
2. Every backdrop pixel comes out pure white, and what was pure white stays so. Every other pixel is
   exactly what I'd get by running each step on it in turn, at the strength reported. Neither
   merging nor SIMD changes a single value.
3. Brightening never burns more of the product than I allow. Backdrop pixels never count as burned.
4. Brightening is reduced only when it would break that limit, and no further than it has to be.
   Every picture whose brightening was reduced is listed, and no other.
5. Without `everywhere`, a highlight that the product encloses is never taken for backdrop.
6. My originals are never changed. Without `--replace`, no picture that was there when the run began
   is replaced. With it, the files in OUT are trusted not to be originals, unless the run itself
   found them in PHOTOS.
7. I never get a half-written picture.
8. Every picture found is either written, or reported as failed by its whole path. One that fails
   doesn't stop the others.
9. A picture in a subfolder gets exactly the pixels and the easing that it would get directly in
   PHOTOS, and is never mixed up with one of the same name in another folder.
10. A picture whose size or modification time changes while it's read is never saved as a mix of two
    versions, unless the rewrite stalls for over half a second, and so is taken to be finished.

## Other rules that a user would notice

### Recipes and options
- A recipe's words may be in capitals. A step's amount may end with `%`, but a backdrop's level may
  not.
- A recipe's lines may end with LF, CR LF, CR, or any other of Unicode's line breaks.
- A mistake in the recipe stops the run before anything is written. An unknown first word is named
  as the mistake, whatever follows it.
- The allowance has up to four decimal places.
- One or two clipped channels don't make a pixel burned, so a strong red can lose detail without any
  easing.

### Finding the pictures
- `.ppm` may be in capitals. Other names, and those that start with a dot, are passed over. It's an
  error if no pictures are found.
- A folder whose name ends in `.ppm` is entered with `--subfolders`. Without it, it counts as a
  picture that fails.
- A symbolic link in PHOTOS is passed over, unless its name makes it a picture, and then it fails.
- A name whose kind can't be found out is reported as a subfolder that can't be listed, unless it's
  named like a picture. Such subfolders don't count as pictures, and are named in order among the
  failures. The exit code is then 1 even if no pictures were found, since some may be in there.

### Reading them
- A binary picture has exactly one space or line-end byte between its 255 and its pixels. One with
  a comment or CR LF there is refused.
- A file with anything after its last pixel, such as a second picture, is refused. The text form may
  end with spaces and comments.
- A text picture needn't end with a space or a line end. So one that's cut off inside its very last
  number is accepted, with that one level wrong.
- A picture fails if it goes on changing for 10 s, or changes during 20 readings.
- A rewrite may go unseen if it keeps the picture's size and modification time, or if it's paused
  for the whole of a reading. The new picture can then mix old pixels with new, but any such mix is
  eased by the pixels that it was made of.
- A picture that doesn't fit in memory even by itself fails like any other. Each time that memory
  runs out, the runtime prints some lines of its own on standard error.

### Saving them
- The refusals of an OUT that's PHOTOS, or is inside it, come before the one that asks for
  `--replace`.
- An OUT that's a link to a missing folder is refused as missing, wherever the link points.
- A picture fails if it would be saved through a link to a folder in OUT. A pipe or a device at its
  path fails it too, and doesn't stop the run.
- A folder under OUT is made only when a picture is about to be saved there. It stays if that save
  fails.
- A picture that fails leaves any earlier version of it in OUT. But if the disk fails at the save's
  last sync, the new picture is there whole. It's still reported as failed, and isn't listed.
- A new picture gets the system's usual permissions, or those of the file that it replaces, and not
  the original's.
- The header that a new picture keeps is all that comes before the first pixel, comments included.
  The text form is written one pixel to a line, without any comments that were among its pixels.

### The list and the messages
- The list is printed once the whole batch is done.
- The list shows a control character in a name, or a byte that isn't UTF-8, as U+FFFD. So two such
  names can look alike there.
- A picture that fails is named only for its failure, and gets no warning about its backdrop.
- Ctrl-C doesn't tidy up or print the list so far. The pictures that were finished stay in OUT
  unlisted, beside a hidden `.saving~` file for each one that was under way. Running the batch again
  with `--replace` gives the whole list, and usually removes those files.
