# Notes

## Open questions
- **Which white pixels count against the owner's allowance?** Product photos often have a white
  backdrop already, which would use up any allowance. So a pixel counts only if brightening is to
  blame: it ends up pure white (255, 255, 255), and wouldn't with the brighten steps left out.
- **Does one clipped channel count as burning out?** The spec says "pure white", so it doesn't. A
  strong red can lose detail without any easing.
- **What's a "plain pixel grid"?** We take it to be a PPM file with 8 bits to a channel, in either
  its binary or its text form.
- **How much is allowed if the owner doesn't say?** We chose 0.5% of each picture's pixels.

- **Should a backdrop that's nearly white count?** It does. One at level 254 burns at once, so its
  picture gets almost no brightening. The alternative is to pass over pixels above some level.
- **Should a text picture have to end with a space or a line end?** It needn't, as files written by
  hand often don't. So one that's cut off inside its very last number is accepted, with that one
  level wrong.
- **Should Ctrl-C tidy up and print the list so far?** It doesn't. The pictures that were finished
  stay in OUT unlisted, beside a hidden `.saving~` file for each one that was under way. Running the
  batch again gives the whole list, and usually removes those files.
- **Should the list spell out a name that isn't printable?** A control character, or a byte that
  isn't UTF-8, is shown as U+FFFD, so two such names can look alike there. The alternative is
  escapes, such as `\xe9`.

## Rules that must always hold
1. An empty recipe gives me every pixel back unchanged.
2. The fast version gives exactly the picture that I'd get by running each step on each pixel in
   turn. Neither merging nor SIMD changes a single value.
3. Brightening never pushes more of a picture to pure white than I allow.
4. Brightening is reduced only when it would break that limit, and no further than it has to be.
   Every picture whose brightening was reduced is listed, and no other.
5. My white backdrop stays white.
6. My originals are never changed, and I never get a half-written picture.
7. A picture that can't be adjusted is reported, and doesn't stop the others.

## Other rules that a user would notice
- Only files directly in PHOTOS are read, and `.ppm` may be in capitals. Subfolders, other kinds of
  file and names that start with a dot are passed over. A folder with no pictures is an error.
- A picture that's a symbolic link, in PHOTOS or in OUT, is reported and not followed.
- OUT is made if it's missing. It can't be the same folder as PHOTOS.
- A picture that runs out of memory is tried again by itself. If it still doesn't fit, it's reported
  like any other that fails. Each time, the runtime prints some lines of its own on standard error.
- A picture that fails leaves any earlier version of it in OUT. But if the disk fails at the save's
  last sync, the new picture is there whole. It's still reported as failed, and isn't listed.
- A new picture gets the system's usual permissions, or those of the file that it replaces, and not
  the original's.
- A picture that's seen to change while it's being read is read again. A rewrite that keeps its size
  and modification time may go unseen. The new picture can then mix old pixels with new, but it's
  eased by the pixels that it was made of.
- A new picture keeps the original's form and header, which is all that comes before its first
  pixel, comments included. The text form is written one pixel to a line, without any comments that
  were among its pixels.
- A binary picture has exactly one space or line-end byte between its 255 and its pixels. One with
  a comment or CR LF there is refused.
- A file with anything after its last pixel, such as a second picture, is refused. The text form may
  end with spaces and comments.
- A step's name may be in capitals, and its amount may end with `%`. A mistake in the recipe stops
  the run before anything is written.
- A recipe's lines may end with LF, CR LF, CR, or any other of Unicode's line breaks.
- The allowance has up to four decimal places, and rounds down to whole pixels.
- The list is printed in order of name, once the whole batch is done.
