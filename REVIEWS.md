# Reviews

## 2027-01-07, at fe95c4e

One bug, in the last digit of the report. None was found in the pattern, or in a picture by itself.

### Bug: the report rounds some percentages the wrong way

    camo --size 20 -m 0 -w 28.75,18.75,26.25,26.25

- **The right answer:** the first color's line is `#23241f   28.8%   28.8%`. It has 115 of the 400
  pixels and 28.75 of the 100 in weight, and both are exactly 28.75%. That's 28.8% whether halves go
  up or to the even digit. The same report takes 18.75 up to 18.8%, and 26.25 up to 26.3%.
- **What it did:** it printed `#23241f   28.7%   28.7%`.
- Summed weights do it too: with `-c tan,black,tan,olive -w 20,15,3,42`, tan wants 28.7%.

It's cosmetic, and the picture isn't affected. Mending it changes the report of these commands,
which the last two tickets asked to keep.

### For the owner to decide

1. **Should a large tile that's mostly one color open in every viewer?**
   `--size 6000 --scale 150 -c white,gray,white,white` exits with 0, and its white is one path of
   15 MB. librsvg refuses the file by default, with an XML parse error at column 10,000,079, though
   Chromium shows it. `-w 3,1,0,0` does the same. With four even colors the file is twice as large,
   and loads. The spec asks for one path for each blob, so this isn't counted as a bug, but nothing
   warns of it.
2. **Should two tiles be safe to paste into one page or SVG?** Paste the text of
   `--seed 7 -c white,gray,white,black`, and then that of the default tile, side by side. In
   Chromium, the second has pale lines between its blobs, where the first one's colors show through.
   Each file is right alone or in an `<img>`, and so is the pair if the second's id `blobs` is
   renamed. A cure would probably change every file, which the tickets have ruled out so far.

These gaps are known, and the owner has settled them. They're still as described:
- Merging can remove a color, and only the report says so: `-m 20000`, or `-w 30,1,30,30`.
- A path can be smaller than the minimum: about 3 pixels with `--size 64 --seed 8 -m 5`. At the
  default size and minimum, the worst of 25 seeds was 1.5% under.
- The default tile, used alone, has 13 pieces under the minimum at its edges, the least of 7 pixels.
- `--size 65535` is accepted. With 24 GB it runs out of memory, exits with 102 and writes no file.

### What was tried

- About 55,000 random commands, with sides of 1 to 45, scales of 1 to 65,535, each `--repeat`,
  repeated colors, zero weights, and minimums from 0 to past the tile's area. Each SVG was read back
  into pixels, and compared with a separate model of merging that began from the `-m 0` picture. The
  pixels, paths, order, band sizes and report all agreed, allowing a half to round either way.
- Odd spellings and the limits of colors, weights, `--pixel-size`, `--seed` and `-m`.
- `-o` to links, a link loop, a folder, a pipe, a full device and odd names, and a write that's cut
  short, which left the old file whole. Standard output and standard error, closed and full.
- Tiles laid edge to edge and scaled in Chromium, color changes across the seam against those
  inside, doubling the size and scale, and README.md's blob counts for two, three and four colors.
- Time and memory at 16384x16384 (61 s, 8.2 GB), at 65535x2048, and with millions of blobs or one
  blob that swallows the rest. They grow about in step with the pixels and blobs.

## 2027-01-07, again, at 8bf34a9

This looked where the first review didn't, and found two small bugs. Nothing crashed or lost a file.
The first review's bug and questions are still open.

### Bug: scales from about 20 to 31 hold far more than 55 blobs

    camo --size 512 --scale 31

- **The right answer:** about 15,000 blobs. README.md, NOTES.md and the help say that each scale
  holds about 55, and the only small scales that README.md excepts are those under about 12, which
  hold fewer. `--scale 32` gives 15,171.
- **What it did:** 26,109 blobs, or 96 for each scale, of which about 9,300 are single pixels. Over
  12 seeds, a scale of 16 holds 67, 20 holds 77, 24 holds 84, 31 holds 95, and 32 holds 59.
- Doubling doesn't keep these designs either: `--size 496 --scale 31` has 24,115 blobs, and
  `--size 992 --scale 62` has 15,547.

With `-m 2`, the first command gives 15,966. The default minimum there is 1, as the ticket "Make it
to measure" asked, so the owner may prefer to change the promise and keep the picture.

### Bug: in librsvg, the background shows faintly between blobs

    camo -c 101010,181818,202020,141414

- **The right answer:** an opaque picture. NOTES.md says that no background shows between blobs, and
  README.md that the SVG lets none through.
- **What it did:** drawn by librsvg 2.54.7 at its own size, some outlines let 5% through. Over
  white, they're faint pale lines, as light as #292929, where the lightest paint is #202020. In the
  default tile, 4,700 pixels have an alpha under 250 of 255, and the least is 242. Chromium draws
  that tile with none under 250.

It's cosmetic, and takes dark paints on a light ground to see.

### For the owner to decide

1. **Should outlines be smoothed across an edge that repeats?** Lay four copies of `--size 128` edge
   to edge, at ten times their size. Outlines are rounded inside each copy, but have square steps
   where they cross from one to the next, all in a line. That tile has 19 steps in 33 crossings. The
   default tile has 14, from 1 to 7 pixels long, which show only when it's enlarged. NOTES.md
   promises no seam, but the pixels are right and the tickets' examples fix these outlines, so it
   isn't counted as a bug.
2. **Should README.md say that weights change the count of blobs?** NOTES.md promises about 55 for
   four different colors. Over 12 seeds at `--size 256`, `-w 10,1,1,10` gave 31, `-w 1,1,1,0` gave
   35, and `-w 1,0,0,1` gave 7. README.md warns of this only for a color that's named twice.

### What was tried

- The outlines themselves, in 6,000 random commands with sides up to 90. None crosses another or
  leaves the tile. Each inner edge is shared exactly with a blob of another color, and the paths'
  areas add up to the tile's.
- Blob counts over 12 seeds for each of 25 pairs of size and scale. README.md's counts for tiles
  smaller than their scale hold. Stripes, strips and very large scales were also looked at by eye.
- 654 seeds, up to 2^64 - 1, all gave different files. One, three or four cores and another locale
  gave the same file.
- All 148 color names against Chromium's, `rgb()` and `hsl()`, weights with extreme exponents, and
  repeated or misspelled options.
- Eight commands saving to one file while it was being read, 30 times, and four signals during a
  save. The file was always whole. A stopped save leaves a hidden file, which the next one removes.
- Coverage in Chromium and librsvg at several zooms and pixel sizes. Chromium leaves half of the
  default tile blank at `--pixel-size 1000in`, which is 13 km wide. librsvg draws 961,037 blobs.
- Time and memory with one-pixel stripes, and with small scales merged down to one blob. None took
  much longer than README.md says.
