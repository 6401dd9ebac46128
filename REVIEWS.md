# Reviews

## 2027-01-07, at fe95c4e

One bug, in the last digit of the report. None was found in the pattern, or in a picture by itself.

### Bug: the report rounds some percentages the wrong way

    camo --size 20 -m 0 -w 28.75,18.75,26.25,26.25

- **The right answer:** the first color's line is `#23241f   28.8%   28.8%`. It has 115 of the 400
  pixels and 28.75 of the 100 in weight, and both are exactly 28.75%. That's 28.8% whether halves go
  up or to the even digit. The same report takes 18.75 up to 18.8%, and 26.25 up to 26.3%.
- **What it did:** it printed `#23241f   28.7%   28.7%`.
- Summed weights do it too: with `-c tan,black,tan,olive -w 20,15,3,42`, tan wants 28.7%.

It's cosmetic, and the picture isn't affected. Mending it changes the report of these commands,
which the last two tickets asked to keep.

### For the owner to decide

1. **Should a large tile that's mostly one color open in every viewer?**
   `--size 6000 --scale 150 -c white,gray,white,white` exits with 0, and its white is one path of
   15 MB. librsvg refuses the file by default, with an XML parse error at column 10,000,079, though
   Chromium shows it. `-w 3,1,0,0` does the same. With four even colors the file is twice as large,
   and loads. The spec asks for one path for each blob, so this isn't counted as a bug, but nothing
   warns of it.
2. **Should two tiles be safe to paste into one page or SVG?** Paste the text of
   `--seed 7 -c white,gray,white,black`, and then that of the default tile, side by side. In
   Chromium, the second has pale lines between its blobs, where the first one's colors show through.
   Each file is right alone or in an `<img>`, and so is the pair if the second's id `blobs` is
   renamed. A cure would probably change every file, which the tickets have ruled out so far.

These gaps are known, and the owner has settled them. They're still as described:
- Merging can remove a color, and only the report says so: `-m 20000`, or `-w 30,1,30,30`.
- A path can be smaller than the minimum: about 3 pixels with `--size 64 --seed 8 -m 5`. At the
  default size and minimum, the worst of 25 seeds was 1.5% under.
- The default tile, used alone, has 13 pieces under the minimum at its edges, the least of 7 pixels.
- `--size 65535` is accepted. With 24 GB it runs out of memory, exits with 102 and writes no file.

### What was tried

- About 55,000 random commands, with sides of 1 to 45, scales of 1 to 65,535, each `--repeat`,
  repeated colors, zero weights, and minimums from 0 to past the tile's area. Each SVG was read back
  into pixels, and compared with a separate model of merging that began from the `-m 0` picture. The
  pixels, paths, order, band sizes and report all agreed, allowing a half to round either way.
- Odd spellings and the limits of colors, weights, `--pixel-size`, `--seed` and `-m`.
- `-o` to links, a link loop, a folder, a pipe, a full device and odd names, and a write that's cut
  short, which left the old file whole. Standard output and standard error, closed and full.
- Tiles laid edge to edge and scaled in Chromium, color changes across the seam against those
  inside, doubling the size and scale, and README.md's blob counts for two, three and four colors.
- Time and memory at 16384x16384 (61 s, 8.2 GB), at 65535x2048, and with millions of blobs or one
  blob that swallows the rest. They grow about in step with the pixels and blobs.
