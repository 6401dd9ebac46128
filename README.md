# Four Color Camouflage Patterner

Makes a square tile of four-color camouflage as SVG, with one path for each blob. It stacks layers
of smooth noise, cuts them into four bands, and merges each blob that's under the minimum area into
its largest neighbour until none is left. The tile repeats without a seam.

## Running it

    stet build -o camo
    ./camo -o woodland.svg
    ./camo --colors 6b5236,a8865a,d9c7a0,c4a878 --weights 1,2,4,3 --seed 2 --min-area 800 > desert.svg

The report goes to standard error. For woodland.svg, it's:

    color     share  wanted
    #23241f   24.9%   25.0%
    #5e4631   24.8%   25.0%
    #55683c   25.0%   25.0%
    #ab9e73   25.3%   25.0%
    53 blobs, the smallest of 294 pixels

| Option | Meaning | Default |
|-|-|-|
| `-c`, `--colors` | Four different opaque colors, as hex digits or CSS names, from the lowest band up | woodland |
| `--size` | The tile's width and height, from 1 to 65,535 pixels | 512 |
| `--seed` | Chooses the design, from 0 to 2^64 - 1 | 1 |
| `-m`, `--min-area` | The smallest blob, in pixels | a thousandth of the tile, rounded up |
| `-w`, `--weights` | How much of each color. Only the proportions matter, and 0 leaves a color out | 1,1,1,1 |
| `-o`, `--out` | The file to save, which is replaced whole or not at all | standard output |

It exits with 2 for a bad option, and with 1 if the picture can't be written. It needs 32 bytes of
memory for each pixel: a tile of 4,096 takes about 3 seconds and 0.5 GB, and one of 16,384 takes
about a minute and 8 GB. If memory runs out, it exits with 102, or the system kills it.

## How sure it is

**Proved**
- Every noise value gets a band from 0 to 3, and a higher value never gets a lower band.
- Every pixel belongs to exactly one blob. A blob is one connected patch, and its area is the number
  of its pixels. Blobs are numbered in the reading order of their first pixels.
- No two touching blobs share a color, even across the tile's edges.
- Every blob is at least the minimum area, unless the whole tile is smaller. That's the minimum that
  was asked for, or else a thousandth of the tile, rounded up.
- The finished pixels are just what this gives: the smallest speck goes to its largest neighbour,
  with ties to the lowest number, again and again until no speck is left. The speck's other
  neighbours of that color join them, and nothing else changes. Areas and neighbours are those of
  the pixels at the time of each merge, and a blob keeps its number until the merging ends.
- What's merged is the noise for the seed, size and weights that were asked for.
- A blob that's big enough keeps its color in every pixel, and merging brings in no new color.
- Merging always finishes, and can't crash unless memory runs out.
- The report is given the pattern that was drawn, and each color's pixels are counted correctly.
  Turning those counts into the shares that it prints is only tested.

These proofs are about pixels, and stop where the pattern is turned into outlines and text. They
begin once the options are read, and rely on the claims of Stet's libraries. What "connected",
"touch" and "merge" mean in them is in src/regions.stet and src/merge_rules.stet.

**Checked as it runs**
- No rule above depends on a check at run time. Making the noise, placing the cuts, drawing and
  reporting aren't proved free of crashes, so a bad index or an overflow there would stop the
  program.

**Only tested**
- The SVG has one path for each blob, shows each pixel's center in its blob's color, and lets no
  background through. The tests use a small viewer of their own.
- The options are read as described, and weights in the same proportions give the same picture.
- Another seed gives other noise.
- The bands meet the weights, and the noise has no seam.
- The report's percentages, blob count and smallest blob match the picture.
- The same seed and options give the same file.
- The file is replaced whole or not at all.
