# Four Color Camouflage Patterner

This command makes camouflage that looks hand-drawn and has no noisy specks. It's for costume
makers, paintball field owners and game artists who need a pattern for fabric, a wall or a texture.
You choose four colors, a size and a seed, and it writes an SVG tile that repeats without a seam.
The same choices always give the same file.

## Making a pattern

With the Stet toolchain installed, build the command in this folder, and run it:

    stet build -o camo
    ./camo -o woodland.svg

That saves a tile of 512 by 512 pixels in woodland colors, which you can open in a browser or a
vector editor. It also prints this report on standard error:

    color     share  wanted
    #23241f   24.9%   25.0%
    #5e4631   24.8%   25.0%
    #55683c   25.0%   25.0%
    #ab9e73   25.3%   25.0%
    53 blobs, the smallest of 294 pixels

The report says how much of the tile each color got, beside how much you asked for. A *blob* is a
connected patch of one color, and each blob is one path in the SVG.

To make the pattern, the command stacks layers of smooth noise, and cuts the result by height into
four *bands*, one for each color. A blob that's under the minimum area is a *speck*, and is merged
into its largest neighbour, until no speck is left.

Try another `--seed` for another design. These commands make a desert pattern with larger shares of
its light colors, a sheet of plywood at its real size that repeats only sideways, and a snow pattern
with three paints:

    ./camo --colors 6b5236,a8865a,d9c7a0,c4a878 --weights 1,2,4,3 --seed 2 --min-area 800 > desert.svg
    ./camo --size 2440x1220 --scale 600x300 --repeat across --pixel-size 1mm -o plywood.svg
    ./camo --seed 7 --colors white,gray,white,black -o snow.svg

## Options

| Option | Meaning | Default |
|-|-|-|
| `-c`, `--colors` | Four opaque colors, as hex digits or CSS names, one for each band from the lowest up. Any of them may be the same | woodland |
| `--size` | The tile's width and height as `WxH`, each from 1 to 65,535 pixels. `N` means `NxN` | 512 |
| `--scale` | How large the blobs are, written as `--size` is. Each `AxB` pixels hold roughly 55 blobs, so `1024x200` gives stripes | the tile's shorter side |
| `--repeat` | Which edges touch: `across` for left and right, `down` for top and bottom, `both` or `none` | both |
| `--pixel-size` | A pixel's real size, such as `2.5mm`, in `mm`, `cm` or `in`. It's above 0 and at most 1000, in plain digits, with up to three decimals and a digit on each side of any point | no unit |
| `--seed` | Chooses the design, from 0 to 2^64 - 1 | 1 |
| `-m`, `--min-area` | The smallest blob, in pixels | a thousandth of A×B, or of W×H if that's less, rounded up |
| `-w`, `--weights` | How much of each band, as four numbers. Only the proportions matter, and 0 leaves a band out. They can't be negative or all 0 | 1,1,1,1 |
| `-o`, `--out` | The file to save, which is replaced whole or not at all | standard output |

The command exits with 2 for a bad option, and with 1 if the picture can't be written.

## What is proved, and what is only tested

### Proved

Stet's prover checks these rules for every input. Most of them are about the pattern's pixels.
Reading the options, drawing the pixels as SVG and printing the report are only tested.

- Every noise value gets a band from 0 to 3, and a higher value never gets a lower band.
- The bands don't depend on `--repeat` or `--colors`. With `-m 0`, each pixel has the color that was
  named for its band.
- Every pixel belongs to exactly one blob. A blob is one connected patch, and its area is the number
  of its pixels. Blobs are numbered from 0, in the reading order of their first pixels.
- Pixels touch along a side, and not at a corner. They also touch across the edges that `--repeat`
  names, and no blob reaches around any other edge.
- No two touching blobs share a color, even if a color is named twice.
- Every blob is at least the minimum area that was asked for, or else the default, unless the whole
  tile is smaller. That counts all of a blob's pixels. Its smoothed path can be smaller, and so can
  a piece of it at an edge that repeats, so use `--repeat none` for a tile that stands alone.
- The smallest blob under the minimum merges into its largest neighbour, again and again until none
  is left. Each merge goes by the areas at that time, and ties go to the lowest number from before
  merging. The small blob's other neighbours of its new color become part of the same blob, and
  nothing else changes.
- A blob that's big enough keeps its color in every pixel, and merging brings in no new color.
- Merging always finishes, and can't crash unless memory runs out.
- The seed, size, scale and weights that were asked for are the ones used to make the bands. That
  the noise and the bands then follow them is only tested.
- The report is given the pattern that was drawn, and counts each color's pixels correctly.
- The report's rounding takes any fraction to the nearest tenth of a percent, and an exact half up.
  Adding up the weights, choosing the fractions and printing them are only tested.
- A warning comes before the report if the SVG is over 10,000,000 bytes, and not if it's smaller or
  exactly that size.

The proofs rely on the claims of Stet's libraries. They define "connected" and "touch" in
src/regions.stet and src/tile.stet, "merge" in src/merge_rules.stet, and a pixel's color in
src/painting.stet.

No rule above depends on a check at run time. Making the noise, placing the cuts between the bands,
drawing and reporting aren't proved free of crashes, so a bad index or an overflow there would stop
the program.

### Only tested

- The SVG has one path for each blob, shows each pixel's center in its blob's color, and lets no
  background through. The tests use a small viewer of their own.
- The paths stay inside the tile, and fill it with no gap or overlap. Outlines are smoothed across
  an edge that repeats as they are inside, to a tenth of a pixel, and meet exactly where two
  copies of the tile do.
- A tile that's pasted into a web page after another looks as it does alone.
- The options are read as described, and weights in the same proportions give the same picture.
- Another seed gives other noise.
- The bands meet the weights, the noise has no seam, and no part of a tile is a copy of another.
- The blobs' count and shape follow the scale, and doubling the size and scale gives the same design
  with finer outlines.
- `--pixel-size` gives the exact width and height, and changes nothing else.
- The report's percentages, blob count and smallest blob match the picture. It has one line for each
  different color, which wants the sum of that color's weights.
- The same seed and options give the same file, and so does spelling out a default.
- The file is replaced whole or not at all.

To check all of this, run `stet prove --thorough` and then `stet test --thorough --scripts`.

## Fewer than four paints

Name a color twice, or up to four times. Colors are the same if their red, green and blue are, so
`red`, `f00` and `#FF0000` are one color. The bands are cut as they are for four colors, so the seed
keeps its shapes, and with `-m 0` each pixel has the color that was named for its band.

Where bands of one color touch, they're one blob, with one path, and the minimum area applies to the
whole of it. So specks may merge differently, and a scale holds fewer than 55 blobs: about 35 with
three colors, and 5 to 20 with two.

The report has a line for each different color, in the order in which they're first named. Its
`wanted` comes from the sum of that color's weights. For snow.svg, it's:

    color     share  wanted
    #ffffff   50.5%   50.0%
    #808080   24.7%   25.0%
    #000000   24.8%   25.0%
    31 blobs, the smallest of 271 pixels

## The report's numbers

A color has its line even if its share is 0. The percentages are worked out from the exact pixel
counts and the weights as they were written, and are rounded only at the end. An exact half rounds
up in both columns, so 28.75% is shown as 28.8%.

## How near the blobs come to the scale

The 55 blobs for each scale are a rough guide, for four different colors with even weights. Uneven
weights can give far fewer, such as 7 with `-w 1,0,0,1`. Scales from about 16 to 31 give up to about
95, with single pixels that `-m 2` clears.

The noise has to meet itself at the tile's edges, whatever `--repeat` is, so its grid is rounded to
a whole number of cells. A scale has five of the coarsest cells. The width and the height are each
fitted separately:

| The tile's side is | That way, the grid is |
|-|-|
| one scale or more | within 10% of what was asked for, and within 1% from ten scales up |
| from a fifth of a scale to one | from 25% finer to 50% coarser |
| under a fifth of a scale | one cell, which flattens as the scale grows, until blobs run from edge to edge |

The weights are still met in a tile that's smaller than its scale, so it holds more than its share
of blobs. A square has about 20 at a scale of twice its side, 10 at four times, and 4 to 7 at
sixteen times or more. And no blob is smaller than a pixel, so a scale under about 12 holds fewer
than 55, as scattered dots.

## Large tiles

Some viewers refuse a large file. If the SVG is over 10,000,000 bytes, saved or printed, it's still
written and the exit code is still 0, but this line comes just before the report:

    warning: the file is over 10 MB, and some viewers may refuse it

The command needs 32 bytes of memory for each pixel. A tile of 4,096 takes about 3 seconds and
0.5 GB, and one of 16,384 takes about a minute and 8 GB. If memory runs out, the command exits with
102, or the system kills it.

Each blob takes time too, and about 800 bytes, which shows at small scales. A tile of 4,096 takes a
third longer at `--scale 256`, three times as long and 0.85 GB at `--scale 64`, and four times as
long and 1.7 GB at `--scale 32`. At `--scale 1`, a tile needs about 400 bytes for each pixel.
