# Four Color Camouflage Patterner

Makes a square tile of four-color camouflage as SVG, with one path for each blob. It stacks layers
of smooth noise, cuts them into four bands, and merges each blob that's under the minimum area into
its largest neighbour until none is left. The tile repeats without a seam.

## Running it

    stet build -o camo
    ./camo -o woodland.svg
    ./camo --colors 6b5236,a8865a,d9c7a0,c4a878 --weights 1,2,4,3 --seed 2 --min-area 800 > desert.svg

The report goes to standard error. For woodland.svg, it's:

    color     share  wanted
    #23241f   24.9%   25.0%
    #5e4631   24.8%   25.0%
    #55683c   25.0%   25.0%
    #ab9e73   25.3%   25.0%
    53 blobs, the smallest of 294 pixels

| Option | Meaning | Default |
|-|-|-|
| `-c`, `--colors` | Four different opaque colors, as hex digits or CSS names, from the lowest band up | woodland |
| `--size` | The tile's width and height, from 1 to 65,535 pixels | 512 |
| `--seed` | Chooses the design, from 0 to 2^64 - 1 | 1 |
| `-m`, `--min-area` | The smallest blob, in pixels | a thousandth of the tile |
| `-w`, `--weights` | How much of each color. Only the proportions matter, and 0 leaves a color out | 1,1,1,1 |
| `-o`, `--out` | The file to save, which is replaced whole or not at all | standard output |

It exits with 2 for a bad option, and with 1 if the picture can't be written. It needs 32 bytes of
memory for each pixel: a tile of 4,096 takes about 3 seconds and 0.5 GB, and one of 16,384 takes
about a minute and 8 GB.

## How sure it is

**Proved**
- Every noise value gets a band from 0 to 3, and a higher value never gets a lower band.
- Every pixel belongs to exactly one blob, and a blob's area is the number of its pixels.
- No two touching blobs share a color, even across the tile's edges.
- A merge goes to the largest of the blob's recorded neighbours, and a tie to the lowest number.
  That those records match the pixels, and that the pixels are repainted to match, is only tested.

**Checked on every run**
- Every blob is at least the minimum area, unless the whole tile is smaller. The finished pixels are
  measured again before anything is written.

**Only tested**
- Each blob is one connected patch, and merging gives the same pixels as a slow, plain model.
- The SVG has one path for each blob, shows each pixel in its blob's color, and has no gaps.
- The bands meet the weights, the report matches the picture, and the noise has no seam.
- The same seed and options give the same file.
