# Notes

## Open questions about the spec
None.

## Rules that must always hold
These hold for every shape, scale and repeat, and whether or not a color is named twice.

1. Every noise value gets a band from 0 to 3, and a higher value never gets a lower band.
2. Every pixel belongs to exactly one blob, which is one connected patch, and the picture shows it
   in that blob's color.
3. There are no specks: every blob is at least the minimum area, unless the whole tile is smaller.
4. No two touching blobs share a color.
5. A merged blob goes to its largest neighbour, and a tie goes to the lowest blob number. A blob
   that's big enough never changes color.
6. The same seed and options always give the same file. A new option doesn't change the file or the
   report of a command that leaves it out, or that spells out its default.
7. The picture has no color that wasn't named, and the report tells the truth about it.
8. Laid edge to edge as `--repeat` says, or used alone for `none`, the pattern shows no seam, however
   far it's enlarged, and no patch under the minimum unless the whole tile is smaller.
9. A large tile is new design throughout, and never several copies of a smaller one.
10. For every seed and options, each pixel keeps its color from one version to the next.

## Other rules
- Pixels touch along a side, and not at a corner.
- A blob is a patch of one color, and may span several bands of that color. It's measured whole, so
  a sliver of one band isn't a speck if the patch that it's part of is big enough.
- The bands don't depend on `--colors`, so with `-m 0` each pixel has the color named for its band.
- A blob carries on across edges that touch, with one area and one path. At any other edge it ends,
  and has no neighbour beyond.
- The bands before merging are the same whatever `--repeat` is, so with `-m 0` no pixel's color
  depends on it.
- Blobs are numbered from 0, in the reading order of their first pixels.
- The smallest speck merges first, and of two that are as small, the lower number.
- When a merge makes two blobs of one color touch, they become one, which keeps the number of the
  neighbour that was merged into.
- The weights are met before merging, over the whole tile. Merging then moves the shares, and can
  remove a color altogether, as with `-m 20000` or `-w 30,1,30,30`. Only the report says so.
- The report's percentages are rounded from the exact pixel counts, and the weights as they were
  written. An exact half always rounds up, in both columns.
- A color's `wanted` is the sum of its bands' weights, rounded only then. Its line stays in the
  report even if its share is 0.
- With four different colors and even weights, each A by B pixels of `--scale AxB` hold about 55
  blobs. That's a rough guide, and README.md says where it's far off. Blobs are about A/B times as
  wide as they're tall, and an oblong tile doesn't stretch them.
- Doubling both the size and the scale gives the same design, with finer outlines.
- The default minimum area goes by the scale as it was given, and not as it's rounded to fit.
- Each number in `--size` and `--scale` may have a plus sign or leading zeros. The `x` is lowercase.
- `--pixel-size` changes only the SVG's `width` and `height`, which are exact and have no spare
  zeros. The other options still count pixels.
- Areas, shares and the minimum count pixels. The outlines are smoothed by less than half a pixel,
  so a path's area can be under the minimum.
- Outlines are smoothed across an edge that repeats just as they are inside: the same pixels get the
  same outline, to a tenth of a pixel, wherever the join falls. So a blob that lies beside a join
  may have a sliver at the opposite edge, as part of its path.
- The paths stay inside the tile, and meet with no gap or overlap.
- The picture is opaque everywhere. Under the paths lies a linked copy of them with thin strokes and
  crisp edges, so that no background shows between blobs. An editor lists it as a clone.
- The link's id is `blobs-` and eight lowercase hex digits, which are the CRC-32, as in gzip, of all
  the path lines, each with its newline. So tiles that are pasted into one page each look as they do
  alone.
