# Notes

## Open questions about the spec
None.

## Rules that must always hold
These hold for every shape, scale and repeat, and whether or not a color is named twice.

1. Every noise value gets a band from 0 to 3, and a higher value never gets a lower band.
2. Every pixel belongs to exactly one blob, which is one connected patch, and the picture shows it
   in that blob's color.
3. Laid edge to edge as `--repeat` says, or used alone for `none`, the pattern has no specks: every
   blob is at least the minimum area, unless the whole tile is smaller.
4. No two touching blobs share a color.
5. A merged blob goes to its largest neighbour, and a tie goes to the lowest blob number. A blob
   that's big enough never changes color.
6. The same seed and options always give the same file, and each pixel keeps its color from one
   version to the next. A new option doesn't change the file or the report of a command that leaves
   it out, or that spells out its default.
7. The picture has no color that wasn't named, and the report tells the truth about it.
8. Laid as `--repeat` says, the pattern shows no seam, however far it's enlarged.
9. A large tile is new design throughout, and never several copies of a smaller one.

## Other rules
- When a merge makes two blobs of one color touch, the blob that they become keeps the number of the
  neighbour that was merged into.
- The weights are met before merging, over the whole tile. Merging then moves the shares, and can
  remove a color altogether, as with `-m 20000` or `-w 30,1,30,30`. Only the report says so.
- Weights are refused if they're too far apart for a float, as `1,1,1,1e309` are. As the lowest whole
  numbers with their proportions, they have to add up to less than about 1.8e308.
- With `--scale AxB`, blobs are about A/B times as wide as they're tall, and an oblong tile doesn't
  stretch them.
- The default minimum area goes by the scale as it was given, and not as it's rounded to fit.
- Each number in `--size` and `--scale` may have a plus sign or leading zeros. The `x` is lowercase.
- With `--pixel-size`, the SVG's `width` and `height` have no spare zeros, and the other options
  still count pixels.
- Smoothing moves an outline by less than half a pixel. It goes on across an edge that repeats, so a
  blob that lies beside one may have a sliver at the opposite edge, as part of its path.
- Under the paths lies a linked copy of them with thin strokes and crisp edges, so that the picture
  is opaque everywhere. An editor lists it as a clone.
- The link's id is `blobs-` and eight lowercase hex digits, which are the CRC-32, as in gzip, of all
  the path lines, each with its newline.
