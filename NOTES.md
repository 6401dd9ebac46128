# Notes

## Open questions about the spec
- **Does a blob carry on across the tile's edge?** Here it does. Fabric repeats the tile, so the
  left edge touches the right one, and the top touches the bottom. A blob that an edge cuts is still
  one blob, with one area and one path, so a tile seen alone may show a piece of it that's under the
  minimum. The default tile has 13 such pieces, the smallest of about 6 pixels. The alternative is
  to hold each piece to the minimum, which would suit a tile that's used alone.
- **Which small blob merges first?** The order changes the picture. Here the smallest goes first, and
  of two that are as small, the lower number.
- **Are the weights met before or after merging?** Before. Merging then moves the shares, so the
  report gives both. A color can be lost altogether, with no other warning: to a large minimum, as
  with `-m 20000`, or to a small weight on one of the middle two colors, which then forms thin
  strips, as with `-w 30,1,30,30`. The alternative is to move the cuts and merge again until the
  shares are close.
- **Is the minimum area about a blob's pixels or its path?** Its pixels. Smoothing can leave the path
  smaller: by about 2% at the default size and minimum, and by nearly half with a minimum of 2 or 3.
  The alternative is to go on merging until the paths meet it too.
- **Should `--size` stop at what a machine can hold?** It goes to 65,535, which needs about 137 GB.
  The alternative is a lower limit, such as 16,384 (8 GB).

## Rules that must always hold
1. Every noise value gets a band from 0 to 3, and a higher value never gets a lower band.
2. Every pixel belongs to exactly one blob, which is one connected patch, and the picture shows it
   in that blob's color.
3. There are no specks: every blob is at least the minimum area, unless the whole tile is smaller.
4. No two touching blobs share a color.
5. A merged blob goes to its largest neighbour, and a tie goes to the lowest blob number. A blob
   that's big enough never changes color.
6. The same seed and options always give the same file.
7. The report tells the truth about the picture.

## Other rules
- Pixels touch along a side, and not at a corner.
- Blobs are numbered from 0, in the reading order of their first pixels.
- When a merge makes two blobs of one color touch, they become one, which keeps the number of the
  neighbour that was merged into.
- A seed gives the same design at every size, so with the default minimum, a larger tile has finer
  outlines and about as many blobs.
- Areas and shares count pixels. The outlines are smoothed by less than half a pixel.
- Under the paths lies a linked copy of them with thin strokes, so that no background shows between
  blobs. An editor lists it as a clone.
