# Notes

## Open questions about the spec
- **Does a blob carry on across the tile's edge?** Here it does. Fabric repeats the tile, so the
  left edge touches the right one, and the top touches the bottom. A blob that an edge cuts is still
  one blob, with one area and one path, so a tile seen alone may show a piece of it that's under the
  minimum.
- **Which small blob merges first?** The order changes the picture. Here the smallest goes first, and
  of two that are as small, the lower number.
- **Are the weights met before or after merging?** Before. Merging then moves the shares, a little
  with a small minimum and a lot with a large one, so the report gives both.

## Rules that must always hold
1. Every noise value gets a band from 0 to 3, and a higher value never gets a lower band.
2. Every pixel belongs to exactly one blob, which is one connected patch, and the picture shows it
   in that blob's color.
3. There are no specks: every blob is at least the minimum area, unless the whole tile is smaller.
4. No two touching blobs share a color.
5. A merged blob goes to its largest neighbour, and a tie goes to the lowest blob number. A blob
   that's big enough never changes color.
6. The same seed and options always give the same file.
7. The report tells the truth about the picture.

## Other rules
- Pixels touch along a side, and not at a corner.
- Blobs are numbered from 0, in the reading order of their first pixels.
- When a merge makes two blobs of one color touch, they become one, which keeps the number of the
  neighbour that was merged into.
- A seed gives the same design at every size, so a larger tile has finer outlines, and not more
  blobs.
- Areas and shares count pixels. The outlines are smoothed by less than half a pixel, so a path's own
  area can be a little more or less than its blob's.
- Under the paths lies a linked copy of them with thin strokes, so that no background shows between
  blobs. An editor lists it as a clone.
