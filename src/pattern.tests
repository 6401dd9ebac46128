import ./samples { Scatter, flood_fill, sketch }

test "a blob carries on across the tile's edges" {
  pattern = sketch("101 000 101")
  expect pattern.blob_at == [0, 1, 0, 1, 1, 1, 0, 1, 0]
  expect pattern.blobs == [Blob { paint: 1, area: 4 }, Blob { paint: 0, area: 5 }]
}

test "a blob ends at an edge that touches no other" {
  expect sketch("101 000 101", :across).blob_at == [0, 1, 0, 1, 1, 1, 2, 1, 2]
  expect sketch("101 000 101", :down).blob_at == [0, 1, 2, 1, 1, 1, 0, 1, 2]
  expect sketch("101 000 101", :neither).blob_at == [0, 1, 2, 1, 1, 1, 3, 1, 4]
}

test "pixels that meet only at a corner are in different blobs" {
  expect sketch("01 10").blob_at == [0, 1, 2, 3]
}

test "a tile of one pixel is one blob" { expect sketch("3").blobs == [Blob { paint: 3, area: 1 }] }

test "the blobs are those that a flood fill finds" (scatter: Scatter) {
  expected = flood_fill(scatter.tile(), scatter.paints())
  pattern = scatter.pattern()
  expect pattern.blob_at.map(number => Int(number)) == expected
  expect pattern.blobs.size == Set.of(expected).size
}
