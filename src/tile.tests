// Lists the pixel to the right of each one, and then the one below each, with a dash for none.
fn neighbours(width: extent.Side, height: extent.Side, repeat: Repeat) -> Text {
  tile = Tile { size: Extent { width, height }, repeat }
  rights = List.filled_by(tile.area(), pixel => digit(tile.right_of(pixel)))
  belows = List.filled_by(tile.area(), pixel => digit(tile.below(pixel)))
  "{rights.join("")} {belows.join("")}"
}

fn digit(pixel: Size?) -> Text {
  if pixel is some(number) { "{number}" } else { "-" }
}

test "neighbours wrap around the edges" {
  expect neighbours(3, 3, :both) == "120453786 345678012"
  expect neighbours(1, 1, :both) == "0 0"
}

test "an oblong tile wraps at its own width and height" {
  expect neighbours(3, 2, :both) == "120453 345012"
}

test "there's no neighbour beyond an edge that touches no other" {
  expect neighbours(3, 2, :across) == "120453 345---"
  expect neighbours(3, 2, :down) == "12-45- 345012"
  expect neighbours(3, 2, :neither) == "12-45- 345---"
  expect neighbours(1, 1, :neither) == "- -"
}

test "a pixel in another copy has the number that it has in the tile, if that copy is laid" {
  (repeat, numbers) = each(
    (Repeat.both, "5 3 1 3"),
    (Repeat.across, "5 3 - -"),
    (Repeat.down, "5 - 1 -"),
    (Repeat.neither, "5 - - -"),
  )
  tile = Tile { size: Extent { width: 3, height: 2 }, repeat }
  places = [(2, 1), (-3, 1), (1, 4), (6, -1)]
  expect places.map(((x, y)) => digit(tile.number_of(Pixel { x, y }))).join(" ") == numbers
}

test "a repeat is read from its word" {
  expect ["both", "across", "down", "none"].map(word => Repeat.read(word))
    == [:both, :across, :down, :neither]
  expect Repeat.read(each("", "neither", "Both", "acr", "none ")) is none
}
