import ./samples { Scatter, pixels_around, sketch }

fn corners(ring: Ring) -> Text {
  ring.edges.map(edge => "{edge.start().x},{edge.start().y}").join(" ")
}

fn Edge.end(self) -> PixelCorner {
  PixelCorner { x: @start().x + @heading.dx, y: @start().y + @heading.dy }
}

test "a ring goes clockwise around a blob, and the other way around a hole" {
  rings = trace_rings(sketch("000 010 000", :neither))
  expect rings[1].map(corners) == ["1,1 2,1 2,2 1,2"]
  expect rings[0].size == 2 and corners(rings[0][1]) == "2,1 1,1 1,2 2,2"
}

test "a ring carries on across a join" {
  expect trace_rings(sketch("101 000 000"))[0].map(corners) == ["0,0 1,0 1,1 0,1 -1,1 -1,0"]
}

test "a ring that goes around the tile ends in the next copy" {
  rings = trace_rings(sketch("000 111", :across))[1]
  expect rings.map(ring => ring.lap) == [Offset { x: 3, y: 0 }, Offset { x: -3, y: 0 }]
  expect [-1, 0, 3, 7].map(index => rings[0].edge(index).start().x) == [-1, 0, 3, 7]
}

test "a blob's rings are unbroken, and have each side of its border once" (scatter: Scatter) {
  pattern = scatter.pattern()
  var sides = Set<(Int, Int)>()
  for number, rings in trace_rings(pattern) {
    for ring in rings {
      for i, edge in ring.edges {
        expect edge.end() == ring.edge(i + 1).start()

        (x, y) = (edge.pixel.x.floor_mod(scatter.width), edge.pixel.y.floor_mod(scatter.height))
        side = (y * scatter.width + x, Int(edge.heading))
        expect pattern.blob_at[side.0] == number and not sides.has(side)
        expect blob_at(pattern, edge.pixel.plus(edge.heading.turned_left().step())) != number
        sides.add(side)
      }
    }
  }

  var inner_sides = 0
  for pixel, number in pattern.blob_at {
    inner_sides += pixels_around(pattern.tile, pixel).count(next => pattern.blob_at[next] == number)
  }

  expect sides.size + inner_sides == 4 * pattern.tile.area()
}

test "with no joins, a blob's rings are closed, and enclose its area" (scatter: Scatter) {
  pattern = Scatter { ..scatter, repeat: :neither }.pattern()
  for number, rings in trace_rings(pattern) {
    var area = 0
    for ring in rings {
      for i, edge in ring.edges {
        expect edge.end() == ring.edges[(i + 1) % ring.edges.size].start()
        area += edge.start().x * edge.heading.dy
      }
    }

    expect area == pattern.blobs[number].area
  }
}
