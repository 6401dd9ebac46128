import ./samples { Scatter, sketch }

fn corners(ring: Ring) -> Text {
  ring.map(edge => "{edge.start().x},{edge.start().y}").join(" ")
}

test "a ring goes clockwise around a blob, and the other way around a hole" {
  rings = trace_rings(sketch("000 010 000"))
  expect rings[1].map(corners) == ["1,1 2,1 2,2 1,2"]
  expect rings[0].size == 2 and corners(rings[0][1]) == "2,1 1,1 1,2 2,2"
}

test "a blob that the tile's edge cuts has a ring for each piece" {
  expect trace_rings(sketch("101 000 000"))[0].map(corners)
    == ["0,0 1,0 1,1 0,1", "2,0 3,0 3,1 2,1"]
}

test "a blob's rings are closed, and enclose its area" (scatter: Scatter) {
  pattern = scatter.pattern()
  for number, rings in trace_rings(pattern) {
    var area = 0
    for ring in rings {
      for i, edge in ring {
        expect edge.start().moved(edge.heading) == ring[(i + 1) % ring.size].start()
        area += edge.start().x * edge.heading.dy
      }
    }

    expect area == pattern.blobs[number].area
  }
}
