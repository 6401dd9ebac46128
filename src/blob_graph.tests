import ./samples { Scatter, pixels_around, sketch }

fn BlobGraph.id_of(self, number: Int) -> Id<Node> {
  @nodes.ids().first_where(id => @nodes.at(id).number == number) else panic("no blob {number}")
}

fn largest_neighbour_in(rows: Str, number: Int) -> Int? {
  graph = BlobGraph(sketch(rows))
  graph.nodes.at(try graph.largest_neighbour(graph.id_of(number))).number
}

test "blobs have a border just where their pixels touch" (scatter: Scatter) {
  pattern = scatter.pattern()
  var touching = Set<(Int, Int)>()
  for pixel, number in pattern.blob_at {
    for other in pixels_around(scatter.tile(), pixel) {
      if pattern.blob_at[other] != number { touching.add((number, pattern.blob_at[other])) }
    }
  }

  graph = BlobGraph(pattern)
  var linked = Set<(Int, Int)>()
  for id in graph.nodes.ids() {
    for other in graph.borders.rights_of(id) {
      linked.add((graph.nodes.at(id).number, graph.nodes.at(other).number))
    }
  }

  expect linked == touching
}

test "the largest neighbour may be across the tile's edge" {
  expect largest_neighbour_in("0122 0122 0122 0122", 0) == 2
}

test "a tie goes to the lowest number" {
  expect largest_neighbour_in("012 012 012", 0) == 1
  expect largest_neighbour_in("012 012 012", each(1, 2)) == 0
}

test "a blob that fills the tile has no neighbour" {
  expect largest_neighbour_in("11 11", 0) is none
}

test "a merge unites the blobs of one color that it brings together" {
  var graph = BlobGraph(sketch("010023 010023 010023 010023 010023 010023"))
  keeper = graph.merge(graph.id_of(1))
  expect graph.nodes.at(keeper) == Node { number: 2, paint: 0, area: 24, parts: [2, 0, 1] }
  expect graph.nodes.size() == 3
  expect graph.borders.rights_of(keeper).map(id => graph.nodes.at(id).number).sorted() == [3, 4]
}
