// Which blobs touch which, kept up to date as they merge, without going back to the pixels.
import idmap { Id, IdMap, ManyToMany }
import ./bands { Band }
import ./pattern { BlobNumber, Pattern }

pub data Node { number: BlobNumber, band: Band, area: Size }

data Border {}

pub type BlobGraph {
  pub readonly nodes: IdMap<Node> = IdMap.new(),
  pub readonly borders: ManyToMany<Node, Node, Border> = ManyToMany.new(),
}
  // No border leads to a blob that has merged away.
  claim @borders.joins(@nodes, @nodes)
  // A border is between two different blobs, and both of them know of it.
  claim every a: Id<Node> {
    every b: Id<Node> {
      if @borders.has(a, b) { a != b and @borders.has(b, a) }
    }
  }

pub fn BlobGraph.new(pattern: Pattern) -> BlobGraph {
  var graph = BlobGraph {}, ids = List<Id<Node>>()
  for number, blob in pattern.blobs {
    invariant every id in ids { graph.nodes.has(id) }

    ids.push(graph.nodes.add(Node { number, band: blob.band, area: blob.area }))
  }

  for pixel, number in pattern.blob_at {
    invariant every id in ids { graph.nodes.has(id) }

    graph.link(ids[number], ids[pattern.blob_at[pattern.tile.right_of(pixel)]])
    graph.link(ids[number], ids[pattern.blob_at[pattern.tile.below(pixel)]])
  }

  graph
}

// Records that two blobs touch, unless they're the same blob.
fn BlobGraph.link(edit self, a: Id<Node>, b: Id<Node>) {
  proved require @nodes.has(a) and @nodes.has(b)

  if a != b {
    _ = @borders.add(a, b, Border {})
    _ = @borders.add(b, a, Border {})
  }
}

pub spec fn BlobGraph.is_largest_neighbour(self, chosen: Id<Node>, blob: Id<Node>) -> Bool {
  @borders.has(blob, chosen) and every other: Id<Node> {
    if @borders.has(blob, other) {
      winner = @nodes.at(chosen)
      rival = @nodes.at(other)
      winner.area >= rival.area and (winner.area != rival.area or winner.number <= rival.number)
    }
  }
}

// Returns none if the blob has no neighbours. A tie goes to the lowest number.
pub fn BlobGraph.largest_neighbour(self, blob: Id<Node>) -> Id<Node>? {
  claim if result is some(chosen) {
    @is_largest_neighbour(chosen, blob)
  } else {
    every other: Id<Node> { not @borders.has(blob, other) }
  }

  @borders.rights_of(blob).min_by(id => (-@nodes.at(id).area, @nodes.at(id).number))
}
