// Which blobs touch which, kept up to date as they merge, without going back to the pixels.
import idmap { Id, IdMap, ManyToMany }
import ./bands { Band }
import ./pattern { BlobNumber, Pattern }

pub data Node {
  number: BlobNumber,
  band: Band,
  area: Size,
  parts: List<BlobNumber>,  // The pattern's blobs that have become this one.
}

data Border {}

pub type BlobGraph {
  pub readonly nodes: IdMap<Node> = IdMap.new(),
  pub readonly borders: ManyToMany<Node, Node, Border> = ManyToMany.new(),
}
  // No border leads to a blob that has merged away.
  claim @borders.joins(@nodes, @nodes)
  // A border is between two different blobs, and both of them know of it.
  claim every a: Id<Node> {
    every b: Id<Node> {
      if @borders.has(a, b) { a != b and @borders.has(b, a) }
    }
  }

pub fn BlobGraph.new(pattern: Pattern) -> BlobGraph {
  var graph = BlobGraph {}, ids = List<Id<Node>>()
  for number, blob in pattern.blobs {
    invariant every id in ids { graph.nodes.has(id) }

    ids.push(graph.nodes.add(Node { number, band: blob.band, area: blob.area, parts: [number] }))
  }

  for pixel, number in pattern.blob_at {
    graph.link(ids[number], ids[pattern.blob_at[pattern.tile.right_of(pixel)]])
    graph.link(ids[number], ids[pattern.blob_at[pattern.tile.below(pixel)]])
  }

  graph
}

// Records that two blobs touch, unless they're the same blob.
fn BlobGraph.link(edit self, a: Id<Node>, b: Id<Node>) {
  proved require @nodes.has(a) and @nodes.has(b)

  if a != b {
    _ = @borders.add(a, b, Border {})
    _ = @borders.add(b, a, Border {})
  }
}

pub spec fn BlobGraph.is_largest_neighbour(self, chosen: Id<Node>, blob: Id<Node>) -> Bool {
  @borders.has(blob, chosen) and every other: Id<Node> {
    if @borders.has(blob, other) {
      winner = @nodes.at(chosen)
      rival = @nodes.at(other)
      winner.area >= rival.area and (winner.area != rival.area or winner.number <= rival.number)
    }
  }
}

// Returns none if the blob has no neighbours. A tie goes to the lowest number.
pub fn BlobGraph.largest_neighbour(self, blob: Id<Node>) -> Id<Node>? {
  claim if result is some(chosen) {
    @is_largest_neighbour(chosen, blob)
  } else {
    every other: Id<Node> { not @borders.has(blob, other) }
  }

  @borders.rights_of(blob).min_by(id => (-@nodes.at(id).area, @nodes.at(id).number))
}

// Makes one blob part of another, which takes over its area and its borders.
fn BlobGraph.absorb(edit self, keeper: Id<Node>, gone: Id<Node>) {
  proved require @nodes.has(keeper) and @nodes.has(gone) and keeper != gone
  claim every id: Id<Node> { @nodes.has(id) == (id != gone and (old self).nodes.has(id)) }
  claim every id: Id<Node> {
    if @nodes.has(id) {
      gained = if id == keeper { (old self).nodes.at(gone).area } else { 0 }
      @nodes.at(id).band == (old self).nodes.at(id).band
        and @nodes.at(id).area == (old self).nodes.at(id).area + gained
    }
  }

  claim every a: Id<Node> {
    every b: Id<Node> {
      if @borders.has(a, b) {
        (old self).borders.has(a, b)
          or (a == keeper and (old self).borders.has(gone, b))
          or (b == keeper and (old self).borders.has(gone, a))
      }
    }
  }

  for neighbour in @borders.rights_of(gone) { @link(keeper, neighbour) }
  @borders.remove_left(gone)
  @borders.remove_right(gone)

  node = @nodes.remove(gone) else panic("the blob is in the graph")
  @nodes.at(keeper).area += node.area
  @nodes.at(keeper).parts.extend(node.parts)
}

pub spec fn BlobGraph.touching_blobs_differ(self) -> Bool {
  every a: Id<Node> {
    every b: Id<Node> {
      if @borders.has(a, b) { @nodes.at(a).band != @nodes.at(b).band }
    }
  }
}

// Merges a blob into its largest neighbour, and returns that neighbour. The blob's other neighbours
// of that color would then touch it, so they join it too.
pub fn BlobGraph.merge(edit self, blob: Id<Node>) -> Id<Node> {
  claim (old self).is_largest_neighbour(result, blob)
  claim not @nodes.has(blob) and @nodes.has(result)
  claim @nodes.at(result).band == (old self).nodes.at(result).band
  claim @nodes.at(result).area >= (old self).nodes.at(result).area + (old self).nodes.at(blob).area
  claim if (old self).touching_blobs_differ() { @touching_blobs_differ() }

  keeper = @largest_neighbour(blob) else panic("only a blob that fills the tile has no neighbour")
  while @neighbour_like(keeper, blob) is some(alike) {
    invariant @nodes.has(keeper) and @nodes.has(blob) and keeper != blob
    invariant @nodes.at(keeper).band == (old self).nodes.at(keeper).band
    invariant @nodes.at(keeper).area >= (old self).nodes.at(keeper).area
    invariant @nodes.at(blob).area == (old self).nodes.at(blob).area
    invariant if (old self).touching_blobs_differ() { @touching_blobs_differ() }

    @absorb(keeper, alike)
  }

  @absorb(keeper, blob)
  keeper
}

// Returns a neighbour of `blob`, other than `keeper`, that has the keeper's color.
fn BlobGraph.neighbour_like(self, keeper: Id<Node>, blob: Id<Node>) -> Id<Node>? {
  band = @nodes.at(keeper).band
  @borders.rights_of(blob).first_where(id => id != keeper and @nodes.at(id).band == band)
}
