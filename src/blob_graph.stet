// Which blobs touch which, kept up to date as they merge, without going back to the pixels.
import idmap { Id, IdMap, ManyToMany }
import ./merge_rules
import ./palette { Paint }
import ./pattern { BlobNumber, Pattern }
import ./regions {
  area_of, absorbed, absorbing_adds_areas, absorbing_passes_on_borders, pixels_make_blobs_touch,
  touch,
}

pub data Node {
  number: BlobNumber,
  paint: Paint,
  area: Size,
  parts: List<BlobNumber>,  // The pattern's blobs that have become this one.
}

data Border {}

type Borders = ManyToMany<Node, Node, Border>

pub type BlobGraph {
  pub readonly nodes: IdMap<Node>,
  pub readonly borders: Borders,
  // The claims below tie the graph to these, which cost nothing at run time.
  pub readonly pattern: ProofOnly<Pattern>,     // What the graph was made from.
  pub readonly blob_at: ProofOnly<List<Int>>,   // The blob that each pixel is in by now.
  pub readonly ids: ProofOnly<List<Id<Node>>>,  // The id that each number was given.
}
  // No border leads to a blob that has merged away.
  claim @borders.joins(@nodes, @nodes)
  // A border is between two different blobs, and both of them know of it.
  claim every a: Id<Node> {
    every b: Id<Node> {
      if @borders.has(a, b) { a != b and @borders.has(b, a) }
    }
  }
  // Every pixel's blob has a node.
  claim @blob_at.size == @pattern.blob_at.size and @ids.size == @pattern.blobs.size
  claim every number in @blob_at {
    0 <= number < @ids.size
      and @nodes.has(@ids[number])
      and @nodes.at(@ids[number]).number == number
  }
  // No two nodes have one number, and each has the color that its number began with.
  claim every id: Id<Node> {
    if @nodes.has(id) {
      node = @nodes.at(id)
      node.number < @ids.size
        and @ids[node.number] == id
        and node.paint == @pattern.blobs[node.number].paint
    }
  }
  // A node's area is the number of its pixels.
  claim every id: Id<Node> {
    if @nodes.has(id) {
      0 < @nodes.at(id).area == area_of(@blob_at, @nodes.at(id).number)
    }
  }
  // A node's parts are the pattern's blobs that its pixels began in.
  claim every id: Id<Node> {
    if @nodes.has(id) {
      every part in @nodes.at(id).parts { part < @ids.size }
    }
  }
  claim every id: Id<Node> {
    every pixel in 0..@blob_at.size {
      if @nodes.has(id) {
        @nodes.at(id).parts.has(@pattern.blob_at[pixel])
          == (@blob_at[pixel] == @nodes.at(id).number)
      }
    }
  }
  // Two nodes have a border just if their pixels touch.
  claim every a: Id<Node> {
    every b: Id<Node> {
      if @nodes.has(a) and @nodes.has(b) {
        @borders.has(a, b)
          == touch(@pattern.tile, @blob_at, @nodes.at(a).number, @nodes.at(b).number)
      }
    }
  }

pub fn BlobGraph.new(pattern: Pattern) -> BlobGraph {
  claim never panics
  claim result.pattern == pattern and result.blob_at == pattern.blob_at

  var nodes = IdMap<Node>.new(), ids = List<Id<Node>>()
  for number, blob in pattern.blobs {
    invariant ids.size == number
    invariant every done, id in ids { nodes.has(id) and nodes.at(id).number == done }
    invariant every id: Id<Node> {
      if nodes.has(id) {
        node = nodes.at(id)
        node.number < number
          and ids[node.number] == id
          and node.parts == [node.number]
          and node.paint == pattern.blobs[node.number].paint
          and node.area == pattern.blobs[node.number].area
      }
    }

    ids.push(nodes.add(Node { number, paint: blob.paint, area: blob.area, parts: [number] }))
  }

  var borders = Borders.new()
  for pixel, number in pattern.blob_at {
    invariant every a: Id<Node> {
      every b: Id<Node> {
        if borders.has(a, b) {
          nodes.has(a)
            and nodes.has(b)
            and a != b
            and borders.has(b, a)
            and touch(pattern.tile, pattern.blob_at, nodes.at(a).number, nodes.at(b).number)
        }
      }
    }

    invariant every done in 0..pixel {
      if pattern.tile.right_of(done) is some(right) {
        are_same_or_linked(borders, ids[pattern.blob_at[done]], ids[pattern.blob_at[right]])
      }
    }

    invariant every done in 0..pixel {
      if pattern.tile.below(done) is some(below) {
        are_same_or_linked(borders, ids[pattern.blob_at[done]], ids[pattern.blob_at[below]])
      }
    }

    if pattern.tile.right_of(pixel) is some(right) {
      proof pixels_make_blobs_touch(pattern.tile, pattern.blob_at, pixel, right)
      link(edit borders, ids[number], ids[pattern.blob_at[right]])
    }

    if pattern.tile.below(pixel) is some(below) {
      proof pixels_make_blobs_touch(pattern.tile, pattern.blob_at, pixel, below)
      link(edit borders, ids[number], ids[pattern.blob_at[below]])
    }
  }

  prove every here in 0..pattern.blob_at.size {
    every there in 0..pattern.blob_at.size {
      if pattern.tile.are_adjacent(here, there)
          and pattern.blob_at[here] != pattern.blob_at[there] {
        borders.has(ids[pattern.blob_at[here]], ids[pattern.blob_at[there]])
      }
    }
  }

  BlobGraph {
    nodes,
    borders,
    pattern: proof_only(pattern),
    blob_at: proof_only(pattern.blob_at),
    ids: proof_only(ids),
  }
}

spec fn are_same_or_linked(borders: Borders, a: Id<Node>, b: Id<Node>) -> Bool {
  a == b or borders.has(a, b)
}

// Records that two blobs touch, unless they're the same blob.
fn link(edit borders: Borders, a: Id<Node>, b: Id<Node>) {
  claim every c: Id<Node> {
    every d: Id<Node> {
      is_new = a != b and ((c == a and d == b) or (c == b and d == a))
      borders.has(c, d) == (is_new or (old borders).has(c, d))
    }
  }

  if a != b {
    _ = borders.add(a, b, Border {})
    _ = borders.add(b, a, Border {})
  }
}

pub spec fn BlobGraph.is_largest_neighbour(self, chosen: Id<Node>, blob: Id<Node>) -> Bool {
  @borders.has(blob, chosen) and every other: Id<Node> {
    if @borders.has(blob, other) {
      winner = @nodes.at(chosen)
      rival = @nodes.at(other)
      winner.area >= rival.area and (winner.area != rival.area or winner.number <= rival.number)
    }
  }
}

// Returns none if the blob has no neighbours. A tie goes to the lowest number.
pub fn BlobGraph.largest_neighbour(self, blob: Id<Node>) -> Id<Node>? {
  claim if result is some(chosen) {
    @is_largest_neighbour(chosen, blob)
  } else {
    every other: Id<Node> { not @borders.has(blob, other) }
  }

  @borders.rights_of(blob).min_by(id => (-@nodes.at(id).area, @nodes.at(id).number))
}

// Makes one blob part of another, which takes over its area and its borders.
fn BlobGraph.absorb(edit self, keeper: Id<Node>, gone: Id<Node>) {
  proved require @nodes.has(keeper) and @nodes.has(gone) and keeper != gone
  claim never panics
  claim @nodes.size() == (old self).nodes.size() - 1
  claim @pattern == old @pattern and @ids == old @ids
  claim @blob_at
    == absorbed(old @blob_at, (old self).nodes.at(keeper).number, (old self).nodes.at(gone).number)
  claim every id: Id<Node> { @nodes.has(id) == (id != gone and (old self).nodes.has(id)) }
  claim every id: Id<Node> {
    if @nodes.has(id) {
      gained = if id == keeper { (old self).nodes.at(gone).area } else { 0 }
      @nodes.at(id).number == (old self).nodes.at(id).number
        and @nodes.at(id).paint == (old self).nodes.at(id).paint
        and @nodes.at(id).area == (old self).nodes.at(id).area + gained
    }
  }

  claim every a: Id<Node> {
    every b: Id<Node> {
      @borders.has(a, b)
        == (a != b
          and a != gone
          and b != gone
          and ((old self).borders.has(a, b)
            or (a == keeper and (old self).borders.has(gone, b))
            or (b == keeper and (old self).borders.has(gone, a))))
    }
  }

  spec before = self
  spec kept = @nodes.at(keeper).number
  spec lost = @nodes.at(gone).number

  // The two areas add up to a count of pixels, so their sum can't overflow.
  proof absorbing_adds_areas(@blob_at, kept, lost, kept)

  neighbours = @borders.rights_of(gone)
  for at, neighbour in neighbours {
    invariant every a: Id<Node> {
      every b: Id<Node> {
        @borders.has(a, b)
          == (before.borders.has(a, b)
            or (a != b
              and ((a == keeper and neighbours[..at].has(b))
                or (b == keeper and neighbours[..at].has(a)))))
      }
    }

    link(edit @borders, keeper, neighbour)
  }

  @borders.remove_left(gone)
  @borders.remove_right(gone)

  node = @nodes.remove(gone) else panic("the blob is in the graph")
  @nodes.at(keeper).area += node.area
  @nodes.at(keeper).parts.extend(node.parts)
  @blob_at = proof_only(absorbed(@blob_at, kept, lost))

  prove every id: Id<Node> {
    if @nodes.has(id) {
      @nodes.at(id).area == area_of(@blob_at, @nodes.at(id).number)
    }
  }

  prove every a: Id<Node> {
    every b: Id<Node> {
      if @nodes.has(a) and @nodes.has(b) {
        @borders.has(a, b)
          == touch(@pattern.tile, @blob_at, @nodes.at(a).number, @nodes.at(b).number)
      }
    }
  } by {
    absorbing_passes_on_borders(
      @pattern.tile,
      before.blob_at,
      kept,
      lost,
      @nodes.at(a).number,
      @nodes.at(b).number,
    )
  }
}

// Merges a blob into its largest neighbour, and returns that neighbour. The blob's other neighbours
// of that color would then touch it, so it absorbs them too.
pub fn BlobGraph.merge(edit self, blob: Id<Node>) -> Id<Node> {
  spec before = old self
  proved require @nodes.has(blob) and @nodes.size() > 1
  claim never panics
  claim terminates
  claim @nodes.size() < before.nodes.size()
  claim @pattern == before.pattern and @ids == before.ids

  // On the pixels, this is just the merge that the rules call for.
  claim merge_rules.is_largest_neighbour(
    @pattern.tile,
    before.blob_at,
    before.nodes.at(result).number,
    before.nodes.at(blob).number,
  )
  claim @blob_at == merge_rules.merged(
    @pattern,
    before.blob_at,
    before.nodes.at(blob).number,
    before.nodes.at(result).number,
  )

  // The queue of specks holds ids, so it also has to know which ones are out of date.
  claim not @nodes.has(blob) and @nodes.has(result)
  claim every id: Id<Node> {
    if @nodes.has(id) {
      before.nodes.has(id)
        and @nodes.at(id).number == before.nodes.at(id).number
        and (id == result or @nodes.at(id).area == before.nodes.at(id).area)
    }
  }

  proof one_of_several_blobs_has_a_neighbour(self, blob)
  keeper = @largest_neighbour(blob) else panic("only a blob that fills the tile has no neighbour")
  while @neighbour_like(keeper, blob) is some(alike) {
    decreases @nodes.size()
    invariant @nodes.size() <= before.nodes.size()
    invariant @nodes.has(keeper) and @nodes.has(blob) and keeper != blob
    invariant @nodes.at(keeper).paint == before.nodes.at(keeper).paint
    invariant @pattern == before.pattern and @ids == before.ids

    // The blobs that have gone so far are neighbours of the keeper's color, and it has their
    // pixels.
    invariant every id: Id<Node> {
      if before.nodes.has(id) and not @nodes.has(id) { before.is_neighbour_like(id, keeper, blob) }
    }

    invariant every pixel, number in before.blob_at {
      @blob_at[pixel]
        == if @nodes.has(@ids[number]) { number } else { before.nodes.at(keeper).number }
    }

    // The rest are as they were.
    invariant every id: Id<Node> {
      if @nodes.has(id) {
        before.nodes.has(id)
          and @nodes.at(id).number == before.nodes.at(id).number
          and @borders.has(blob, id) == before.borders.has(blob, id)
          and (id == keeper or @nodes.at(id).area == before.nodes.at(id).area)
      }
    }

    @absorb(keeper, alike)
  }

  prove every id: Id<Node> {
    if before.nodes.has(id) and id != keeper {
      @nodes.has(id) != before.is_neighbour_like(id, keeper, blob)
    }
  }

  @absorb(keeper, blob)

  spec kept = before.nodes.at(keeper).number
  spec lost = before.nodes.at(blob).number
  prove every number in before.blob_at {
    number == kept
      or @nodes.has(@ids[number])
        != merge_rules.goes_to_keeper(@pattern, before.blob_at, lost, kept, number)
  }

  prove every pixel, number in before.blob_at {
    @blob_at[pixel] == if @nodes.has(@ids[number]) { number } else { kept }
  }

  keeper
}

spec fn BlobGraph.is_neighbour_like(self, id: Id<Node>, keeper: Id<Node>, blob: Id<Node>) -> Bool {
  @borders.has(blob, id) and @nodes.has(keeper) and @nodes.at(id).paint == @nodes.at(keeper).paint
}

// Returns a neighbour of `blob`, other than `keeper`, that has the keeper's color.
fn BlobGraph.neighbour_like(self, keeper: Id<Node>, blob: Id<Node>) -> Id<Node>? {
  paint = @nodes.at(keeper).paint
  @borders.rights_of(blob).first_where(id => id != keeper and @nodes.at(id).paint == paint)
}

pub proof fn a_lone_blob_fills_the_tile(graph: BlobGraph) {
  claim if graph.nodes.size() <= 1 {
    every blob in graph.blob_at { area_of(graph.blob_at, blob) == graph.blob_at.size }
  }
}

proof fn one_of_several_blobs_has_a_neighbour(graph: BlobGraph, blob: Id<Node>) {
  require graph.nodes.has(blob), graph.nodes.size() > 1

  claim any other: Id<Node> { graph.borders.has(blob, other) }

  number = graph.nodes.at(blob).number
  if graph.blob_at.first_where(other => touch(graph.pattern.tile, graph.blob_at, number, other))
      is some(other) {
    prove graph.borders.has(blob, graph.ids[other])
  } else {
    prove every pixel, each in graph.blob_at {
      (each == number) == (graph.blob_at[0] == number)
    } by {
      regions.a_blob_with_no_neighbour_fills_the_tile(
        graph.pattern.tile, graph.blob_at, number, pixel,
      )
    }

    prove graph.blob_at.has(graph.nodes.at(graph.nodes.id_at(0)).number)
    prove graph.blob_at.has(graph.nodes.at(graph.nodes.id_at(1)).number)
  }
}
