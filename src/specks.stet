// Merges away the specks, which are the blobs under the minimum area.
import idmap { Id }
import ./blob_graph { BlobGraph, Node }
import ./pattern { BlobNumber, Pattern }

// A blob that's waiting to merge, with the area that it had when it was queued.
data Speck { id: Id<Node>, area: Size, number: BlobNumber }

fn merges_before(a: Speck, b: Speck) -> Bool { (a.area, a.number) < (b.area, b.number) }

fn queue_if_small(edit queue: Heap<Speck>, graph: BlobGraph, id: Id<Node>, min_area: Size) {
  node = graph.nodes.at(id)
  if node.area < min_area {
    queue.push(Speck { id, area: node.area, number: node.number }, merges_before)
  }
}

// Merges the smallest speck, again and again, until there's none or one blob fills the tile.
fn merge_specks(edit graph: BlobGraph, min_area: Size) {
  var queue = Heap<Speck>()
  for id in graph.nodes.ids() { queue_if_small(edit queue, graph, id, min_area) }

  while graph.nodes.size() > 1 and queue.pop(merges_before) is some(speck) {
    // An entry is out of date if its blob has since grown or merged away.
    if graph.nodes.get(speck.id) is some(node) and node.area == speck.area {
      keeper = graph.merge(speck.id)
      queue_if_small(edit queue, graph, keeper, min_area)
    }
  }
}

pub fn remove_specks(pattern: Pattern, min_area: Size) -> Pattern {
  claim result.tile == pattern.tile
  claim every blob in result.blobs { blob.area >= min_area or blob.area == pattern.tile.area() }

  var graph = BlobGraph(pattern)
  merge_specks(edit graph, min_area)

  var bands = pattern.blobs.map(blob => blob.band)
  for node in graph.nodes.values {
    for part in node.parts { bands[part] = node.band }
  }

  // The blobs are found afresh, so that the size rule is checked on the pixels and not the graph.
  merged = Pattern(pattern.tile, pattern.blob_at.map(number => bands[number]))
  if merged.blobs.any(blob => blob.area < min_area and blob.area != pattern.tile.area()) {
    panic("a blob is under the minimum area after merging")
  }

  merged
}
