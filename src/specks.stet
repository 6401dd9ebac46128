// Merges away the specks, which are the blobs under the minimum area.
import idmap { Id }
import ./blob_graph { BlobGraph, Node }
import ./merge_rules {
  History, Merge, after, paint_of_blob, follow_the_rules, has_no_specks, is_merged_from,
  is_next_speck,
}
import ./palette { Paint }
import ./pattern { BlobNumber, Pattern }

// A blob that's waiting to merge, with the area that it had when it was queued.
data Speck { id: Id<Node>, area: Size, number: BlobNumber }

fn merges_before(a: Speck, b: Speck) -> Bool { (a.area, a.number) < (b.area, b.number) }

// True if the queue has this blob as it is now, or needn't have it.
spec fn is_queued_if_small(
  queued: [Speck],
  graph: BlobGraph,
  id: Id<Node>,
  min_area: Size,
) -> Bool {
  not graph.nodes.has(id)
    or graph.nodes.at(id).area >= min_area
    or queued.has(Speck { id, area: graph.nodes.at(id).area, number: graph.nodes.at(id).number })
}

// True if the queue is in order, and each entry was a speck when it was queued.
spec fn is_queue_of_specks(queued: [Speck], graph: BlobGraph, min_area: Size) -> Bool {
  is_heap(queued, merges_before) and every speck in queued {
    speck.area < min_area
      and (not graph.nodes.has(speck.id) or graph.nodes.at(speck.id).number == speck.number)
  }
}

fn queue_if_small(edit queue: Heap<Speck>, graph: BlobGraph, id: Id<Node>, min_area: Size) {
  proved require graph.nodes.has(id) and is_queue_of_specks(queue.items(), graph, min_area)
  claim is_queue_of_specks(queue.items(), graph, min_area)
  claim is_queued_if_small(queue.items(), graph, id, min_area)
  claim every speck in (old queue).items() { queue.items().has(speck) }

  node = graph.nodes.at(id)
  if node.area < min_area {
    queue.push(Speck { id, area: node.area, number: node.number }, merges_before)
  }
}

// Merges the smallest speck, again and again, until there's none or one blob fills the tile.
// The merges that it returns are only for proofs.
fn merge_specks(edit graph: BlobGraph, min_area: Size) -> ProofOnly<History> {
  proved require graph.blob_at == graph.pattern.blob_at
  claim graph.pattern == old graph.pattern
  claim follow_the_rules(graph.pattern, min_area, result.merges)
  claim graph.blob_at == after(graph.pattern, result.merges)
  claim has_no_specks(graph.blob_at, min_area)

  var queue = Heap<Speck>()
  ids = graph.nodes.ids()
  for at, id in ids {
    invariant is_queue_of_specks(queue.items(), graph, min_area)
    invariant every done in 0..at {
      is_queued_if_small(queue.items(), graph, ids[done], min_area)
    }

    queue_if_small(edit queue, graph, id, min_area)
  }

  spec var merges = List<Merge>()
  while graph.nodes.size() > 1 and queue.pop(merges_before) is some(speck) {
    decreases (graph.nodes.size(), queue.size)
    invariant graph.pattern == old graph.pattern
    invariant follow_the_rules(graph.pattern, min_area, merges)
    invariant graph.blob_at == after(graph.pattern, merges)
    invariant is_queue_of_specks(queue.items(), graph, min_area)
    invariant every id: Id<Node> { is_queued_if_small(queue.items(), graph, id, min_area) }

    // An entry is out of date if its blob has since grown or merged away.
    if graph.nodes.get(speck.id) is some(node) and node.area == speck.area {
      prove every id: Id<Node> {
        if graph.nodes.has(id) {
          other = graph.nodes.at(id)
          speck.area < other.area or (speck.area == other.area and speck.number <= other.number)
        }
      }

      prove is_next_speck(graph.blob_at, min_area, speck.number)

      keeper = graph.merge(speck.id)
      spec earlier = merges
      spec merges = merges + [Merge { speck: speck.number, keeper: graph.nodes.at(keeper).number }]
      prove merges[..merges.size - 1] == earlier
      queue_if_small(edit queue, graph, keeper, min_area)
    }
  }

  proof blob_graph.a_lone_blob_fills_the_tile(graph)

  proof_only(History { merges })
}

// Returns the paint that each pixel has in the graph.
fn repaint(pattern: Pattern, graph: BlobGraph) -> List<Paint> {
  proved require graph.pattern == pattern
  claim result.size == graph.blob_at.size
  claim every pixel, paint in result { paint == paint_of_blob(pattern, graph.blob_at[pixel]) }

  var paints = pattern.blobs.map(blob => blob.paint)
  ids = graph.nodes.ids()
  for at, id in ids {
    invariant every pixel, number in graph.blob_at {
      if ids[..at].has(graph.ids[number]) {
        paints[pattern.blob_at[pixel]] == paint_of_blob(pattern, number)
      }
    }

    node = graph.nodes.at(id)
    spec before = paints
    for done, part in node.parts {
      invariant every number, paint in paints {
        paint == if node.parts[..done].has(number) { node.paint } else { before[number] }
      }

      paints[part] = node.paint
    }
  }

  pattern.blob_at.map(number => paints[number])
}

pub fn remove_specks(pattern: Pattern, min_area: Size) -> Pattern {
  claim never panics
  claim terminates
  claim result.tile == pattern.tile
  claim every blob in result.blobs { blob.area >= min_area or blob.area == pattern.tile.area() }
  claim is_merged_from(result, pattern, min_area)

  // A blob that's big enough never loses a pixel to another color.
  claim every pixel, number in pattern.blob_at {
    if pattern.blobs[number].area >= min_area {
      result.blobs[result.blob_at[pixel]].paint == pattern.blobs[number].paint
    }
  }

  // No color appears that the pattern didn't have.
  claim every blob in result.blobs { pattern.blobs.any(each => each.paint == blob.paint) }

  var graph = BlobGraph(pattern)
  history = merge_specks(edit graph, min_area)

  // The blobs are found afresh, which numbers them in reading order again.
  picture = Pattern(pattern.tile, repaint(pattern, graph))
  proof {
    merge_rules.merges_keep_true_blobs(pattern, min_area, history.merges)
    merge_rules.true_blobs_are_found_again(picture, pattern, graph.blob_at)

    // So the picture's blobs are the graph's, which has no specks.
    merge_rules.the_same_blobs_have_no_specks(picture, graph.blob_at, min_area)
  }

  prove every pixel, number in pattern.blob_at {
    if pattern.blobs[number].area >= min_area {
      paint_of_blob(pattern, graph.blob_at[pixel]) == pattern.blobs[number].paint
    }
  } by {
    merge_rules.large_blobs_keep_their_color(pattern, min_area, history.merges, pixel)
  }

  prove every number, _ in picture.blobs { picture.blob_at.has(number) }

  picture
}
