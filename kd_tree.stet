// Finds the points near a place. It's a tree and not a grid, so that one index serves every radius,
// however unevenly the points are spread.

import ./bounds { Bounds }
import ./geometry { Vector }

const leaf_size = 16

pub data Entry { index: Int, position: Vector }

// A node holds entries[start..end], which lie within its bounds. Its descendants follow it
// directly, and `after` is the first node past them.
type Node { bounds: Bounds, start: Int, end: Int, after: Int }

// `at` is the node's own place in the list.
fn Node.is_leaf(self, at: Int) -> Bool { @after == at + 1 }

// Entries that are close in space tend to be close in the list.
pub type KdTree { pub readonly entries: List<Entry>, nodes: List<Node> }
  claim every at, node in @nodes {
    at < node.after and 0 <= node.start <= node.end <= @entries.size
  }

pub fn KdTree.new(take entries: List<Entry>) -> KdTree {
  claim is_permutation(result.entries, old entries)

  var tree = KdTree { entries, nodes: [] }
  if not tree.entries.is_empty() { tree.add_subtree(0, tree.entries.size) }
  tree
}

fn KdTree.add_subtree(edit self, start: Int, end: Int) {
  require 0 <= start < end <= @entries.size

  claim is_permutation(@entries, old @entries) and @entries.size == old @entries.size
  decreases end - start

  var low = @entries[start].position, high = low
  for entry in @entries[start..end] {
    low = low.min(entry.position)
    high = high.max(entry.position)
  }

  at = @nodes.size
  @nodes.push(Node { bounds: Bounds { low, high }, start, end, after: at + 1 })
  if end - start <= leaf_size { return }

  axis = (high - low).dominant_axis()
  middle = (low.component(axis) + high.component(axis)) / 2.0
  var split = start
  for i in start..end {
    if @entries[i].position.component(axis) < middle {
      @entries.swap(i, split)
      split += 1
    }
  }

  // Entries that are all at one place can't be split.
  if split == start or split == end { return }

  // allow(deep-input): each level halves a side of the box, so an F64's range bounds the depth.
  @add_subtree(start, split)
  @add_subtree(split, end)
  @nodes[at].after = @nodes.size
}

// Where a walk goes on to from a node.
type Step = into | past | stop

// Visits the nodes from the root down, each with its place in the list.
fn KdTree.walk(self, visit: fn(Int, Node) -> Step) {
  var at = 0
  while at < @nodes.size {
    decreases @nodes.size - at

    match visit(at, @nodes[at]) {
      :into => at += 1
      :past => at = @nodes[at].after
      :stop => return
    }
  }
}

// Returns the length of the diagonal of the box around all the entries.
pub fn KdTree.extent(self) -> F64 {
  root = @nodes.first() else return 0.0
  (root.bounds.high - root.bounds.low).length()
}

// Visits each entry that's at most `radius` from the center.
pub fn KdTree.each_within(self, center: Vector, radius: F64, visit: fn(Entry)) {
  limit = radius * radius
  @search(center, limit, (entry, _) => {
    visit(entry)
    limit
  })
}

// Returns the distance from entries[at] to the nearest other entry, or none if it's the only one.
pub fn KdTree.gap_at(self, at: Int) -> F64? {
  own = @entries[at]

  // The entries beside it in the list give a first bound, which spares most of the search.
  var best = F64.infinity()
  for other in @entries[max(at - 2, 0)..].first_items(5) {
    if other.index != own.index {
      best = min(best, (other.position - own.position).length_squared())
    }
  }

  @search(own.position, best, (other, squared) => {
    if other.index != own.index { best = squared }
    best
  })

  if best.is_finite() { best.sqrt() } else { none }
}

// Visits each entry whose squared distance is within a limit. The visitor is given that squared
// distance, and returns the limit for the rest of the search.
fn KdTree.search(self, center: Vector, first_limit: F64, visit: fn(Entry, F64) -> F64) {
  var limit = first_limit
  @walk((at, node) => {
    nearest = center.max(node.bounds.low).min(node.bounds.high)
    if (nearest - center).length_squared() > limit { return :past }
    if not node.is_leaf(at) { return :into }
    for entry in @entries[node.start..node.end] {
      squared = (entry.position - center).length_squared()
      if squared <= limit { limit = visit(entry, squared) }
    }

    :into
  })
}

// For each node of a tree, a box around all that's attached to its entries. It lets the tree find
// things that have a size, such as faces, and more can be attached at any time.
pub type Attachments { boxes: List<Bounds> }

pub spec fn Attachments.fit(self, tree: KdTree) -> Bool { @boxes.size == tree.nodes.size }

pub fn Attachments.new(tree: KdTree) -> Attachments {
  claim result.fit(tree)

  Attachments { boxes: tree.nodes.map(node => node.bounds) }
}

// Records that something within these bounds is attached to the tree's entry at this position.
pub fn Attachments.add(edit self, tree: KdTree, position: Vector, bounds: Bounds) {
  proved require @fit(tree)

  claim @fit(tree)

  tree.walk((at, node) => {
    if not node.bounds.meets(Bounds { low: position, high: position }) { return :past }
    @boxes[at] = @boxes[at].joined(bounds)
    if node.is_leaf(at) { :stop } else { :into }
  })
}

// Visits each entry that has something attached which meets the bounds, and some others nearby.
pub fn Attachments.each_near(self, tree: KdTree, bounds: Bounds, visit: fn(Entry)) {
  proved require @fit(tree)

  tree.walk((at, node) => {
    if not @boxes[at].meets(bounds) { return :past }
    if not node.is_leaf(at) { return :into }
    for entry in tree.entries[node.start..node.end] { visit(entry) }
    :into
  })
}
