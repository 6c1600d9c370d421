import random
import vectors { vec3 }

// The points are on a small lattice, so many coincide, or lie exactly at a search's radius.
fn lattice_entries(seed: u32, count: u8) -> List<Entry> {
  var rng = random.new(u64(seed))
  List.filled_by(count, index => {
    Entry { index, position: vec3(F64(rng.below(9)), F64(rng.below(9)), F64(rng.below(3))) }
  })
}

fn KdTree.indexes_within(self, center: Vector, radius: F64) -> List<Int> {
  var found = List<Int>()
  @each_within(center, radius, entry => found.push(entry.index))
  found.sorted()
}

test "a search finds what a scan of every point finds" (seed: u32, count: u8) {
  entries = lattice_entries(seed, count)
  tree = KdTree.new(entries)
  center = vec3(F64(seed % 9), 4.0, 1.0)
  for radius in [0.0, 1.0, 2.5, 5.0, 100.0] {
    near = entries.filter(entry => (entry.position - center).length() <= radius)
    expect tree.indexes_within(center, radius) == near.map(entry => entry.index)
  }
}

test "a gap is the distance to the nearest other point" (seed: u32, count: u8) {
  entries = lattice_entries(seed, count)
  tree = KdTree.new(entries)
  for at, own in tree.entries {
    others = entries.filter(entry => entry.index != own.index)
    expect tree.gap_at(at) == others.map(entry => (entry.position - own.position).length()).min()
  }
}

test "many points may be at one place" {
  tree = KdTree.new(List.filled_by(100, index => Entry { index, position: vec3(1.0, 2.0, 3.0) }))
  expect tree.indexes_within(vec3(1.0, 2.0, 3.0), 0.0).size == 100
  expect tree.extent() == 0.0
}

test "the tree may be as deep as the range of the coordinates allows" {
  var entries = List<Entry>()
  for axis in [vec3(1.0, 0.0, 0.0), vec3(0.0, 1.0, 0.0), vec3(0.0, 0.0, 1.0)] {
    var distance = 1e100
    while distance > 0.0 {
      entries.push(Entry { index: entries.size, position: axis * distance })
      distance /= 2.01
    }
  }

  expect KdTree.new(entries).indexes_within(Vector.zero(), 1e101).size == entries.size
}

test "a search comes to each entry whose attachment meets it, however far that reaches" (
  seed: u32,
  count: u8,
) {
  entries = lattice_entries(seed, count)
  tree = KdTree.new(entries)
  var rng = random.new(u64(seed)), attachments = Attachments.new(tree)
  var attached = List<(Int, Bounds)>()
  for entry in entries.first_items(20) {
    low = vec3(F64(rng.below(20)), F64(rng.below(20)), F64(rng.below(3)))
    bounds = Bounds { low, high: low + vec3(3.0, 1.0, 0.0) }
    attachments.add(tree, entry.position, bounds)
    attached.push((entry.index, bounds))
  }

  for (_, wanted) in attached {
    corner = Bounds { low: wanted.high, high: wanted.high }
    var found = List<Int>()
    attachments.each_near(tree, corner, entry => found.push(entry.index))
    expect Set.of(found).size == found.size
    expect attached.all(((index, bounds)) => found.has(index) or not bounds.meets(corner))
  }
}

test "a search passes over most entries whose attachments don't meet it" {
  tree = KdTree.new(lattice_entries(1, 255))
  var visits = 0
  corner = Bounds { low: Vector.zero(), high: vec3(1.0, 1.0, 1.0) }
  Attachments.new(tree).each_near(tree, corner, _ => { visits += 1 })
  expect 0 < visits < 50
}
