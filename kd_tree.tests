import random
import vectors { vec3 }

// The points are on a small lattice, so many coincide, or lie exactly at a search's radius.
fn lattice_entries(seed: u32, count: u8) -> List<Entry> {
  var rng = random.new(u64(seed))
  List.filled_by(count, index => {
    Entry { index, position: vec3(F64(rng.below(9)), F64(rng.below(9)), F64(rng.below(3))) }
  })
}

fn KdTree.indexes_within(self, center: Vector, radius: F64) -> List<Int> {
  var found = List<Int>()
  @each_within(center, radius, entry => found.push(entry.index))
  found.sorted()
}

test "a search finds what a scan of every point finds" (seed: u32, count: u8) {
  entries = lattice_entries(seed, count)
  tree = KdTree.new(entries)
  center = vec3(F64(seed % 9), 4.0, 1.0)
  for radius in [0.0, 1.0, 2.5, 5.0, 100.0] {
    near = entries.filter(entry => (entry.position - center).length() <= radius)
    expect tree.indexes_within(center, radius) == near.map(entry => entry.index)
  }
}

test "a gap is the distance to the nearest other point" (seed: u32, count: u8) {
  entries = lattice_entries(seed, count)
  tree = KdTree.new(entries)
  for at, own in tree.entries {
    others = entries.filter(entry => entry.index != own.index)
    expect tree.gap_at(at) == others.map(entry => (entry.position - own.position).length()).min()
  }
}

test "many points may be at one place" {
  tree = KdTree.new(List.filled_by(100, index => Entry { index, position: vec3(1.0, 2.0, 3.0) }))
  expect tree.indexes_within(vec3(1.0, 2.0, 3.0), 0.0).size == 100
  expect tree.extent() == 0.0
}

test "the tree may be as deep as the range of the coordinates allows" {
  var entries = List<Entry>()
  for axis in [vec3(1.0, 0.0, 0.0), vec3(0.0, 1.0, 0.0), vec3(0.0, 0.0, 1.0)] {
    var distance = 1e100
    while distance > 0.0 {
      entries.push(Entry { index: entries.size, position: axis * distance })
      distance /= 2.01
    }
  }

  expect KdTree.new(entries).indexes_within(Vector.zero(), 1e101).size == entries.size
}
