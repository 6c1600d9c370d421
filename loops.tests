import random
import ./shapes { facing_up, grid }
import ./surfaces { from_lowest }

// The grid is five points wide, and the walk passes points 11 and 12 twice each.
test "the shortest loop is cut off first, wherever the walk starts" {
  var walk: List<Int> = [11, 12, 17, 11, 0, 4, 12, 24, 20]
  walk.rotate_left(each(0..9))
  expect from_lowest(cut(walk, grid(5))) == [[0, 4, 12, 24, 20, 11], [11, 12, 17]]
}

test "the first loop to be cut off is the one of least length, and not of fewest points" {
  walk: List<Int> = [11, 12, 24, 11, 6, 7, 12, 17, 16]
  expect from_lowest(cut(walk, grid(5))) == [[6, 7, 12, 24, 11], [11, 12, 17, 16]]
}

// Tries every stretch of the walk, and measures each one by itself.
fn plain_cut(walk: [Int], points: [Point]) -> List<List<Int>> {
  edges = surfaces.edges_around(walk)
  var closed = List<List<(Int, Int)>>()
  for first in 0..edges.size {
    for count in 1..=edges.size {
      stretch = (edges + edges)[first..first + count].list()
      if stretch[0].0 == stretch[count - 1].1 { closed.push(stretch) }
    }
  }

  closed.sort_by(stretch => {
    stretch.map(((from, to)) => (points[to].position - points[from].position).length()).sum()
  })

  var left = Set.of(edges), rings = List<List<Int>>()
  for stretch in closed {
    if left.has(stretch[0]) and left.has(stretch[stretch.size - 1]) {
      rings.push(stretch.filter(edge => left.has(edge)).map(edge => edge.0))
      left.retain(edge => not stretch.has(edge))
    }
  }

  rings
}

// Wanders among the points until it's stuck, and ends at the last time that it came back to
// point 0. It takes no edge twice, in either direction.
fn tangled_walk(point_count: Size, edit rng: random.Rng) -> List<Int> {
  var walk: List<Int> = [0], taken = Set<(Int, Int)>()
  for _ in 0..60 {
    (here, next) = (walk[walk.size - 1], rng.below(point_count))
    if next != here and taken.add((min(here, next), max(here, next))) { walk.push(next) }
  }

  walk[..walk.find_last_where(point => point == 0) else 0]
}

type PointCount = Int where 3 <= it <= 20

test "a tangled walk is cut as the plain way cuts it" (count: PointCount, seed: u32) {
  var rng = random.new(u64(seed))
  points = List.filled_by(count, _ => facing_up(rng.float(), rng.float(), rng.float()))
  walk = tangled_walk(count, edit rng)
  if walk.is_empty() { return }
  expect from_lowest(cut(walk, points)) == from_lowest(plain_cut(walk, points))
}

test "where lengths tie or are lost in rounding, the loops are simple, and the same from any start" (
  count: PointCount,
  seed: u32,
) {
  var rng = random.new(u64(seed)), points = grid(5)
  points[1].position.z = each(0.0, 1e100)
  var walk = tangled_walk(count, edit rng)
  if walk.is_empty() { return }
  rings = from_lowest(cut(walk, points))
  expect rings.all(ring => Set.of(ring).size == ring.size)
  expect rings.flat_map(ring => surfaces.edges_around(ring)).sorted()
    == surfaces.edges_around(walk).sorted()

  // The loops that are only there for the proof are never needed.
  expect is_loop(walk) or rings == from_lowest(cut_shortest_first(walk, points))
  walk.rotate_left(rng.below(walk.size + 1))
  expect from_lowest(cut(walk, points)) == rings
}
