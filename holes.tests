import random
import ./shapes { grid }

// Traces the edges of these loops in a shuffled order, on a grid that's five points wide. Each loop
// comes back starting at its lowest point.
fn retraced(loops: [List<Int>], seed: u32) -> List<List<Int>> {
  var edges =
    loops.flat_map(ring => List.filled_by(ring.size, i => (ring[i], ring[(i + 1) % ring.size])))
  var rng = random.new(u64(seed))
  rng.shuffle(edit edges)

  var traced = trace(edges, grid(5))
  for edit ring in traced { ring.rotate_left(ring.find_min_by(point => point) else 0) }
  traced.sorted()
}

test "separate holes each get a border" (seed: u32) {
  loops: List<List<Int>> = [[0, 1, 6, 5], [12, 13, 18]]
  expect retraced(loops, seed) == loops
}

test "three holes that meet at a point stay apart" (seed: u32) {
  loops: List<List<Int>> = [[6, 7, 12], [11, 12, 16], [12, 13, 18]]
  expect retraced(loops, seed) == loops
}

test "holes that touch in a ring aren't mistaken for the island between them" (seed: u32) {
  loops: List<List<Int>> = [[1, 8, 6], [6, 16, 10], [8, 18, 16]]
  expect retraced(loops, seed) == loops
}

test "two patches that meet at a point each get their own rim" (seed: u32) {
  loops: List<List<Int>> = [[6, 12, 7], [12, 17, 18]]
  expect retraced(loops, seed) == loops
}
