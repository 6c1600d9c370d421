import random
import ./geometry { Face }
import ./junctions
import ./shapes { grid }
import ./surfaces { edges_around, from_lowest }

// Traces the edges of these loops in a shuffled order, on a grid that's five points wide. Each loop
// comes back starting at its lowest point. `fans` has the faces at each point where loops meet.
fn retraced(loops: [List<Int>], fans: [(Int, Int, Int)], seed: u32) -> List<List<Int>> {
  var edges = loops.flat_map(ring => edges_around(ring))
  var rng = random.new(u64(seed))
  rng.shuffle(edit edges)

  faces = fans.map(((a, b, c)) => Face { a, b, c })
  from_lowest(trace(edges, junctions.turns(edges, faces, grid(5)), grid(5)))
}

test "separate holes each get a border" (seed: u32) {
  loops: List<List<Int>> = [[0, 1, 6, 5], [12, 13, 18]]
  expect retraced(loops, [], seed) == loops
}

test "three holes that meet at a point stay apart" (seed: u32) {
  loops: List<List<Int>> = [[6, 7, 12], [11, 12, 16], [12, 13, 18]]
  fans = [(12, 7, 13), (12, 18, 16), (12, 11, 6)]
  expect retraced(loops, fans, seed) == loops
}

test "holes that touch in a ring aren't mistaken for the island between them" (seed: u32) {
  loops: List<List<Int>> = [[1, 8, 6], [6, 16, 10], [8, 18, 16]]
  fans = [(6, 8, 16), (6, 10, 1), (8, 1, 9), (8, 9, 18), (16, 18, 21), (16, 21, 10)]
  expect retraced(loops, fans, seed) == loops
}

test "two patches that meet at a point each get their own rim" (seed: u32) {
  loops: List<List<Int>> = [[6, 12, 7], [12, 17, 18]]
  fans = [(12, 6, 7), (12, 18, 17)]
  expect retraced(loops, fans, seed) == loops
}

test "borders start at the point that an edge first leaves, and are listed in the order of those" {
  edges = [(7, 1), (4, 2), (4, 3), (2, 5), (3, 6), (5, 4), (6, 4), (8, 7), (1, 8)]
  var borders: List<List<Int>> = [[2, 5, 4], [6, 4, 3], [8, 7, 1]]
  put_in_order(edit borders, edges, 9)
  expect borders == [[7, 1, 8], [4, 3, 6], [4, 2, 5]]
}
