// Shows that as many missing edges leave each point as arrive at it.
//
// That's so for the edges of each face. Together with the missing ones, they run along every edge
// as often one way as the other, so it's so for those too, and the missing ones are the difference.

part of mesh

proof fn missing_edges_balance(faces: [Face], missing: [(Int, Int)], point: Int) {
  require runs_each_edge_once(faces),
    every face in faces { face.a != face.b and face.b != face.c and face.c != face.a }
  require are_missing(faces, missing), fit_in_ints(missing)

  claim surplus(missing, point) == 0

  all = edges_of(faces) + missing
  prove every (from, to) in all { all.count_of((from, to)) == all.count_of((to, from)) } by {
    edges_are_listed_once(faces, from, to)
  }

  paired_edges_balance(all, point)
  faces_balance(faces, point)
}

// A proof's numbers have no limit, but `every from: Int` only covers those that code can hold.
spec fn fit_in_ints(edges: [(Int, Int)]) -> Bool {
  every (from, to) in edges {
    Int.min_value() <= from <= Int.max_value() and Int.min_value() <= to <= Int.max_value()
  }
}

spec fn edges_of(faces: [Face]) -> [(Int, Int)] {
  claim fit_in_ints(result)

  last = faces.last() else return []
  edges_of(faces[..faces.size - 1]) + [(last.a, last.b), (last.b, last.c), (last.c, last.a)]
}

proof fn faces_balance(faces: [Face], point: Int) { claim surplus(edges_of(faces), point) == 0 }

proof fn edges_are_listed_once(faces: [Face], from: Int, to: Int) {
  require runs_each_edge_once(faces),
    every face in faces { face.a != face.b and face.b != face.c and face.c != face.a }

  claim edges_of(faces).count_of((from, to)) == Int(run_along(faces, from, to))

  if faces.size > 0 { edges_are_listed_once(faces[..faces.size - 1], from, to) }
}

spec fn flipped(edges: [(Int, Int)]) -> [(Int, Int)] {
  last = edges.last() else return []
  flipped(edges[..edges.size - 1]) + [(last.1, last.0)]
}

proof fn flipping_swaps_counts(edges: [(Int, Int)], from: Int, to: Int) {
  claim flipped(edges).count_of((from, to)) == edges.count_of((to, from))
}

proof fn flipping_negates_surplus(edges: [(Int, Int)], point: Int) {
  claim surplus(flipped(edges), point) == -surplus(edges, point)
}

proof fn paired_edges_balance(edges: [(Int, Int)], point: Int) {
  require every (from, to) in edges { edges.count_of((from, to)) == edges.count_of((to, from)) }

  claim surplus(edges, point) == 0

  prove every edge in edges + flipped(edges) {
    edges.count_of(edge) == flipped(edges).count_of(edge)
  } by {
    flipping_swaps_counts(edges, edge.0, edge.1)
  }

  prove is_permutation(edges, flipped(edges))

  flipping_negates_surplus(edges, point)
}

proof fn filter_keeps_order(points: [Int], is_wanted: fn(Int) -> Bool) {
  require every i in 1..points.size { points[i - 1] < points[i] }

  spec found = points.filter(is_wanted)
  claim every i in 1..found.size { found[i - 1] < found[i] }
  claim if found.last() is some(last) { points.last() is some(end) and last <= end }

  if points.size > 0 { filter_keeps_order(points[..points.size - 1], is_wanted) }
}
