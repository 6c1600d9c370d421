// Facts about the edges that `trace` has left to walk.

part of holes

// Whether the map has just these edges, each as many times.
spec fn lists(exits: Map<Int, List<Int>>, edges: [(Int, Int)]) -> Bool {
  every from: Int, to: Int {
    edges.count_of((from, to)) == if exits.get(from) is some(ends) { ends.count_of(to) } else { 0 }
  }
}

spec fn without_edge(edges: [(Int, Int)], from: Int, to: Int) -> [(Int, Int)] {
  at = edges.find((from, to)) else return edges
  edges.without(at)
}

// Whether `rest` is the edges, less one from here to next.
spec fn is_without(rest: [(Int, Int)], edges: [(Int, Int)], here: Int, next: Int) -> Bool {
  rest.size == edges.size - 1
    and (every edge in rest { edges.has(edge) })
    and (every from: Int, to: Int {
      rest.count_of((from, to)) == edges.count_of((from, to)) - Int(from == here and to == next)
    })
    and every point: Int {
      surplus(rest, point) == surplus(edges, point) - Int(point == here) + Int(point == next)
    }
}

pub proof fn steps_split(path: [Int], place: Int, end: Int) {
  require 0 <= place < path.size

  claim steps(path, end) == steps(path[..place], path[place]) + steps(path[place..], end)
}
