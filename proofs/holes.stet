// Facts about the edges that `trace` has left to walk.

part of holes

// Whether the map has just these edges, each as many times.
spec fn lists(exits: Map<Int, List<Int>>, edges: [(Int, Int)]) -> Bool {
  every from: Int, to: Int {
    edges.count_of((from, to)) == if exits.get(from) is some(ends) { ends.count_of(to) } else { 0 }
  }
}

spec fn without_edge(edges: [(Int, Int)], from: Int, to: Int) -> [(Int, Int)] {
  at = edges.find((from, to)) else return edges
  edges.without(at)
}

// Whether `rest` is the edges, less one from here to next.
spec fn is_without(rest: [(Int, Int)], edges: [(Int, Int)], here: Int, next: Int) -> Bool {
  rest.size == edges.size - 1
    and (every edge in rest { edges.has(edge) })
    and (every from: Int, to: Int {
      rest.count_of((from, to)) == edges.count_of((from, to)) - Int(from == here and to == next)
    })
    and every point: Int {
      surplus(rest, point) == surplus(edges, point) - Int(point == here) + Int(point == next)
    }
}

// Whether `rest` is the edges, less those along the path from its first point to `end`.
spec fn is_taken_from(edges: [(Int, Int)], path: [Int], end: Int, rest: [(Int, Int)]) -> Bool {
  rest.size + path.size == edges.size
    and (every point in path {
      any edge in edges { edge.0 == point }
    })
    and every from: Int, to: Int {
      steps(path, end).count_of((from, to)) + rest.count_of((from, to))
        == edges.count_of((from, to))
    }
}

// Whether each edge is either on a border or left to walk, and those that are left make loops.
spec fn share_out(borders: [List<Int>], left: [(Int, Int)], edges: [(Int, Int)]) -> Bool {
  (every border in borders { is_simple(border) })
    and (every point: Int { surplus(left, point) == 0 })
    and every from: Int, to: Int {
      times_along(borders, from, to) + left.count_of((from, to)) == edges.count_of((from, to))
    }
}

// A shorter border would run along one edge both ways, but an edge can only be missing one way.
proof fn border_has_three_points(borders: [List<Int>], border: List<Int>, faces: [Face]) {
  require borders.has(border), border.size > 0
  require every point in border { Int.min_value() <= point <= Int.max_value() }
  require every from: Int, to: Int {
    times_along(borders, from, to) == Int(is_missing(faces, from, to))
  }

  claim border.size >= 3

  if border.size < 3 {
    (first, last) = (border[0], border[border.size - 1])
    prove times_along(borders, first, last) > 0

    // It runs back along the same edge.
    prove times_along(borders, last, first) > 0
  }
}

pub proof fn borders_are_reached(borders: [List<Int>], faces: [Face], border: List<Int>) {
  require are_holes_of(borders, faces), borders.has(border)
  require every point in border { Int.min_value() <= point <= Int.max_value() }

  claim every point in border { reach(faces, point) }

  prove every at, point in border { reach(faces, point) } by {
    next = border.get(at + 1) else border[0]
    prove times_along(borders, point, next) > 0
  }
}
