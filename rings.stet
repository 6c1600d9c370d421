// Rings of points, such as a hole's border, and the edges that they run along.

import ./geometry { Face }

// The edges from each point of the path to the next, and from its last point to `end`.
pub spec fn steps(path: [Int], end: Int) -> [(Int, Int)] {
  claim result.size == path.size
  claim every i, point in path { result[i] == (point, path.get(i + 1) else end) }

  last = path.last() else return []
  steps(path[..path.size - 1], last) + [(last, end)]
}

pub spec fn sides(border: [Int]) -> [(Int, Int)] { steps(border, border.first() else 0) }

pub fn edges_around(ring: [Int]) -> List<(Int, Int)> {
  claim result == sides(ring)

  List.filled_by(ring.size, i => (ring[i], ring.get(i + 1) else ring[0]))
}

// How many times the borders run along this edge.
pub spec fn times_along(borders: [List<Int>], from: Int, to: Int) -> Int {
  borders.sum(border => sides(border).count_of((from, to)))
}

pub spec fn is_simple(border: [Int]) -> Bool {
  border.size > 0 and border.all_distinct(point => point)
}

pub spec fn is_among(ring: [Int], point_count: Int) -> Bool {
  every point in ring { 0 <= point < point_count }
}

// Whether the face runs along one of the ring's edges the other way.
pub spec fn lies_along(face: Face, ring: [Int]) -> Bool {
  edges = sides(ring)
  edges.has((face.b, face.a)) or edges.has((face.c, face.b)) or edges.has((face.a, face.c))
}

// How many more times the border runs along this edge than back along it.
pub spec fn net_around(border: [Int], from: Int, to: Int) -> Int {
  sides(border).count_of((from, to)) - sides(border).count_of((to, from))
}

pub proof fn steps_split(path: [Int], place: Int, end: Int) {
  require 0 <= place < path.size

  claim steps(path, end) == steps(path[..place], path[place]) + steps(path[place..], end)
}

pub proof fn turning_keeps_sides(ring: [Int], first: Int) {
  require 0 <= first < ring.size

  spec turned = ring[first..] + ring[..first]
  claim every from: Int, to: Int {
    sides(turned).count_of((from, to)) == sides(ring).count_of((from, to))
  }

  if first > 0 {
    steps_split(ring, first, ring[0])
    steps_split(turned, ring.size - first, turned[0])
  }
}
