// Finds the faces that close one hole.

part proofs/filling

import ./contact { Triangle }
import ./geometry { Face, Point, area_vector, direction }
import ./holes { net_along }
import ./mesh { run_along, runs_each_edge_once }
import ./rings { is_simple, net_around, steps_split }
import ./surroundings { Surroundings }

// Whether these are n - 2 faces on the border's n points, which have the border as their outline.
pub spec fn fills(faces: [Face], border: [Int]) -> Bool {
  faces.size == border.size - 2
    and (every face in faces {
      border.has(face.a) and border.has(face.b) and border.has(face.c)
    })
    and runs_each_edge_once(faces)
    and every from: Int, to: Int { net_along(faces, from, to) == net_around(border, from, to) }
}

pub spec fn is_border(border: [Int], point_count: Int) -> Bool {
  3 <= border.size <= 100
    and is_simple(border)
    and every point in border { 0 <= point < point_count }
}

// Returns the filling with the least area, of those whose faces agree with their points, have room
// on their edges and collide with nothing `near`. It's none if that one collides with itself.
//
// Looking for collisions is the slow part, and most of what's near is never in the way. So each
// search only avoids the obstacles that earlier ones ran into, and the first to run into nothing is
// the best.
pub fn find(
  border: [Int],
  points: [Point],
  edit near: Surroundings,
  has_room: pure fn(Face) -> Bool,
) -> List<Face>? {
  proved require is_border(border, points.size)

  claim if result is some(faces) {
    fills(faces, border) and every face in faces { face.agrees_with(points) and has_room(face) }
  }

  claim never panics

  loop {
    decreases near.unhit

    faces = try smallest(
      border,
      points,
      face => face.agrees_with(points) and has_room(face),
      face => near.blocks(face, points),
    )

    triangles = faces.map(face => Triangle.of(face, points))
    if not near.add_obstacles(triangles) {
      return if collides_with_itself(triangles) { none } else { faces }
    }
  }
}

fn collides_with_itself(triangles: [Triangle]) -> Bool {
  any at in 0..triangles.size {
    triangles[..at].any(other => triangles[at].collides_with(other))
  }
}

// The best filling for a stretch of the border, together with the edge from its end to its start.
type Filling { area: F64, faces: List<Face> }

// Returns the filling with the least area, of those whose faces are allowed and aren't blocked.
// Only allowed faces are given to `is_blocked`.
fn smallest(
  border: [Int],
  points: [Point],
  allows: pure fn(Face) -> Bool,
  is_blocked: fn(Face) -> Bool,
) -> List<Face>? {
  proved require is_border(border, points.size)

  claim if result is some(faces) {
    fills(faces, border) and every face in faces { allows(face) }
  }

  claim never panics

  // fillings[length - 1][start] is for the stretch of that many edges. One edge needs no face.
  var fillings = List<List<Filling?>>()
  fillings.push(List.filled(border.size - 1, some(Filling { area: 0.0, faces: [] })))
  for length in 2..border.size {
    // The prover can find these itself, but only by a long search.
    invariant fillings.size == length - 1 and fill_stretches(fillings, border)
    invariant every row in fillings {
      every filling in row {
        if filling is some(found) {
          every face in found.faces { allows(face) }
        }
      }
    }

    row = List.filled_by(border.size - length, start => {
      best_filling(border, start, start + length, fillings, points, allows, is_blocked)
    })

    fillings.push(row)
  }

  fillings[border.size - 2][0]?.faces
}

// The edge between a stretch's ends has one face, whose third corner splits it into two shorter
// ones.
fn best_filling(
  border: [Int],
  start: Int,
  end: Int,
  fillings: [List<Filling?>],
  points: [Point],
  allows: pure fn(Face) -> Bool,
  is_blocked: fn(Face) -> Bool,
) -> Filling? {
  proved require is_border(border, points.size) and 0 <= start < end < border.size
  proved require fillings.size == end - start - 1 and fill_stretches(fillings, border)
  proved require every row in fillings {
    every filling in row {
      if filling is some(found) {
        every face in found.faces { allows(face) }
      }
    }
  }

  claim if result is some(filling) {
    fills_stretch(filling.faces, border[start..end + 1])
      and every face in filling.faces { allows(face) }
  }

  claim never panics

  var best: Filling? = none
  for middle in start + 1..end {
    before = fillings[middle - start - 1][start] else continue
    after = fillings[end - middle - 1][middle] else continue
    face = Face { a: border[start], b: border[middle], c: border[end] }
    area = before.area + after.area + area_of(face, points)
    if area < (best?.area else F64.infinity()) and allows(face) and not is_blocked(face) {
      proof fillings_join(border, start, middle, end, before.faces, after.faces)
      best = Filling { area, faces: before.faces + after.faces + [face] }
    }
  }

  best
}

fn area_of(face: Face, points: [Point]) -> F64 {
  proved require face.is_within(points.size)

  (a, b, c) = (points[face.a].position, points[face.b].position, points[face.c].position)
  product = area_vector(a, b, c)

  // The square of the product's length could overflow.
  product.dot(direction(product) else return 0.0) / 2.0
}
