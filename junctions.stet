// Decides which way a border goes on, at a point where several holes meet.
//
// The faces around such a point make two or more fans, with a hole between each fan and the next. A
// border arrives along one side of a fan, and leaves along the near side of the fan across the
// hole.

import ./geometry { Face, Point, Vector, area_vector, direction }

// For each missing edge that arrives at a junction, the point that its border goes to next. From
// any other point there's only one way on.
pub type Turns = Map<(Int, Int), Int>

// A missing edge that leaves a junction. It's the counterclockwise side of a fan.
type Exit { to: Int, offset: Vector }

type Junction {
  exits: List<Exit> = [],
  // For each face at the junction, from its last corner to the one before.
  clockwise: Map<Int, Int> = Map(),
  // The sum of those faces' outsides. The point's normal won't do, since it may lie in their plane.
  outside: Vector = Vector.zero(),
}

pub fn turns(missing: [(Int, Int)], faces: [Face], points: [Point]) -> Turns {
  proved require every (from, to) in missing { 0 <= from < points.size and 0 <= to < points.size }
  proved require every face in faces { face.is_within(points.size) }

  claim terminates
  claim never panics

  var exit_counts = List.filled(points.size, 0), junctions = Map<Int, Junction>()
  for (from, _) in missing { exit_counts[from] += 1 }
  for (from, to) in missing {
    if exit_counts[from] < 2 { continue }
    offset = points[to].position - points[from].position
    junctions.get_or_insert(from, Junction {}).exits.push(Exit { to, offset })
  }

  if junctions.is_empty() { return Turns() }
  for face in faces {
    Face { a, b, c } = face
    for (here, next, last) in [(a, b, c), (b, c, a), (c, a, b)] {
      edit junction = junctions.get(here) else continue
      junction.clockwise[last] = next
      if outside_of(face, points) is some(outside) { junction.outside += outside }
    }
  }

  var found = Turns()
  for here, edit junction in junctions { junction.add_turns(here, edit found) }
  found
}

fn outside_of(face: Face, points: [Point]) -> Vector? {
  (a, b, c) = (points[face.a].position, points[face.b].position, points[face.c].position)
  direction(area_vector(a, b, c))
}

fn Junction.add_turns(edit self, here: Int, edit found: Turns) {
  (axis, first) = (@outside, @exits.first()?.offset else return)
  @exits.sort_by(exit => angle_around(axis, first, exit.offset))
  for at, exit in @exits {
    var back = exit.to
    while @clockwise.swap_remove(back) is some(corner) {
      decreases @clockwise.size

      back = corner
    }

    found[(back, here)] = @exits[(at - 1).floor_mod(@exits.size)].to
  }
}

// Grows as `to` turns counterclockwise around the axis, and is 0 where it's in line with `from`.
fn angle_around(axis: Vector, from: Vector, to: Vector) -> F64 {
  (first, second) = (axis.cross(from), axis.cross(to))
  first.cross(second).dot(axis).atan2(first.dot(second))
}
