import math { tau }
import random
import ./shapes { facing_up, tilted }

// With two fans there's only one way on, so their order only shows with three or more.
type FanCount = Int where 3 <= it <= 8

// Point 0 is a hub, and the rest are on spokes that go counterclockwise around it. Each fan has one
// to three faces, and the missing edges and the faces come in any order.
test "a border leaves a junction by the fan across its own hole" (count: FanCount, seed: u32) {
  var rng = random.new(u64(seed))
  var faces = List<Face>(), fans = List<(Int, Int)>(), first = 1
  for _ in 0..count {
    last = first + 1 + rng.below(3)
    for spoke in first..last { faces.push(Face { a: 0, b: spoke, c: spoke + 1 }) }
    fans.push((first, last))
    first = last + 1
  }

  spokes = first - 1
  points = [facing_up(0.0, 0.0)] + List.filled_by(spokes, spoke => {
    (angle, length) = (tau * (F64(spoke) + 0.9 * rng.float()) / F64(spokes), 0.1 + rng.float())
    facing_up(length * angle.cos(), length * angle.sin())
  })

  var missing =
    faces.map(face => (face.c, face.b)) + fans.flat_map(((start, end)) => [(start, 0), (0, end)])
  rng.shuffle(edit missing)
  rng.shuffle(edit faces)
  found = turns(missing, faces, if each(false, true) { tilted(points) } else { points })
  for at, (_, end) in fans {
    (next_start, _) = fans[(at + 1) % count]
    expect found.get((next_start, 0)) == end
  }
}
