import math { tau }
import random
import vectors { vec3 }
import ./plain

// The edge is from the first position to the second, and the ball starts toward the third.
fn stops_among(positions: [Vector], radius: F64) -> List<Int> {
  sites =
    List.filled_by(positions.size, index => Site { index, position: positions[index], weight: 0.0 })
  hinge = Hinge.of(sites[0], sites[1], positions[2] - positions[0], radius) else return []
  hinge.stops(sites[1..])
}

const flat_face = [vec3(0.0, 0.0, 0.0), vec3(1.0, 0.0, 0.0), vec3(0.5, 1.0, 0.0)]

test "the ball stops at the point that it touches first, and not the nearest" {
  (near_and_low, far_and_high) = (vec3(0.5, -0.5, -0.5), vec3(0.5, -1.0, 0.5))
  expect stops_among(flat_face + [near_and_low], 1.0).first() == 3
  expect stops_among(flat_face + [near_and_low, far_and_high], 1.0).first() == 4
}

test "with nothing in its way, the ball comes round to the back of its own face" {
  expect stops_among(flat_face, 1.0) == [2]
}

test "the ball can't turn on an edge that's too long, or has a point on it" {
  expect stops_among(flat_face, 0.49).is_empty()
  expect stops_among(flat_face + [vec3(0.3, 0.0, 0.0)], 1.0).is_empty()
}

test "the stops are where a plain ball rests empty, in the order of their true angles" (seed: u32) {
  var rng = random.new(u64(seed))
  positions =
    flat_face + List.filled_by(rng.below(12), _ => vec3(rng.normal(), rng.normal(), rng.normal()))
  radius = 0.5 + rng.float()

  var expected = List<(F64, Int)>()
  for index in 2..positions.size {
    if plain.clearance(positions, 1, 0, index, radius) < 0.0 { continue }
    center =
      plain.resting_center(positions[1], positions[0], positions[index], radius) else continue
    angle = center.z.atan2(center.y)
    expected.push((if angle < 0.0 { angle + tau } else { angle }, index))
  }

  expect stops_among(positions, radius) == expected.sorted_by(stop => stop.0).map(stop => stop.1)
}
