import random
import ./shapes { facing_up }

type Count = Int where 0 <= it <= 40

// Faces are asked about again and again, with other faces set aside, so an answer that's
// remembered for too long would show.
test "a face is blocked just if it collides with a remaining one that a filling has run into" (
  count: Count,
  seed: u32,
) {
  var rng = random.new(u64(seed))
  points = List.filled_by(12, _ => facing_up(rng.float(), rng.float(), rng.float()))
  var order = List.filled_by(points.size, i => i)
  triangles = List.filled_by(count + 4, _ => {
    rng.shuffle(edit order)
    Triangle.of(Face { a: order[0], b: order[1], c: order[2] }, points)
  })

  (tried, others) = (triangles[..4], triangles[4..])
  var near = Surroundings.of(others, Axes.around(points[0].position)), obstacles = Set<Face>()
  for _ in 0..40 {
    triangle = tried[rng.below(4)]
    point = if rng.below(4) == 0 { -1 } else { rng.below(points.size) }
    near.set_aside(point)
    hit = others
      .filter(other => triangle.collides_with(other))
      .map(other => other.face)
      .filter(face => not face.has_corner(point))
    expect near.blocks(triangle.face, points) == hit.any(face => obstacles.has(face))

    if rng.below(8) == 0 {
      expect near.add_obstacles([triangle]) == hit.any(face => not obstacles.has(face))
      obstacles.extend(hit)
      expect near.unhit == others.count(other => not obstacles.has(other.face))
    }
  }
}
