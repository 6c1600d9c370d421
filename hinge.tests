import math { tau }
import random
import vectors { vec3 }
import ./cloud { Cloud }
import ./geometry { Point }
import ./plain
import ./shapes

// The edge is from the first position to the second, and the ball starts toward the third.
fn stops_among(positions: [Vector], radius: F64) -> List<Int> {
  sites =
    List.filled_by(positions.size, index => Site { index, position: positions[index], weight: 0.0 })
  hinge = Hinge.of(sites[0], sites[1], positions[2] - positions[0], radius) else return []
  hinge.stops(sites[1..])
}

const flat_face = [vec3(0.0, 0.0, 0.0), vec3(1.0, 0.0, 0.0), vec3(0.5, 1.0, 0.0)]

test "the ball stops at the point that it touches first, and not the nearest" {
  (near_and_low, far_and_high) = (vec3(0.5, -0.5, -0.5), vec3(0.5, -1.0, 0.5))
  expect stops_among(flat_face + [near_and_low], 1.0).first() == 3
  expect stops_among(flat_face + [near_and_low, far_and_high], 1.0).first() == 4
}

test "with nothing in its way, the ball comes round to the back of its own face" {
  expect stops_among(flat_face, 1.0) == [2]
}

test "the ball can't turn on an edge that's too long, or has a point on it" {
  expect stops_among(flat_face, 0.49).is_empty()
  expect stops_among(flat_face + [vec3(0.3, 0.0, 0.0)], 1.0).is_empty()
}

test "the stops are where a plain ball rests empty, in the order of their true angles" (seed: u32) {
  var rng = random.new(u64(seed))
  positions =
    flat_face + List.filled_by(rng.below(12), _ => vec3(rng.normal(), rng.normal(), rng.normal()))
  radius = 0.5 + rng.float()

  var expected = List<(F64, Int)>()
  for index in 2..positions.size {
    if plain.clearance(positions, 1, 0, index, radius) < 0.0 { continue }
    center =
      plain.resting_center(positions[1], positions[0], positions[index], radius) else continue
    angle = center.z.atan2(center.y)
    expected.push((if angle < 0.0 { angle + tau } else { angle }, index))
  }

  expect stops_among(positions, radius) == expected.sorted_by(stop => stop.0).map(stop => stop.1)
}

type Fineness = Int where 0 <= it <= 13

// Up to 12 points of a solid lattice or of a tube. Each may be moved a little along the same axis,
// as if from a second scan, so the ball often touches four at once, and their weights are tiny.
fn tied_sites(seed: u32, fineness: Fineness) -> List<Site> {
  var rng = random.new(u64(seed))
  is_tube = rng.below(2) == 0
  points = List
    .filled_by(6, _ => (F64(rng.below(2)), F64(rng.below(3)), F64(rng.below(2))))
    .flat_map(((x, y, z)) => [x, x + F64(0.1).powi(fineness)].map(along => {
      angle = tau * (2.0 * y + z) / 6.0
      if is_tube {
        shapes.facing_up(along, angle.cos(), angle.sin())
      } else {
        shapes.facing_up(along, y, z)
      }
    }))

  sites_of(if rng.below(2) == 0 { shapes.tilted(points) } else { points })
}

fn scattered_sites(seed: u32, fineness: Fineness) -> List<Site> {
  sites_of(shapes.doubled_sphere(5, seed, F64(0.1).powi(fineness)))
}

fn sites_of(points: [Point]) -> List<Site> {
  cloud = Cloud.new(points)
  cloud.tree.entries.map(entry => cloud.site(entry.index))
}

fn hinge_between(from: Site, to: Site, radius: F64) -> Hinge? {
  Hinge.of(from, to, try (to.position - from.position).unit_perpendicular(), radius)
}

// Two edges that disagreed about a triangle would leave a hole, or make faces that cross.
test "a triangle's three edges agree on whether the ball rests on it" (
  seed: u32,
  fineness: Fineness,
) {
  sites = tied_sites(seed, fineness)
  radius = each(0.5, F64(0.5).sqrt(), 1.0, 1e9)
  var resting = Set<(Int, Int, Int)>()
  for from in sites {
    near = sites.filter(site => site.index != from.index)
    for to in near {
      hinge = hinge_between(from, to, radius) else continue
      for stop in hinge.stops(near) { resting.add((to.index, from.index, stop)) }
    }
  }

  expect resting.all(((a, b, c)) => resting.has((b, c, a)))
}

test "floating point stops the ball just where exact arithmetic alone does" (
  seed: u32,
  fineness: Fineness,
) {
  var rng = random.new(u64(seed))
  var sites = if each(false, true) {
    tied_sites(seed, fineness)
  } else {
    scattered_sites(seed, fineness)
  }

  rng.shuffle(edit sites)
  least = (sites[1].position - sites[0].position).length() / 2.0
  radius = least * each(1.0, 1.0 + F64(0.1).powi(fineness), 3.0, 1e9, 1e15)
  hinge = hinge_between(sites[0], sites[1], radius) else return
  exact_only = Hinge { ..hinge, direction_error: F64.infinity() }
  expect hinge.stops(sites[1..]) == exact_only.stops(sites[1..])
}
