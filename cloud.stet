// The caller's points, checked and indexed for a ball to roll on.

import random
import sorted
import ./geometry { Face, Point, Vector, direction, points_where }
import ./kd_tree { Entry, KdTree }

// Distances get squared. These bounds keep the squares well inside the range of an F64.
const largest_coordinate = 1e100
const smallest_distance = 1e-100

// Points whose distance is below this fraction of their coordinates differ only by rounding, as
// they do along the seam of a sampled sphere.
const rounding_error = 1e-14

// The largest weight, as a fraction of the squared distance to the point's nearest neighbor.
pub const weight_fraction = 1e-6

// Each case holds the index of the first point that's at fault.
pub type BadPoint = bad_position(Int) | bad_normal(Int)

BadPoint is Shown {
  fn text(self) -> Text {
    match self {
      :bad_position(index) =>
        "point {index} has a coordinate that isn't a number from -1e100 to 1e100"
      :bad_normal(index) => "point {index} has a normal that's zero or isn't finite"
    }
  }
}

// A point is left out if it's at most this far from an earlier kept point that it doesn't oppose.
// It's checked as it's made, so the calls that take one have no new way to fail.
pub type MergingDistance { length: F64 }
  claim @length >= 0.0 and @length.is_finite()

pub const no_merging = MergingDistance { length: 0.0 }

// A merging distance has to be finite, and not negative.
pub data BadDistance { distance: F64 }

BadDistance is Shown {
  fn text(self) -> Text {
    "the merging distance {@distance} isn't a finite number of 0 or more"
  }
}

pub fn MergingDistance.new(distance: F64) -> MergingDistance fails BadDistance {
  claim succeeds == (distance >= 0.0 and distance.is_finite())
  claim if succeeds { result.length == distance }
  claim terminates
  claim never panics

  if distance < 0.0 or not distance.is_finite() { fail BadDistance { distance } }
  MergingDistance { length: distance }
}

// A point as the ball meets it. They touch when their squared distance is radius² + weight.
//
// On a regular grid a ball touches four or more points at once, and two edges could choose
// triangles that cross. The weights are tiny and random, so they settle each tie the same way from
// every edge and at every radius, and move no point.
pub data Site { index: Int, position: Vector, weight: F64 }

// The tree only has the points that are kept, so the ball never meets the others.
pub type Cloud {
  pub readonly points: List<Point>,
  pub readonly tree: KdTree,
  // The median distance from a kept point to the nearest other one.
  pub readonly spacing: F64?,
  weights: List<F64>,
  is_left_out: List<Bool>,
}
  claim every point in @points { is_valid_point(point) }
  claim @weights.size == @points.size and @is_left_out.size == @points.size
  claim every entry in @tree.entries { @keeps(entry.index) }

pub spec fn Cloud.keeps(self, index: Int) -> Bool { @is_left_out.get(index) == false }

pub spec fn uses_kept_points(face: Face, cloud: Cloud) -> Bool {
  cloud.keeps(face.a) and cloud.keeps(face.b) and cloud.keeps(face.c)
}

// Each point that's left out repeats an earlier kept one, or merges into one.
pub spec fn Cloud.leaves_out_rightly(self, merging: MergingDistance) -> Bool {
  have_stand_ins(@points, @is_left_out, @points.size, merging)
}

// Whether each marked point has a stand-in, among the unmarked ones before it and before `end`.
spec fn have_stand_ins(
  points: [Point],
  is_left_out: [Bool],
  end: Int,
  merging: MergingDistance,
) -> Bool {
  is_left_out.size == points.size and every later in 0..points.size {
    not is_left_out[later] or any kept in 0..min(later, end) {
      not is_left_out[kept]
        and may_stand_in(points[kept], points[later], median_size(points) else 0.0, merging)
    }
  }
}

spec fn may_stand_in(kept: Point, later: Point, usual_size: F64, merging: MergingDistance) -> Bool {
  squared = (later.position - kept.position).length_squared()
  rounding = max(max(usual_size, kept.position.max_abs_component()) * 1e-14, 1e-100)
  squared <= rounding * rounding
    or (squared <= merging.length * merging.length and kept.is_within_right_angle(later))
}

pub fn Cloud.new(take points: List<Point>, merging: MergingDistance = no_merging) -> Cloud
    fails BadPoint {
  claim succeeds == (old points).all(point => is_valid_point(point))
  claim if succeeds {
    identical(result.points, old points) and result.leaves_out_rightly(merging)
  }

  for index, point in points {
    invariant every done in points[..index] { is_valid_point(done) }

    if not is_in_range(point.position) { fail :bad_position(index) }
    if direction(point.normal) is none { fail :bad_normal(index) }
  }

  var tree = KdTree.new(entries_of(points))
  is_left_out = mark_left_out(points, tree, merging)

  // The tree's order sets the weights and where the ball starts. The points that are left out had a
  // part in the first tree's order, so this one starts again from the caller's.
  if is_left_out.has(true) {
    tree = KdTree.new(entries_of(points).filter(entry => not is_left_out[entry.index]))
  }

  var rng = random.new(1), weights = List.filled(points.size, 0.0), gaps = List<F64>()
  for at, entry in tree.entries {
    gap = tree.gap_at(at) else break
    gaps.push(gap)
    weights[entry.index] = rng.float() * weight_fraction * gap * gap
  }

  Cloud { points, tree, spacing: median(gaps), weights, is_left_out }
}

fn entries_of(points: [Point]) -> List<Entry> {
  claim every entry in result { 0 <= entry.index < points.size }

  List.filled_by(points.size, index => Entry { index, position: points[index].position })
}

pub spec fn is_valid_point(point: Point) -> Bool {
  is_in_range(point.position) and direction(point.normal) is not none
}

fn is_in_range(position: Vector) -> Bool {
  position.is_finite() and position.max_abs_component() <= largest_coordinate
}

fn median(values: [F64]) -> F64? { (try sorted.quantiles(values, [0.5]))[0] }

// Each position counts once, since a scanner may write one placeholder for most of its points.
fn median_size(points: [Point]) -> F64? {
  var seen = Set<(u64, u64, u64)>(), sizes = List<F64>()
  for point in points {
    // Adding 0 turns -0 into 0, whose bits differ.
    position = point.position + Vector.zero()
    key = (position.x.bits(), position.y.bits(), position.z.bits())
    if seen.add(key) { sizes.push(position.max_abs_component()) }
  }

  median(sizes)
}

// Says of each point whether it repeats an earlier kept one, or merges into one. The tree has all
// of the points.
//
// Only the kept points search, and at most four normals can all oppose one another. So few searches
// come to any one point, however large the distance is.
fn mark_left_out(points: [Point], tree: KdTree, merging: MergingDistance) -> List<Bool> {
  proved require every entry in tree.entries { 0 <= entry.index < points.size }
  proved require every point in points { is_valid_point(point) }

  claim have_stand_ins(points, result, points.size, merging)

  var is_left_out = List.filled(points.size, false)
  usual_size = median_size(points) else return is_left_out
  for index, point in points {
    // Only later points get marked, so a stand-in stays kept.
    invariant have_stand_ins(points, is_left_out, index, merging)

    if is_left_out[index] { continue }
    rounding = repeat_distance(point, usual_size)
    tree.each_within(point.position, max(rounding, merging.length), entry => {
      invariant not is_left_out[index] and have_stand_ins(points, is_left_out, index + 1, merging)

      if entry.index > index and not is_left_out[entry.index] {
        later = points[entry.index]
        is_left_out[entry.index] = are_within(point, later, rounding)
          or (are_within(point, later, merging.length) and not point.opposes(later))
      }
    })
  }

  is_left_out
}

// A point near the origin was probably rounded as coarsely as the rest of the cloud.
fn repeat_distance(point: Point, usual_size: F64) -> F64 {
  max(max(usual_size, point.position.max_abs_component()) * rounding_error, smallest_distance)
}

fn are_within(one: Point, other: Point, distance: F64) -> Bool {
  (other.position - one.position).length_squared() <= distance * distance
}

// Returns the points that are left out, in increasing order.
pub fn Cloud.left_out(self) -> List<Int> {
  claim every index: Int {
    result.has(index) == (0 <= index < @points.size and not @keeps(index))
  }

  claim every i in 1..result.size { result[i - 1] < result[i] }

  points_where(@points.size, point => @is_left_out[point])
}

pub fn Cloud.site(self, index: Int) -> Site {
  Site { index, position: @points[index].position, weight: @weights[index] }
}

// Fills `near` with every other site that a ball could touch while it touches this one.
pub fn Cloud.find_near(self, site: Site, radius: F64, edit near: List<Site>) {
  claim every found in near { @keeps(found.index) }

  // The two weights add less than twice their fraction to the ball's diameter.
  reach = 2.0 * radius * (1.0 + 2.0 * weight_fraction)
  near.clear()
  @tree.each_within(site.position, reach, entry => {
    if entry.index != site.index {
      near.push(Site {
        index: entry.index,
        position: entry.position,
        weight: @weights[entry.index],
      })
    }
  })
}
