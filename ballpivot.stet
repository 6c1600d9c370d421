// Builds a triangle surface over a cloud of points, by rolling a ball over them.

pub module

part promises, proofs/ballpivot

import ./closing { check_limit, close_holes }
import ./cloud { Cloud, is_valid_point, no_merging, uses_kept_points }
import ./face_index { FaceIndex }
import ./fewest_faces { no_dropping }
import ./geometry
import ./holes { are_holes_of, borders_of }
import ./mesh { Mesh, grows_at_open_edges, is_missing, reach, runs_each_edge_once }
import ./patchwork { Patchwork, avoiding, avoids }
import ./rolling
import ./speck_rules { after_dropping, is_dropped_rim, is_in_speck }
import ./specks { drop_specks }

pub type Point = geometry.Point
pub type Face = geometry.Face
pub type BadPoint = cloud.BadPoint
pub type MergingDistance = cloud.MergingDistance
pub type BadDistance = cloud.BadDistance
pub type BadLimit = closing.BadLimit
pub type FewestFaces = fewest_faces.FewestFaces
pub type BadFewest = fewest_faces.BadFewest

// A radius has to be finite and greater than 0.
pub data BadRadius { radius: F64 }

BadRadius is Shown {
  fn text(self) -> Text { "the radius {@radius} isn't a finite number greater than 0" }
}

// Every number in it is an index into the list of points.
pub data Surface {
  // In the order that they were made.
  faces: List<Face>,
  // The points around each hole, with none repeated. They run the way that a face which filled the
  // hole would. The rim of an open sheet counts as a hole.
  holes: List<List<Int>>,
  // The points that are in no face, in increasing order.
  unreached: List<Int>,
}

// A surface whose holes have been closed, as far as they can be.
pub data ClosedSurface {
  // The rolled faces that remain come first, in their order. The holes are those that stay.
  surface: Surface,
  // The faces that no ball made, as indexes into `surface.faces`, in increasing order.
  added: List<Int>,
  // The points whose faces were all taken away, with specks or to widen a hole, in increasing
  // order. They're among the unreached.
  given_up: List<Int>,
}

// Rolls a ball of each radius over the points, in the order given. Put the smallest first, so that
// it picks out the detail, and the larger ones only bridge what it leaves.
pub fn reconstruct(points: [Point], radii: [F64], merging: MergingDistance = no_merging) -> Surface
    fails BadPoint | BadRadius {
  claim succeeds
    == (points.all(point => is_valid_point(point)) and radii.all(radius => is_valid_radius(radius)))
  claim if succeeds { is_sound(result, points) }
  claim if succeeds and Reconstruction.new(points, merging) returns start {
    every face in result.faces { uses_kept_points(face, start.cloud) }
  }

  claim terminates
  claim never panics except ["deep recursion"]

  roll_each(points, radii, merging).surface()
}

// Does the same, and then drops specks and closes holes as `Reconstruction.closed_surface` does.
pub fn reconstruct_closed(
  points: [Point],
  radii: [F64],
  limit: Int,
  may_give_up_points: Bool = false,
  merging: MergingDistance = no_merging,
  fewest: FewestFaces = no_dropping,
) -> ClosedSurface fails BadPoint | BadRadius | BadLimit {
  claim succeeds
    == (3 <= limit <= 100
      and points.all(point => is_valid_point(point))
      and radii.all(radius => is_valid_radius(radius)))
  claim if succeeds { is_consistent(result.surface, points) }
  claim if succeeds and reconstruct(points, radii, merging) returns rolled {
    is_closed_from(result, rolled, limit, fewest.count)
      and (may_give_up_points or are_only_in_specks(result.given_up, rolled.faces, fewest.count))
  }

  claim if succeeds and Reconstruction.new(points, merging) returns start {
    every face in result.surface.faces { uses_kept_points(face, start.cloud) }
  }

  claim terminates
  claim never panics except ["deep recursion"]

  _ = check_limit(limit)
  roll_each(points, radii, merging).closed_surface(limit, may_give_up_points, fewest)
}

fn roll_each(points: [Point], radii: [F64], merging: MergingDistance) -> Reconstruction
    fails BadPoint | BadRadius {
  for radius in radii { check_radius(radius) }
  var work = Reconstruction.new(points, merging)
  for radius in radii { work.roll(radius) }
  work
}

fn is_valid_radius(radius: F64) -> Bool { radius > 0.0 and radius.is_finite() }

fn check_radius(radius: F64) fails BadRadius {
  if not is_valid_radius(radius) { fail BadRadius { radius } }
}

// A surface that's being built, for a caller who chooses each radius after seeing what's left.
pub type Reconstruction { cloud: Cloud, mesh: Mesh }
  claim @mesh.point_count() == @cloud.points.size
  claim every face in @mesh.faces { face.is_turned_outward(@cloud.points) }
  claim every face in @mesh.faces { uses_kept_points(face, @cloud) }
  claim every method { @grew_from(old self) }

// The points are as they were, and so is each face that had been made.
spec fn Reconstruction.grew_from(self, earlier: Reconstruction) -> Bool {
  identical(@cloud, earlier.cloud) and @mesh.faces.starts_with(earlier.mesh.faces)
}

pub fn Reconstruction.new(
  take points: List<Point>,
  merging: MergingDistance = no_merging,
) -> Reconstruction fails BadPoint {
  claim succeeds == (old points).all(point => is_valid_point(point))
  claim if succeeds { identical(result.cloud.points, old points) }
  claim if succeeds { result.cloud.leaves_out_rightly(merging) }
  claim terminates
  claim never panics except ["deep recursion"]

  mesh = Mesh.new(points.size)
  Reconstruction { cloud: Cloud.new(points, merging), mesh }
}

// Returns the median distance from a kept point to the nearest other one, which is a good unit for
// radii. It's none if fewer than two points are kept.
pub fn Reconstruction.spacing(self) -> F64? { @cloud.spacing }

// Returns the points that were left out, in increasing order. They're always among the unreached.
pub fn Reconstruction.left_out(self) -> List<Int> {
  claim every point: Int {
    result.has(point) == (0 <= point < @cloud.points.size and not @cloud.keeps(point))
  }

  claim every point in result { not reach(@mesh.faces, point) }
  claim every i in 1..result.size { result[i - 1] < result[i] }
  claim terminates
  claim never panics

  @cloud.left_out()
}

// Rolls a ball over every open edge, and then starts it again wherever it can rest on three
// unreached points, until it can add no more faces.
pub fn Reconstruction.roll(edit self, radius: F64) fails BadRadius {
  claim succeeds == is_valid_radius(radius)
  claim if fails { identical(self, old self) }
  claim terminates
  claim never panics

  check_radius(radius)
  rolling.roll(edit @mesh, @cloud, radius)
}

pub fn Reconstruction.surface(self) -> Surface {
  claim result.faces == @mesh.faces and is_sound(result, @cloud.points)
  claim terminates
  claim never panics

  borders = borders_of(@mesh, @cloud.points)
  Surface { faces: @mesh.faces, holes: borders, unreached: @mesh.unreached() }
}

// Returns the surface so far, with each hole closed that can be and whose border has at most
// `limit` points. If it's allowed, a hole that has no filling is widened by giving up one of its
// points. The work itself stays as it is.
//
// A piece that has fewer faces than `fewest` is dropped first, unless it shares a hole's border
// with a piece that stays.
pub fn Reconstruction.closed_surface(
  self,
  limit: Int,
  may_give_up_points: Bool = false,
  fewest: FewestFaces = no_dropping,
) -> ClosedSurface fails BadLimit {
  claim succeeds == (3 <= limit <= 100)
  claim if succeeds { is_consistent(result.surface, @cloud.points) }
  claim if succeeds { is_closed_from(result, @surface(), limit, fewest.count) }

  claim if succeeds {
    every face in result.surface.faces { uses_kept_points(face, @cloud) }
  }

  claim if succeeds {
    may_give_up_points or are_only_in_specks(result.given_up, @mesh.faces, fewest.count)
  }

  // Whatever is taken away, no face is left with an edge open that wasn't open before.
  claim if succeeds {
    every from: Int, to: Int {
      not is_missing(result.surface.faces, from, to) or is_missing(@mesh.faces, from, to)
    }
  }

  claim terminates
  claim never panics

  checked = check_limit(limit)
  spec rolled = @surface()
  var index = FaceIndex.of(@mesh.faces, @cloud.points.size)
  var borders = borders_of(@mesh, @cloud.points)
  drop_specks(edit index, edit borders, fewest.count)
  spec start = index.faces
  rolled_count = index.faces.size
  var patchwork = Patchwork.of(index, @cloud)
  open = close_holes(edit patchwork, borders, checked, may_give_up_points, @cloud)
  (faces, unreached) = (patchwork.faces(), patchwork.unreached())
  proof no_edge_opens(rolled.faces, rolled.holes, faces, open)

  given_up = @mesh.reached_among(unreached)
  prove every point: Int {
    given_up.has(point) == (reach(rolled.faces, point) and not reach(faces, point))
  }

  proof marks_are_given_up(patchwork.made.faces, start, patchwork.is_given_up, given_up)
  prove may_give_up_points or are_only_in_specks(given_up, rolled.faces, fewest.count)

  first_added = patchwork.count_remaining(rolled_count)
  added = List.filled_by(faces.size - first_added, i => first_added + i)
  closed = ClosedSurface { surface: Surface { faces, holes: open, unreached }, added, given_up }
  prove is_closed_from(closed, rolled, limit, fewest.count)
  closed
}
