// The words that ballpivot.stet's claims use, and the one promise that's about two calls.

part of ballpivot

// What's promised of every surface that's rolled over these points.
pub spec fn is_sound(surface: Surface, points: [Point]) -> Bool {
  is_consistent(surface, points) and grows_at_open_edges(surface.faces)
}

// The part of that which holds for a closed surface too.
pub spec fn is_consistent(surface: Surface, points: [Point]) -> Bool {
  (every face in surface.faces {
    face.is_within(points.size) and face.is_turned_outward(points)
  })
    and runs_each_edge_once(surface.faces)
    and are_holes_of(surface.holes, surface.faces)
    and (every i in 1..surface.unreached.size { surface.unreached[i - 1] < surface.unreached[i] })
    and every point: Int {
      surface.unreached.has(point)
        == (0 <= point < points.size and every face in surface.faces { not face.has_corner(point) })
    }
}

// What's promised of a surface that's closed from this rolled one, with this limit and fewest
// faces.
pub spec fn is_closed_from(
  closed: ClosedSurface,
  rolled: Surface,
  limit: Int,
  fewest: Int,
) -> Bool {
  ClosedSurface { surface, added, given_up } = closed
  kept = after_dropping(rolled.faces, rolled.holes, fewest)
    .filter(face => not (given_up.has(face.a) or given_up.has(face.b) or given_up.has(face.c)))
  surface.faces.starts_with(kept)
    and added.size == surface.faces.size - kept.size
    and (every i, at in added { at == kept.size + i })
    and (every border in surface.holes { rolled.holes.has(border) })
    and (every border in rolled.holes {
      border.size <= limit
        or surface.holes.has(border)
        or is_dropped_rim(border, rolled.faces, rolled.holes, fewest)
    })
    and (every i in 1..given_up.size { given_up[i - 1] < given_up[i] })
    and every point: Int {
      given_up.has(point) == (surface.unreached.has(point) and not rolled.unreached.has(point))
    }
}

// Whether each face at any of these points is in a speck.
pub spec fn are_only_in_specks(points: [Int], faces: [Face], fewest: Int) -> Bool {
  every point in points {
    every face in faces {
      not face.has_corner(point) or is_in_speck(face, faces, fewest)
    }
  }
}

// More radii at the end of the list only add faces, after those that the earlier radii make.
pub proof fn later_radii_keep_faces(
  points: [Point],
  radii: [F64],
  merging: MergingDistance,
  count: Int,
) {
  require 0 <= count <= radii.size

  claim if reconstruct(points, radii[..count], merging) returns before
      and reconstruct(points, radii, merging) returns after {
    after.faces.starts_with(before.faces)
  }

  if reconstruct(points, radii[..count], merging) returns _
      and reconstruct(points, radii, merging) returns _ {
    rolls_start_alike(points, radii, merging, count, count)
    rolls_only_add(points, radii, merging, count, radii.size)
  }
}
