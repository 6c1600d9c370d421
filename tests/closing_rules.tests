// Checks closing on awkward clouds, against its rules and against a slow, plain way to do it.

import ../ballpivot {
  ClosedSurface, Face, FewestFaces, MergingDistance, Point, Reconstruction, Surface,
}
import ../exact
import ../plain
import ../shapes { Scan, Shape, extreme_cloud }
import ../surfaces {
  canonical, corners, edges_around, edges_of, expect_holes_match_missing_edges, in_no_face, outside,
  positions,
}

type Count = Int where 0 <= it <= 80
type Tenths = Int where 3 <= it <= 12
type Twentieths = Int where 0 <= it <= 6
type Limit = Int where 3 <= it <= 100
type Fewest = Int where 0 <= it <= 12

// The plain way tries every filling, and there are 132 for a border of 8.
type SmallLimit = Int where 3 <= it <= 8

// Positions are rounded, so that `exact.collide` can take them.
fn rounded_scan(shape: Shape, count: Count, seed: u32) -> List<Point> {
  shapes.rounded(Scan.for_closing.sample(shape, count, seed), 30)
}

fn agrees(points: [Point], face: Face) -> Bool {
  outward = outside(points, face).normalize() else return false
  cosines = corners(face).map(i => outward.dot(points[i].normal) / points[i].normal.length())
  cosines.all(cosine => cosine >= -1e-6) and cosines.any(cosine => cosine > 1e-6)
}

fn collide(points: [Point], one: Face, other: Face) -> Bool {
  (own, others) = (positions(points, one), positions(points, other))

  // Most pairs are plainly apart, which spares them the big integers.
  for axis in 0..3 {
    for (lower, upper) in [(own, others), (others, own)] {
      if lower.all(low => upper.all(high => low.component(axis) < high.component(axis))) {
        return false
      }
    }
  }

  own.all(corner => others.has(corner)) or exact.collide(own, others)
}

// Expects that the faces keep the rules for edges and directions, and that all that's missing is
// reported.
fn expect_sound(points: [Point], surface: Surface) {
  edges = edges_of(surface.faces)
  expect Set.of(edges).size == edges.size and surface.faces.all(face => agrees(points, face))
  expect_holes_match_missing_edges(surface)
  expect surface.unreached == in_no_face(points, surface.faces)
}

// Expects that each hole is closed whole or stays as it was, that no added face meets another, and
// that the caller is told just what was added and given up.
fn expect_only_closed(points: [Point], rolled: Surface, closed: ClosedSurface, limit: Int) {
  ClosedSurface { surface, added, given_up } = closed
  expect surface.holes == rolled.holes.filter(border => surface.holes.has(border))
  gone = rolled.holes.filter(border => not surface.holes.has(border))
  expect gone.all(border => border.size <= limit)
  expect given_up.is_sorted() and given_up.all(point => gone.any(border => border.has(point)))
  expect surface.unreached == (rolled.unreached + given_up).sorted()

  kept = rolled.faces.filter(face => not corners(face).any(point => given_up.has(point)))
  expect surface.faces.starts_with(kept)
  expect added == List.filled_by(surface.faces.size - kept.size, i => kept.size + i)
  for at in added {
    expect not surface.faces[..at].any(other => collide(points, surface.faces[at], other))
  }
}

test "a closed surface keeps the rules, whatever the cloud's shape" (
  shape: Shape,
  count: Count,
  seed: u32,
  tenths: Tenths,
  distance: Twentieths,
  limit: Limit,
  is_tilted: Bool,
) {
  points = rounded_scan(shape, count, seed)
  given = if is_tilted { shapes.tilted(points) } else { points }
  var work = Reconstruction.new(given, MergingDistance(F64(distance) / 20.0))
  work.roll(F64(tenths) / 10.0)
  may_give_up_points = each(false, true)
  closed = work.closed_surface(limit, may_give_up_points)
  expect_sound(given, closed.surface)
  expect_only_closed(points, work.surface(), closed, limit)
  expect may_give_up_points or closed.given_up.is_empty()
  expect work.left_out().all(point => closed.surface.unreached.has(point))
}

fn plain_filling(points: [Point], border: [Int], others: [Face]) -> List<Face>? {
  taken = Set.of(edges_of(others))
  by_area = plain.triangulations(border)
    .map(faces => faces.map(((a, b, c)) => Face { a, b, c }))
    .filter(faces => faces.all(face => agrees(points, face)))
    .filter(faces => not taken.has_any(Set.of(edges_of(faces))))
    .sorted_by(faces => faces.map(face => outside(points, face).length()).sum())
  best = try by_area.first_where(faces => {
    faces.all(face => not others.any(other => collide(points, face, other)))
  })

  crosses = best.any(one => best.any(other => one != other and collide(points, one, other)))
  if crosses { none } else { best }
}

// Joins the border's edges that aren't at the point to the far edges of the point's faces. It's
// none unless they make one loop that passes no point twice.
fn plain_wider(border: [Int], point: Int, faces: [Face]) -> List<Int>? {
  edges = (edges_around(border) + edges_of(faces.filter(face => corners(face).has(point)))).filter(
    ((from, to)) => from != point and to != point
  )
  next = Map.of_pairs(edges)
  var ring: List<Int> = [edges[0].0]
  for at in 1..edges.size { ring.push(try next.get(ring[at - 1])) }
  if edges_around(ring).sorted() == edges.sorted() { ring } else { none }
}

// Returns the faces, the holes that stay and the points that were given up.
fn plain_closed(
  points: [Point],
  rolled: Surface,
  limit: Int,
  may_give_up_points: Bool,
) -> (List<Face>, List<List<Int>>, List<Int>) {
  var faces = rolled.faces, holes = rolled.holes, given_up = List<Int>()
  for border in rolled.holes.filter(border => border.size <= limit) {
    faces += plain_filling(points, border, faces) else continue
    holes.retain(other => other != border)
  }

  for border in holes.filter(border => may_give_up_points and border.size <= limit) {
    for point in border.sorted() {
      if holes.count(other => other.has(point)) > 1 { continue }
      wider = plain_wider(border, point, faces) else continue
      if wider.size < 3 or wider.size > limit { continue }
      rest = faces.filter(face => not corners(face).has(point))
      faces = rest + (plain_filling(points, wider, rest) else continue)
      holes.retain(other => other != border)
      given_up.push(point)
      break
    }
  }

  (faces, holes, given_up.sorted())
}

fn expect_as_plain(points: [Point], radius: F64, limit: Int, may_give_up: Bool) -> ClosedSurface {
  var work = Reconstruction.new(points)
  work.roll(radius)
  closed = work.closed_surface(limit, may_give_up)
  (faces, holes, given_up) = plain_closed(points, work.surface(), limit, may_give_up)
  expect closed.surface.holes == holes and closed.given_up == given_up
  expect canonical(closed.surface.faces) == canonical(faces)
  closed
}

test "where no areas tie, closing does just what the plain way does" (
  count: Count,
  seed: u32,
  tenths: Tenths,
  limit: SmallLimit,
  may_give_up_points: Bool,
) {
  points = rounded_scan(each(Shape.rough_sphere, Shape.rough_sheet, Shape.jumble), count, seed)
  _ = expect_as_plain(points, F64(tenths) / 10.0, limit, may_give_up_points)
}

test "closing does what the plain way does on crowded clouds, where many points are given up" {
  shape = each(Shape.rough_sphere, Shape.rough_sheet)
  var given_up = 0
  for seed in 0..40 {
    given_up += expect_as_plain(rounded_scan(shape, 80, u32(seed)), 0.5, 8, true).given_up.size
  }

  expect given_up >= 20
}

// Grows the face's piece until no other face shares an edge with it.
fn plain_piece(face: Face, faces: [Face]) -> List<Face> {
  var piece: List<Face> = [face]
  loop {
    edges = Set.of(edges_of(piece))
    joining = faces.filter(other => {
      not piece.has(other) and edges_of([other]).any(((from, to)) => edges.has((to, from)))
    })

    if joining.is_empty() { return piece }
    piece += joining
  }
}

fn is_along(face: Face, border: [Int]) -> Bool {
  edges_around(border).any(((from, to)) => face.has_edge(to, from))
}

// Returns the surface whose holes closing should try, and how many faces of specks stay in it.
fn plain_without_specks(points: [Point], rolled: Surface, fewest: Int) -> (Surface, Int) {
  var pieces = List<List<Face>>()
  for face in rolled.faces {
    if not pieces.any(piece => piece.has(face)) { pieces.push(plain_piece(face, rolled.faces)) }
  }

  large = pieces.filter(piece => piece.size >= fewest).flat_map(piece => piece)
  var faces = copy large
  loop {
    holes = rolled.holes.filter(border => faces.any(face => is_along(face, border)))
    held = pieces.filter(piece => {
      not faces.has(piece[0]) and piece.any(face => holes.any(border => is_along(face, border)))
    })

    if held.is_empty() {
      unreached = in_no_face(points, faces)
      start = Surface { faces: rolled.faces.filter(face => faces.has(face)), holes, unreached }
      expect_sound(points, start)
      return (start, faces.size - large.size)
    }

    faces += held.flat_map(piece => piece)
  }
}

// Expects that just the specks' points are given up by dropping, and returns the rest of the
// answer.
fn past_dropping(closed: ClosedSurface, rolled: Surface, start: Surface) -> ClosedSurface {
  lost = start.unreached.filter(point => not rolled.unreached.has(point))
  widened = closed.given_up.filter(point => not lost.has(point))
  expect closed.given_up == (lost + widened).sorted()
  ClosedSurface { ..closed, given_up: widened }
}

test "just the right specks are dropped, and what's left is closed by the same rules" (
  shape: Shape,
  count: Count,
  seed: u32,
  tenths: Tenths,
  distance: Twentieths,
  limit: Limit,
  fewest: Fewest,
  may_give_up_points: Bool,
) {
  points = rounded_scan(shape, count, seed)
  var work = Reconstruction.new(points, MergingDistance(F64(distance) / 20.0))

  // A small ball leaves specks, and the next one brings other pieces up to their points.
  for radius in [F64(tenths) / 20.0, F64(tenths) / 10.0] { work.roll(radius) }
  (start, _) = plain_without_specks(points, work.surface(), fewest)
  closed = work.closed_surface(limit, may_give_up_points, FewestFaces(fewest))
  rest = past_dropping(closed, work.surface(), start)
  expect_sound(points, closed.surface)
  expect_only_closed(points, start, rest, limit)
  expect may_give_up_points or rest.given_up.is_empty()
}

// A border that's no longer listed has a face on both sides of each edge, or on neither.
test "whatever is dropped, a hole goes whole or stays with the very same border" (
  shape: Shape,
  seed: u32,
  tenths: Tenths,
  limit: Limit,
  fewest: Fewest,
) {
  var work = Reconstruction.new(rounded_scan(shape, 80, seed))
  for radius in [F64(tenths) / 20.0, F64(tenths) / 10.0] { work.roll(radius) }
  rolled = work.surface()
  surface = work.closed_surface(limit, fewest: FewestFaces(fewest)).surface
  expect surface.holes == rolled.holes.filter(border => surface.holes.has(border))

  edges = Set.of(edges_of(surface.faces))
  for border in rolled.holes.filter(border => not surface.holes.has(border)) {
    expect edges_around(border).all(((from, to)) => edges.has((from, to)) == edges.has((to, from)))
  }
}

test "where specks share borders with larger pieces, closing still does what the plain way does" {
  (shape, may_give_up) = (each(Shape.rough_sphere, Shape.rough_sheet), each(false, true))
  var all_held = 0
  for seed in 0..40 {
    points = rounded_scan(shape, 80, u32(seed))
    var work = Reconstruction.new(points)
    for radius in [0.25, 0.4] { work.roll(radius) }
    (start, held) = plain_without_specks(points, work.surface(), 8)
    closed = work.closed_surface(8, may_give_up, FewestFaces(8))
    (faces, holes, given_up) = plain_closed(points, start, 8, may_give_up)
    expect closed.surface.holes == holes and canonical(closed.surface.faces) == canonical(faces)
    expect past_dropping(closed, work.surface(), start).given_up == given_up
    all_held += held
  }

  expect all_held >= 10
}

test "closing at extreme coordinates reports each missing edge" (seed: u32) {
  set_time_limit(120s)
  points = extreme_cloud(20, seed)
  surface = ballpivot.reconstruct_closed(points, [1.0, 1e15, 1e100], 100, true).surface
  expect_holes_match_missing_edges(surface)
}
