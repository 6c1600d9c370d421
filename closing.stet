// Closes a surface's holes with faces that need no ball.

part proofs/closing

import ./cloud { Cloud }
import ./filling { is_border }
import ./geometry { Face, Point, Vector }
import ./holes { are_holes_of, borders_are_reached, net_along }
import ./mesh { is_missing, reach, run_along, runs_each_edge_once }
import ./patchwork { Patchwork, faces_split, lacking }
import ./probe { Axes }
import ./rings { is_simple, net_around, sides, times_along, turning_keeps_sides }
import ./surroundings { Surroundings }

// The most points that a border may have, if its hole is to be closed.
pub type Limit = Int where 3 <= it <= 100

// A limit has to be from 3 to 100.
pub data BadLimit { limit: Int }

BadLimit is Shown {
  fn text(self) -> Text { "the limit {@limit} isn't a number of points from 3 to 100" }
}

pub fn check_limit(limit: Int) -> Limit fails BadLimit {
  Limit.of(limit) else fail BadLimit { limit }
}

// Each border that stays is one of the holes, and so is each that's over the limit.
pub spec fn are_some_of(open: [List<Int>], holes: [List<Int>], limit: Int) -> Bool {
  (every border in open { holes.has(border) })
    and every border in holes { border.size <= limit or open.has(border) }
}

// Faces were only made after the earlier ones, and points were only given up from these borders.
pub spec fn follows(later: Patchwork, earlier: Patchwork, holes: [List<Int>]) -> Bool {
  later.made.faces.starts_with(earlier.made.faces)
    and later.is_given_up.size == earlier.is_given_up.size
    and every point, is_given_up in later.is_given_up {
      not is_given_up or earlier.is_given_up[point] or any border in holes { border.has(point) }
    }
}

// Closes each hole that it can, and returns those that stay.
pub fn close_holes(
  edit patchwork: Patchwork,
  holes: [List<Int>],
  limit: Limit,
  may_give_up_points: Bool,
  cloud: Cloud,
) -> List<List<Int>> {
  proved require patchwork.is_over(cloud) and are_holes_of(holes, patchwork.remaining())

  claim patchwork.is_over(cloud) and are_holes_of(result, patchwork.remaining())
  claim are_some_of(result, holes, limit) and follows(patchwork, old patchwork, holes)
  claim may_give_up_points or patchwork.is_given_up == (old patchwork).is_given_up

  open = close_each(edit patchwork, holes, :as_it_is, limit, cloud)
  if may_give_up_points { close_each(edit patchwork, open, :widened, limit, cloud) } else { open }
}

// How a hole is to be filled.
type Way = as_it_is | widened

// Tries each hole within the limit in order, and returns those that stay.
fn close_each(
  edit patchwork: Patchwork,
  holes: [List<Int>],
  way: Way,
  limit: Limit,
  cloud: Cloud,
) -> List<List<Int>> {
  proved require patchwork.is_over(cloud) and are_holes_of(holes, patchwork.remaining())

  claim patchwork.is_over(cloud) and are_holes_of(result, patchwork.remaining())
  claim are_some_of(result, holes, limit) and follows(patchwork, old patchwork, holes)
  claim way is :widened or patchwork.is_given_up == (old patchwork).is_given_up

  var open = List<List<Int>>()
  for at, border in holes {
    invariant patchwork.is_over(cloud) and are_holes_of(open + holes[at..], patchwork.remaining())

    spec before = patchwork.remaining()
    prove open + holes[at..] == open + [border] + holes[at + 1..]
    proof borders_are_reached(open + holes[at..], before, border)
    is_closed = border.size <= limit and match way {
      :as_it_is => fill_as_it_is(edit patchwork, border, cloud)
      :widened => widen_and_fill(edit patchwork, border, limit, cloud)
    }

    prove if is_closed { are_holes_of(open + holes[at + 1..], patchwork.remaining()) } by {
      one_hole_closes(open, border, holes[at + 1..], before, patchwork.remaining())
    }

    if not is_closed { open.push(border) }
  }

  open
}

fn fill_as_it_is(edit patchwork: Patchwork, border: [Int], cloud: Cloud) -> Bool {
  proved require patchwork.is_over(cloud) and is_border(border, cloud.points.size)
  proved require every point in border { reach(patchwork.remaining(), point) }

  var near = Surroundings.of(patchwork.faces_near(border, cloud), axes_of(border, cloud.points))
  fill(edit patchwork, border, edit near, cloud)
}

// Gives up the border's first point, by index, that lets the hole be filled. Says whether one did.
fn widen_and_fill(edit patchwork: Patchwork, border: [Int], limit: Limit, cloud: Cloud) -> Bool {
  proved require patchwork.is_over(cloud) and is_border(border, cloud.points.size)
  proved require every point in border { reach(patchwork.remaining(), point) }

  claim patchwork.is_over(cloud) and follows(patchwork, old patchwork, [border])
  claim if result {
    adds_outline(patchwork.remaining(), (old patchwork).remaining(), border)
  } else {
    identical(patchwork, old patchwork)
  }

  // Each wider border is among the corners of the faces at this one's points.
  triangles = patchwork.faces_near(patchwork.neighborhood(border), cloud)
  var near = Surroundings.of(triangles, axes_of(border, cloud.points))
  for at in List.filled_by(border.size, at => at).sorted_by(at => border[at]) {
    invariant identical(patchwork, old patchwork)

    proof faces_split(patchwork.remaining(), border[at])
    wider = widened(border, at, patchwork.faces_at(border[at])) else continue
    if 3 <= wider.size <= limit
        and Set.of(wider).size == wider.size
        and fill_without(edit patchwork, border[at], wider, edit near, cloud) {
      return true
    }
  }

  false
}

// Returns the border that's left if the point border[at] and its faces are taken away. It's none
// unless they form one fan, which they don't where holes touch.
fn widened(border: [Int], at: Int, take faces: List<Face>) -> List<Int>? {
  proved require 3 <= border.size <= 100 and is_simple(border) and 0 <= at < border.size
  proved require every face in faces { face.is_within(Int.max_value()) }

  claim if result is some(wider) {
    every from: Int, to: Int {
      net_around(wider, from, to) == net_around(border, from, to) + net_along(old faces, from, to)
    }
  }

  claim if result is some(wider) {
    every corner in wider {
      corner != border[at] and (border.has(corner) or reach(old faces, corner))
    }
  }

  point = border[at]

  // The rest of the border runs from one side of the fan to the other, and its far edges lead back.
  var wider = border[at + 1..] + border[..at], here = wider[wider.size - 1]
  proof turning_keeps_outline(border, at)
  while faces.find_where(face => face.has_edge(point, here)) is some(found) {
    invariant wider.last() == here and wider.first() == border[(at + 1) % border.size]
    invariant every face in faces { (old faces).has(face) }
    invariant every corner in wider {
      corner != point and (border.has(corner) or reach(old faces, corner))
    }

    invariant every from: Int, to: Int {
      net_around(wider + [point], from, to) + net_along(faces, from, to)
        == net_around(border, from, to) + net_along(old faces, from, to)
    }

    decreases faces.size

    face = faces.remove(found)
    here = if face.a == point { face.c } else if face.b == point { face.a } else { face.b }
    proof ring_takes_corner(wider, here, point)
    wider.push(here)
  }

  proof spike_is_nothing(wider, point)
  if faces.is_empty() and wider.pop() == wider.first() { wider } else { none }
}

// Gives up the point and fills the border. If there's no filling, it takes the point back.
fn fill_without(
  edit patchwork: Patchwork,
  point: Int,
  border: [Int],
  edit near: Surroundings,
  cloud: Cloud,
) -> Bool {
  proved require patchwork.is_over(cloud) and is_border(border, cloud.points.size)
  proved require reach(patchwork.remaining(), point)
  proved require every corner in border { reach(patchwork.remaining(), corner) and corner != point }

  claim patchwork.is_over(cloud) and patchwork.made.faces.starts_with((old patchwork).made.faces)
  claim every i, is_given_up in patchwork.is_given_up {
    is_given_up == ((old patchwork).is_given_up[i] or (result and i == point))
  }

  claim if result {
    adds_outline(patchwork.remaining(), lacking((old patchwork).remaining(), point), border)
  } else {
    identical(patchwork, old patchwork)
  }

  spec earlier = patchwork
  near.set_aside(point)
  patchwork.give_up(point)
  if fill(edit patchwork, border, edit near, cloud) { return true }
  patchwork.take_back(point, proof_only(earlier))
  false
}

// Adds the border's filling, and says whether it has one. `near` has to have every face that meets
// the box around the border.
fn fill(edit patchwork: Patchwork, border: [Int], edit near: Surroundings, cloud: Cloud) -> Bool {
  proved require patchwork.is_over(cloud) and is_border(border, cloud.points.size)
  proved require every point in border { not patchwork.is_given_up[point] and cloud.keeps(point) }

  claim patchwork.is_over(cloud) and patchwork.made.faces.starts_with((old patchwork).made.faces)
  claim patchwork.is_given_up == (old patchwork).is_given_up
  claim if result {
    adds_outline(patchwork.remaining(), (old patchwork).remaining(), border)
  } else {
    identical(patchwork, old patchwork)
  }

  found = filling.find(border, cloud.points, edit near, face => patchwork.has_room_for(face))
  patchwork.add(found else return false, cloud)
  true
}

// Returns axes that lie along the hole, as far as it's flat.
fn axes_of(border: [Int], points: [Point]) -> Axes {
  proved require is_border(border, points.size)

  first = points[border[0]].position
  var normal = Vector.zero()
  for at in 2..border.size {
    normal += (points[border[at - 1]].position - first).cross(points[border[at]].position - first)
  }

  Axes.around(normal)
}
