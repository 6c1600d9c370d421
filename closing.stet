// Closes a surface's holes with faces that need no ball.

import ./cloud { Cloud }
import ./contact { Triangle, bounds_of }
import ./filling
import ./geometry { Face }
import ./patchwork { Patchwork }

// The most points that a border may have, if its hole is to be closed.
pub type Limit = Int where 3 <= it <= 100

// A limit has to be from 3 to 100.
pub data BadLimit { limit: Int }

BadLimit is Shown {
  fn text(self) -> Text { "the limit {@limit} isn't a number of points from 3 to 100" }
}

pub fn check_limit(limit: Int) -> Limit fails BadLimit {
  Limit.of(limit) else fail BadLimit { limit }
}

// Closes each hole that it can, and returns those that stay.
pub fn close_holes(
  edit patchwork: Patchwork,
  holes: [List<Int>],
  limit: Limit,
  may_give_up_points: Bool,
  cloud: Cloud,
) -> List<List<Int>> {
  open = close_each(edit patchwork, holes, :as_it_is, limit, cloud)
  if may_give_up_points { close_each(edit patchwork, open, :widened, limit, cloud) } else { open }
}

// How a hole is to be filled.
type Way = as_it_is | widened

// Tries each hole within the limit in order, and returns those that stay.
fn close_each(
  edit patchwork: Patchwork,
  holes: [List<Int>],
  way: Way,
  limit: Limit,
  cloud: Cloud,
) -> List<List<Int>> {
  var open = List<List<Int>>()
  for border in holes {
    var obstacles = List<Triangle>()
    is_closed = border.size <= limit and match way {
      :as_it_is => fill(edit patchwork, border, none, edit obstacles, cloud)
      :widened => widen_and_fill(edit patchwork, border, limit, edit obstacles, cloud)
    }

    if not is_closed { open.push(border) }
  }

  open
}

// Gives up the border's first point, by index, that lets the hole be filled. Says whether one did.
fn widen_and_fill(
  edit patchwork: Patchwork,
  border: [Int],
  limit: Limit,
  edit obstacles: List<Triangle>,
  cloud: Cloud,
) -> Bool {
  for at in List.filled_by(border.size, at => at).sorted_by(at => border[at]) {
    wider = widened(border, at, patchwork.faces_at(border[at])) else continue
    if 3 <= wider.size <= limit
        and Set.of(wider).size == wider.size
        and fill(edit patchwork, wider, border[at], edit obstacles, cloud) {
      return true
    }
  }

  false
}

// Returns the border that's left if the point border[at] and its faces are taken away. It's none
// unless they form one fan, which they don't where holes touch.
fn widened(border: [Int], at: Int, take faces: List<Face>) -> List<Int>? {
  point = border[at]

  // The rest of the border runs from one side of the fan to the other, and its far edges lead back.
  var wider = border[at + 1..] + border[..at], here = wider[wider.size - 1]
  while faces.find_where(face => face.has_edge(point, here)) is some(found) {
    decreases faces.size

    face = faces.remove(found)
    here = if face.a == point { face.c } else if face.b == point { face.a } else { face.b }
    wider.push(here)
  }

  if faces.is_empty() and wider.pop() == wider.first() { wider } else { none }
}

// If the border has a filling once `without` is given up, does both. Says whether it had one. The
// obstacles are faces that were in the way of earlier tries at this hole, and so probably still
// are.
fn fill(
  edit patchwork: Patchwork,
  border: [Int],
  without: Int?,
  edit obstacles: List<Triangle>,
  cloud: Cloud,
) -> Bool {
  var bounds = bounds_of(cloud.points[border[0]].position)
  for point in border {
    bounds = bounds.joined(bounds_of(cloud.points[point].position))
  }

  near = patchwork.faces_near(bounds, without, cloud)
  obstacles.retain(obstacle => patchwork.would_keep(obstacle.face, without))
  found = filling.find(border, cloud.points, near, edit obstacles, face => {
    patchwork.has_room_for(face, without)
  })

  faces = found else return false
  if without is some(point) { patchwork.give_up(point) }
  patchwork.add(faces, cloud)
  true
}
