// Closes a surface's holes with faces that need no ball.

import ./cloud { Cloud }
import ./contact { bounds_of }
import ./filling
import ./geometry { Face }
import ./patchwork { Patchwork }

// The most points that a border may have, if its hole is to be closed.
pub type Limit = Int where 3 <= it <= 100

// A limit has to be from 3 to 100.
pub data BadLimit { limit: Int }

BadLimit is Shown {
  fn text(self) -> Text { "the limit {@limit} isn't a number of points from 3 to 100" }
}

pub fn check_limit(limit: Int) -> Limit fails BadLimit {
  Limit.of(limit) else fail BadLimit { limit }
}

// Tries each hole in order, and returns those that stay.
pub fn close_holes(
  edit patchwork: Patchwork,
  holes: [List<Int>],
  limit: Limit,
  cloud: Cloud,
) -> List<List<Int>> {
  var open = List<List<Int>>()
  for border in holes {
    if border.size <= limit and filling_for(border, patchwork, cloud) is some(faces) {
      patchwork.add(faces, cloud)
    } else {
      open.push(border)
    }
  }

  open
}

fn filling_for(border: [Int], patchwork: Patchwork, cloud: Cloud) -> List<Face>? {
  var bounds = bounds_of(cloud.points[border[0]].position)
  for point in border {
    bounds = bounds.joined(bounds_of(cloud.points[point].position))
  }

  near = patchwork.faces_near(bounds, cloud)
  filling.find(border, cloud.points, near, face => patchwork.has_room_for(face))
}
