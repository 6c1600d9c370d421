// Shares out the edges of holes that touch, where following the turns would pass a point twice.
//
// Such a walk can often be cut into loops in more than one way. The loop of least length goes
// first, since that's the likeliest to be a gap, and nothing here depends on how the points are
// numbered.

import ./geometry { Point }
import ./junctions { Turns, are_at_points }

// Returns turns that lead around the same edges, in loops that pass no point twice.
pub fn untangle(take turns: Turns, points: [Point]) -> Turns {
  proved require are_at_points(turns, points.size)

  claim terminates
  claim never panics

  var untangled = Turns()
  for start in turns.keys() {
    invariant are_at_points(turns, points.size)

    var walk = List<Int>(), edge = start
    while turns.swap_remove(edge) is some(next) {
      decreases turns.size

      walk.push(edge.1)
      edge = (edge.1, next)
    }

    for ring in cut(walk, points) {
      for at, here in ring {
        untangled[(ring[(at - 1).floor_mod(ring.size)], here)] = ring[(at + 1) % ring.size]
      }
    }
  }

  untangled
}

// A stretch of a walk that ends where it began. It has `count` edges, and the first of them leaves
// walk[first]. It may run on past the end of the list, and its length includes any loops within it.
type Stretch { first: Size, count: Size, length: F64 }

// Cuts off each stretch in turn, from the shortest up, unless it has lost its first or last edge.
// Any loops within it are shorter and have gone, so what's left of it passes no point twice.
fn cut(take walk: List<Int>, points: [Point]) -> List<List<Int>> {
  proved require every point in walk { 0 <= point < points.size }

  claim terminates
  claim never panics

  if Set.of(walk).size == walk.size { return [walk] }
  start_by_position(edit walk, points)

  // For an edge that's been cut off, how many edges from there on are known to have been.
  var gone = List<Size>.filled(walk.size, 0), rings = List<List<Int>>()
  for stretch in stretches(walk, points).sorted_by(stretch => (stretch.length, stretch.count)) {
    Stretch { first, count, .. } = stretch
    if gone[first] > 0 or gone[(first + count - 1) % walk.size] > 0 { continue }

    var ring = List<Int>(), step = 0
    while step < count {
      decreases count - step

      at = (first + step) % walk.size
      if gone[at] == 0 {
        ring.push(walk[at])
        gone[at] = 1
      }

      step += gone[at]
    }

    gone[first] = count
    rings.push(ring)
  }

  rings
}

// Turns the walk to start at an edge that's chosen by position alone. Then its lengths are rounded
// the same way, and its ties go the same way, wherever it was entered.
fn start_by_position(edit walk: List<Int>, points: [Point]) {
  proved require every point in walk { 0 <= point < points.size }

  claim every point in walk { 0 <= point < points.size }
  claim never panics

  edges = List.filled_by(walk.size, at => {
    (from, to) = (points[walk[at]].position, points[walk[(at + 1) % walk.size]].position)
    (from.x, from.y, from.z, to.x, to.y, to.z)
  })

  if edges.find_min_by(edge => edge) is some(first) { walk.rotate_left(first) }
}

// Returns the stretch from each visit of a point to each other visit of it.
fn stretches(walk: [Int], points: [Point]) -> List<Stretch> {
  proved require every point in walk { 0 <= point < points.size }

  claim every stretch in result { stretch.first < walk.size and stretch.count > 0 }
  claim never panics

  // Each point's visits so far, as their places in the walk and their distances from its start.
  var visits = Map<Int, List<(Size, F64)>>(), distance = 0.0
  lengths = List.filled_by(walk.size, at => {
    (points[walk[(at + 1) % walk.size]].position - points[walk[at]].position).length()
  })

  total = lengths.sum()
  var found = List<Stretch>()
  for at, point in walk {
    invariant every stretch in found { stretch.first < walk.size and stretch.count > 0 }
    invariant every _, listed in visits {
      every visit in listed { visit.0 < at }
    }

    edit earlier = visits.get_or_insert(point, [])
    for (first, before) in earlier {
      invariant every stretch in found { stretch.first < walk.size and stretch.count > 0 }

      count = at - first
      found.push(Stretch { first, count, length: distance - before })
      found.push(Stretch { first: at, count: walk.size - count, length: total - distance + before })
    }

    earlier.push((at, distance))
    distance += lengths[at]
  }

  found
}
