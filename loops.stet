// Cuts a walk that passes a point twice into loops, which are the borders of holes that touch.
//
// Such a walk can often be cut into loops in more than one way. The loop of least length goes
// first, since that's the likeliest to be a gap, and nothing here depends on how the points are
// numbered.

part proofs/loops

import ./geometry { Point }
import ./rings { edges_around, is_among, is_simple, sides, steps, steps_split, times_along }

// Whether the loops run along just the walk's edges, and none passes a point twice.
pub spec fn are_loops_of(loops: [List<Int>], walk: [Int]) -> Bool {
  (every ring in loops { is_simple(ring) }) and every from: Int, to: Int {
    times_along(loops, from, to) == sides(walk).count_of((from, to))
  }
}

// Returns the borders that a closed walk makes.
pub fn cut(take walk: List<Int>, points: [Point]) -> List<List<Int>> {
  proved require walk.size > 0 and is_among(walk, points.size)

  claim are_loops_of(result, old walk)
  claim terminates
  claim never panics

  if is_loop(walk) { return [walk] }
  loops = cut_shortest_first(walk, points)

  // The other branch is only here for the proof, and no walk is known to take it. That the loops
  // above are right depends on how their lengths are rounded, which is tested but isn't proved.
  if are_checked_loops_of(loops, walk) { loops } else { cut_for_proof(walk) }
}

fn is_loop(ring: [Int]) -> Bool {
  claim if result { is_simple(ring) }

  ring.size > 0 and Set.of(ring).size == ring.size
}

// A stretch of a walk that ends where it began. It has `count` edges, and the first of them leaves
// walk[first]. It may run on past the end of the list, and its length includes any loops within it.
type Stretch { first: Size, count: Size, length: F64 }

// Cuts off each stretch in turn, from the shortest up, unless it has lost its first or last edge.
// Any loops within it are shorter and have gone, so what's left of it passes no point twice.
fn cut_shortest_first(take walk: List<Int>, points: [Point]) -> List<List<Int>> {
  proved require is_among(walk, points.size)

  claim terminates
  claim never panics

  start_by_position(edit walk, points)

  // For an edge that's been cut off, how many edges from there on are known to have been.
  var gone = List<Size>.filled(walk.size, 0), rings = List<List<Int>>()
  for stretch in stretches(walk, points).sorted_by(stretch => (stretch.length, stretch.count)) {
    Stretch { first, count, .. } = stretch
    if gone[first] > 0 or gone[(first + count - 1) % walk.size] > 0 { continue }

    var ring = List<Int>(), step = 0
    while step < count {
      decreases count - step

      at = (first + step) % walk.size
      if gone[at] == 0 {
        ring.push(walk[at])
        gone[at] = 1
      }

      step += gone[at]
    }

    gone[first] = count
    rings.push(ring)
  }

  rings
}

// Turns the walk to start at an edge that's chosen by position alone. Then its lengths are rounded
// the same way, and its ties go the same way, wherever it was entered.
fn start_by_position(edit walk: List<Int>, points: [Point]) {
  proved require is_among(walk, points.size)

  claim is_among(walk, points.size)
  claim never panics

  edges = List.filled_by(walk.size, at => {
    (from, to) = (points[walk[at]].position, points[walk[(at + 1) % walk.size]].position)
    (from.x, from.y, from.z, to.x, to.y, to.z)
  })

  if edges.find_min_by(edge => edge) is some(first) { walk.rotate_left(first) }
}

// Returns the stretch from each visit of a point to each other visit of it.
fn stretches(walk: [Int], points: [Point]) -> List<Stretch> {
  proved require is_among(walk, points.size)

  claim every stretch in result { stretch.first < walk.size and stretch.count > 0 }
  claim never panics

  // Each point's visits so far, as their places in the walk and their distances from its start.
  var visits = Map<Int, List<(Size, F64)>>(), distance = 0.0
  lengths = List.filled_by(walk.size, at => {
    (points[walk[(at + 1) % walk.size]].position - points[walk[at]].position).length()
  })

  total = lengths.sum()
  var found = List<Stretch>()
  for at, point in walk {
    invariant every stretch in found { stretch.first < walk.size and stretch.count > 0 }
    invariant every _, listed in visits {
      every visit in listed { visit.0 < at }
    }

    edit earlier = visits.get_or_insert(point, [])
    for (first, before) in earlier {
      invariant every stretch in found { stretch.first < walk.size and stretch.count > 0 }

      count = at - first
      found.push(Stretch { first, count, length: distance - before })
      found.push(Stretch { first: at, count: walk.size - count, length: total - distance + before })
    }

    earlier.push((at, distance))
    distance += lengths[at]
  }

  found
}
