// What `cut` needs for its claim to hold whatever the lengths are: a check of its loops, and others
// to fall back on. Neither decides a border.

part of loops

fn are_checked_loops_of(loops: [List<Int>], walk: [Int]) -> Bool {
  claim if result { are_loops_of(loops, walk) }
  claim never panics

  var edges = List<(Int, Int)>()
  for at, ring in loops {
    invariant every done in loops[..at] { is_simple(done) }
    invariant every from: Int, to: Int {
      edges.count_of((from, to)) == times_along(loops[..at], from, to)
    }

    if not is_loop(ring) { return false }
    edges += edges_around(ring)
  }

  edges.sorted() == edges_around(walk).sorted()
}

// Cuts off a loop wherever the walk comes back to a point.
fn cut_for_proof(walk: [Int]) -> List<List<Int>> {
  proved require walk.size > 0

  claim are_loops_of(result, walk)
  claim never panics

  var loops = List<List<Int>>(), trail = List<Int>()
  for at, point in walk {
    invariant every ring in loops { is_simple(ring) }
    invariant trail.all_distinct(point => point) and trail.first() == walk[..at].first()
    invariant every from: Int, to: Int {
      next = walk.get(at) else walk[0]
      times_along(loops, from, to) + steps(trail, next).count_of((from, to))
        == steps(walk[..at], next).count_of((from, to))
    }

    if trail.find(point) is some(place) {
      proof steps_split(trail, place, point)
      loops.push(trail.split_off(place))
    }

    trail.push(point)
  }

  loops + [trail]
}
