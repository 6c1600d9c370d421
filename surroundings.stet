// The faces near one hole, and what's known of which are in the way. All tries at the hole share
// it.
//
// A finely scanned patch can put a million faces there, and a wide hole tries some 100,000 faces of
// its own, many times over. So neither list is ever compared with all of the other.

import ./box_tree { BoxTree }
import ./contact { Triangle }
import ./geometry { Face, Point }
import ./probe { Axes, Probe }

// An obstacle is one of the triangles that a filling has run into.
pub type Surroundings {
  triangles: List<Triangle>,
  // The boxes of both trees are along these.
  axes: Axes,
  all: BoxTree,
  obstacles: BoxTree,
  is_obstacle: List<Bool>,
  // How many of the triangles aren't obstacles.
  pub readonly unhit: Size,
  // For a face that's been tried, an obstacle that it collides with.
  blockers: Map<Face, Face>,
  // The point whose faces count as gone, while its hole is widened.
  aside: Int? = none,
}
  claim @all.size == @triangles.size and @obstacles.size == @triangles.size
  claim @is_obstacle.size == @triangles.size and @unhit == @is_obstacle.count(is_so => not is_so)

// Triangles that are close in the list should tend to be close in space. The axes only affect the
// speed.
pub fn Surroundings.of(take triangles: List<Triangle>, axes: Axes) -> Surroundings {
  claim never panics

  var all = BoxTree.new(triangles.size)
  for at, triangle in triangles { all.add(at, axes.bounds_of(triangle)) }
  Surroundings {
    axes,
    all,
    obstacles: BoxTree.new(triangles.size),
    is_obstacle: List.filled(triangles.size, false),
    unhit: triangles.size,
    blockers: Map(),
    triangles,
  }
}

// Treats the faces at this point as gone, in place of any that were set aside before.
pub fn Surroundings.set_aside(edit self, point: Int) { @aside = point }

fn Surroundings.is_present(self, face: Face) -> Bool {
  not (@aside is some(point) and face.has_corner(point))
}

// Whether the face collides with an obstacle.
pub fn Surroundings.blocks(edit self, face: Face, points: [Point]) -> Bool {
  proved require face.is_within(points.size)

  claim @unhit == old @unhit
  claim never panics

  if @unhit == @triangles.size { return false }
  if @blockers.get(face) is some(known) and @is_present(known) { return true }

  probe = Probe.of(Triangle.of(face, points), @axes)
  found = @obstacles.find(box => probe.may_meet(box), at => @is_hit(at, probe))
  @blockers[face] = @triangles[found else return false].face
  true
}

// Makes an obstacle of each triangle that collides with one of these. Says whether any is new.
pub fn Surroundings.add_obstacles(edit self, filling: [Triangle]) -> Bool {
  claim if result { @unhit < old @unhit }
  claim never panics

  var is_any_new = false
  for triangle in filling {
    invariant @unhit + Int(is_any_new) <= old @unhit

    probe = Probe.of(triangle, @axes)
    hits = @all.find_all(box => probe.may_meet(box), at => @is_hit(at, probe))
    for at in hits {
      if @add_obstacle(at) { is_any_new = true }
    }
  }

  is_any_new
}

// Says whether it wasn't one already.
fn Surroundings.add_obstacle(edit self, at: Size) -> Bool {
  proved require at < @triangles.size

  claim @unhit + Int(result) == old @unhit and @triangles.size == old @triangles.size
  claim never panics

  if @is_obstacle[at] { return false }
  @obstacles.add(at, @axes.bounds_of(@triangles[at]))
  @is_obstacle[at] = true
  @unhit -= 1
  true
}

fn Surroundings.is_hit(self, at: Size, probe: Probe) -> Bool {
  @is_present(@triangles[at].face) and probe.collides_with(@triangles[at])
}
