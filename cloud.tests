import random
import vectors { vec3 }
import ./shapes { facing_up }

fn on_line(xs: [F64]) -> List<Point> {
  xs.map(x => Point { position: vec3(x, 0.0, 0.0), normal: vec3(0.0, 0.0, 1.0) })
}

fn Cloud.kept(self) -> List<Int> { @tree.entries.map(entry => entry.index).sorted() }

test "a position has to be finite and in range" {
  var points = on_line([0.0, -1e100, 1e100])
  expect Cloud.new(points) succeeds
  points[1].position.y = each(0.0 / 0.0, F64.infinity(), -1.1e100)
  expect Cloud.new(points) fails :bad_position(1)
}

test "a normal has to point somewhere" {
  var points = on_line([0.0, 1.0, 2.0])
  points[2].normal = each(Vector.zero(), vec3(1.0, 0.0 / 0.0, 0.0), vec3(1.0, 0.0, F64.infinity()))
  expect Cloud.new(points) fails :bad_normal(2)
}

test "of the points at one position, only the first is kept" {
  expect Cloud.new(on_line([1.0, 0.0, 1.0, 2.0, 1e-16, 1.0000000000000002])).kept() == [0, 1, 3]
}

test "positions are the same within 1e-14 of their size, or of the median's, or within 1e-100" {
  (start, limit) = each((2.0, 2e-14), (0.0, 2e-14), (1e6, 1e-8))
  others = [facing_up(-2.0, 0.0), facing_up(0.0, -2.0), facing_up(0.0, 0.0, -2.0)]
  expect Cloud.new(on_line([start, start + 0.9 * limit]) + others).kept() == [0, 2, 3, 4]
  expect Cloud.new(on_line([start, start + 1.1 * limit]) + others).kept() == [0, 1, 2, 3, 4]
  expect Cloud.new(on_line([0.0, 0.9e-100, -1.1e-100])).kept() == [0, 2]
}

test "a point is kept if the only one that it repeats was left out" {
  expect Cloud.new(on_line([0.0, 0.9e-100, 1.8e-100])).kept() == [0, 2]
}

test "close points are kept apart, even far from the origin or beside a stray" {
  expect Cloud.new(on_line([6e6, 6e6 + 1e-6, 6e6 + 2e-6])).kept() == [0, 1, 2]
  expect Cloud.new(on_line([0.0, 1e-9, 2e-9, 1e30])).kept() == [0, 1, 2, 3]
}

test "the spacing ignores repeats and strays" {
  expect Cloud.new(on_line([0.0, 0.0, 2.0, 2.0, 4.0, 4.0, 1000.0])).spacing == 2.0
  expect Cloud.new(on_line([5.0, 5.0])).spacing is none
  expect Cloud.new([]).spacing is none
}

test "a site's neighbors are within the ball's diameter" {
  cloud = Cloud.new(on_line([0.0, 1.0, 2.0, 2.001]))
  var near = List<Site>()
  cloud.find_near(cloud.site(0), 1.0, edit near)
  expect near.map(site => site.index).sorted() == [1, 2]
}

type Digits = Int where -30 <= it <= 99

// The sizes are so uneven that the median decides which points are repeats. Any of them may then be
// given many more times, as a scanner's placeholder is, whether that's far off or at the origin.
test "how often a position is given changes neither the points that are kept nor the spacing" (
  digits: List<Digits>,
  seed: u32,
) {
  var rng = random.new(u64(seed))
  xs = [0.0] + digits.map(power => F64(10.0).powi(power) * (rng.float() - 0.5))
  again = rng.choice(xs) else panic("there's a position")
  once = Cloud.new(on_line(xs))
  often = Cloud.new(on_line(xs + List.filled(rng.below(3 * xs.size), again)))
  expect often.kept() == once.kept() and often.spacing == once.spacing
}

test "a position is the same one whatever its normal, and whichever sign its zeros have" {
  far = [
    facing_up(1e38, 0.0),
    facing_up(1e38, -0.0),
    Point { ..facing_up(1e38, 0.0), normal: vec3(1.0, 0.0, 0.0) },
  ]
  expect Cloud.new(on_line([0.0, 1.0]) + far).kept() == [0, 1, 2]
}

test "far points still decide what's a repeat if they're half of the different positions" {
  expect Cloud.new(on_line([0.0, 1.0, 2.0, 1e38, 2e38])).kept() == [0, 1, 2, 3, 4]
  expect Cloud.new(on_line([0.0, 1.0, 2.0, 1e38, 2e38, 3e38])).kept() == [0, 3, 4, 5]
}

test "points that are left out still count toward the median" {
  points = on_line([0.0, 1.0, 2.0, 1e38, 1.000000000000001e38, 1.000000000000002e38])
  expect Cloud.new(points).left_out() == [1, 2, 4, 5]
  expect Cloud.new(points[..4]).left_out().is_empty()
}
