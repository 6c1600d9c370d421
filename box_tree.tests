import random
import vectors { vec3 }

fn box_at(x: Int, y: Int, width: Int = 0) -> Bounds {
  Bounds { low: vec3(F64(x), F64(y), 0.0), high: vec3(F64(x + width), F64(y + width), 0.0) }
}

test "a search comes to just the added items that are near, in order, and stops at a wanted one" (
  size: u8,
  seed: u32,
) {
  var rng = random.new(u64(seed)), tree = BoxTree.new(size), near = List<Size>()
  around = box_at(rng.below(9), rng.below(9), rng.below(9))
  for place in 0..Int(size) {
    if rng.below(3) == 0 { continue }
    bounds = box_at(rng.below(20), rng.below(20), rng.below(3))
    tree.add(place, bounds)
    if bounds.meets(around) { near.push(place) }
  }

  expect tree.find_all(box => box.meets(around), _ => true) == near
  expect tree.find_all(box => box.meets(around), place => place % 3 == 0)
    == near.filter(place => place % 3 == 0)
  expect tree.find(box => box.meets(around), _ => false) is none
  expect tree.find(box => box.meets(around), place => place % 3 == 0)
    == near.first_where(place => place % 3 == 0)
}

test "a search finds the one near item in a long row" {
  var tree = BoxTree.new(10_000)
  for place in 0..10_000 { tree.add(place, box_at(place, 0)) }
  wanted = each(0, 4095, 4096, 9999)
  expect tree.find(box => box.meets(box_at(wanted, 0)), _ => true) == wanted
}
