// Finds the items of a list by where they are. Each box holds a run of the items, so nothing has to
// be sorted, but a search is only quick if those that are close in the list tend to be close in
// space.

import ./bounds { Bounds, nowhere }

// Each box is for 2^shift places in the list.
type Level { shift: Shift, boxes: List<Bounds> }
type Shift = Int where 0 <= it <= 58

// The first level has a box for each place, and each box of the next has four of those in it.
pub type BoxTree { pub readonly size: Size, levels: List<Level> }
  claim @levels.size > 0
  claim every level in @levels { @size >> level.shift < level.boxes.size }

// Returns a tree for a list of this size, with none of its items added.
pub fn BoxTree.new(size: Size) -> BoxTree {
  claim result.size == size
  claim terminates
  claim never panics

  var levels = List<Level>(), shift = 0
  loop {
    decreases 58 - shift

    levels.push(Level { shift, boxes: List.filled((size >> shift) + 1, nowhere) })
    if size >> shift < 4 { return BoxTree { size, levels } }
    shift += 2
  }
}

// Records that the item at this place is within these bounds.
pub fn BoxTree.add(edit self, place: Size, bounds: Bounds) {
  proved require place < @size

  claim @size == old @size
  claim never panics

  for edit level in @levels {
    edit box = level.boxes[place >> level.shift]
    box = box.joined(bounds)
  }
}

// Returns the first place whose item is wanted, of those whose bounds are near. A box has to count
// as near if any box within it does, and `nowhere` mustn't.
pub fn BoxTree.find(
  self,
  is_near: pure fn(Bounds) -> Bool,
  is_wanted: pure fn(Size) -> Bool,
) -> Size? {
  var from = 0
  while @next_near(from, is_near) is some(place) {
    decreases @size - from

    if is_wanted(place) { return place }
    from = place + 1
  }

  none
}

// The same, but returns every such place, in order.
pub fn BoxTree.find_all(
  self,
  is_near: pure fn(Bounds) -> Bool,
  is_wanted: pure fn(Size) -> Bool,
) -> List<Size> {
  claim every place in result { place < @size }

  var from = 0, found = List<Size>()
  while @next_near(from, is_near) is some(place) {
    decreases @size - from

    if is_wanted(place) { found.push(place) }
    from = place + 1
  }

  found
}

// Returns the first place from this one on whose bounds are near.
fn BoxTree.next_near(self, from: Size, is_near: pure fn(Bounds) -> Bool) -> Size? {
  claim if result is some(place) { from <= place < @size }

  var place: Int = from, height = @height_at(from)
  while place < @size {
    decreases (@size - place, height)

    level = @levels[height]
    if is_near(level.boxes[place >> level.shift]) {
      if height == 0 { return place }
      height -= 1
    } else {
      place += 1 << level.shift
      height = @height_at(place)
    }
  }

  none
}

// Returns the level of the largest box that starts at this place.
fn BoxTree.height_at(self, place: Int) -> Int {
  min(Int(u64(place).trailing_zeros()) / 2, @levels.size - 1)
}
