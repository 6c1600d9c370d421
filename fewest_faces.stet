// The caller's number for dropping specks.

// The fewest faces that a piece may have. It's checked as it's made, so the calls that take one
// have no new way to fail.
pub type FewestFaces { pub readonly count: Int }
  claim @count >= 0

pub const no_dropping = FewestFaces { count: 0 }

// The fewest faces can't be negative.
pub data BadFewest { fewest: Int }

BadFewest is Shown {
  fn text(self) -> Text { "the fewest faces, {@fewest}, isn't a number of 0 or more" }
}

pub fn FewestFaces.new(count: Int) -> FewestFaces fails BadFewest {
  claim succeeds == (count >= 0)
  claim if succeeds { result.count == count }
  claim terminates
  claim never panics

  if count < 0 { fail BadFewest { fewest: count } }
  FewestFaces { count }
}
