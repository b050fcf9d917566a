// The gaps that removed lines have left in the notebook, so that they can go back in any order.

// A line's place is the position that it would have if no line had been removed.
pub type Gaps { places: List<Int> }

pub fn Gaps.new() -> Gaps { Gaps { places: [] } }

// Returns the place of the line that has just gone from this position.
pub fn Gaps.leave(edit self, position: Int) -> Int {
  var place = position
  for gap in @places.sorted() {
    if gap <= place { place += 1 }
  }

  @places.push(place)
  place
}

// Returns the position to put the line back at.
pub fn Gaps.fill(edit self, place: Int) -> Int {
  @places.retain(gap => gap != place)
  place - @places.count(gap => gap < place)
}
