// The order of the notebook's lines, and of the gaps that removed ones have left among them. It's
// saved with the notebook, so a gap keeps its place whichever tab changes the lines round it.
import json { Json }

// A line keeps its number whatever is typed on it, and a newer line has a higher one. `removal`
// tells apart the gaps of a line that's removed more than once.
pub data Gap is Json { number: Int, removal: Int }
pub type Place = line(Int) | gap(Gap)
pub Place is Json

// Any lines after those that are listed are numbered on from `next`. So a line that's added at the
// end needs no change here, and nor does a notebook that was saved without places. Methods that
// change the order take the `count` of lines that the notebook has beforehand.
pub type Places { listed: List<Place> = [], next: Int = 0 }
pub Places is Json

pub fn Places.new() -> Places { Places {} }

fn numbers_in(places: [Place]) -> List<Int> {
  places.filter_map(place => if place is :line(number) { some(number) } else { none })
}

pub fn Places.number_at(self, position: Int) -> Int {
  numbers = numbers_in(@listed)
  numbers.get(position) else (@next + position - numbers.size)
}

fn Place.number(self) -> Int {
  match self {
    :line(number) => number
    :gap(gap) => gap.number
  }
}

fn Places.take_number(edit self) -> Int {
  @next += 1
  @next - 1
}

fn Places.list_all(edit self, count: Int) {
  // A notebook that was edited by hand may have more places than lines.
  if numbers_in(@listed).size > count { @listed.clear() }
  for _ in numbers_in(@listed).size..count { @listed.push(:line(@take_number())) }
}

// Turns the line at this position into a gap.
pub fn Places.leave(edit self, position: Int, count: Int) -> Gap {
  @list_all(count)
  gap = Gap { number: numbers_in(@listed)[position], removal: @take_number() }
  at = @listed.find(:line(gap.number)) else panic("it was just listed")
  @listed[at] = :gap(gap)
  gap
}

// Returns the position to put the line back at. If its gap has gone, as it does in a clear, that's
// before the first line that's newer.
pub fn Places.fill(edit self, gap: Gap, count: Int) -> Int {
  @list_all(count)
  own = @listed.find(:gap(gap))
  at = own else @listed.find_where(place => place.number() > gap.number) else @listed.size
  line = @readmit(gap.number)
  if own is none { @listed.insert(at, line) } else { @listed[at] = line }
  numbers_in(@listed[..at]).size
}

// Returns the places as they were, gaps and all.
pub fn Places.clear(edit self, count: Int) -> Places {
  @list_all(count)
  replace(edit self, Places { next: @next })
}

pub fn Places.restore(edit self, cleared: Places, count: Int) {
  @list_all(count)
  @next = max(@next, cleared.next)
  earlier = cleared.listed.map(it => if it is :line(number) { @readmit(number) } else { it })
  @listed = earlier + @listed
}

// The numbering starts again if what's saved is damaged, so another line may have this number.
fn Places.readmit(edit self, number: Int) -> Place {
  @next = max(@next, number + 1)
  :line(if @listed.has(:line(number)) { @take_number() } else { number })
}
