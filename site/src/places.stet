// The order of the notebook's lines, and of the gaps that removed ones have left among them. It's
// saved with the notebook, so a gap keeps its place whichever tab changes the lines round it.
//
// A method that's given the `lines` to edit changes them and their places together. The notebook
// takes lines out and puts them back in no other way.
import json { Json }
import ./entry { Entry }

// A line keeps its number whatever is typed on it, and a newer line has a higher one. `removal`
// tells apart the gaps of a line that's removed more than once.
pub data Gap is Json { number: Int, removal: Int }
pub type Place = line(Int) | gap(Gap)
pub Place is Json

// Lines and removals take their numbers from one series. Neither needs them to be consecutive, and
// saved notebooks have just the one counter.
//
// Any lines after those that are listed are numbered on from `next_serial`. So a line that's added
// at the end needs no change here, and nor does a notebook that was saved without places.
pub type Places { listed: List<Place> = [], next_serial: Int = 0 }
pub Places is Json { next_serial as "next" }

pub fn Places.new() -> Places { Places {} }

fn numbers_in(places: [Place]) -> List<Int> {
  places.filter_map(place => if place is :line(number) { some(number) } else { none })
}

pub fn Places.number_at(self, position: Int) -> Int {
  numbers = numbers_in(@listed)
  numbers.get(position) else (@next_serial + position - numbers.size)
}

fn Place.number(self) -> Int {
  match self {
    :line(number) => number
    :gap(gap) => gap.number
  }
}

fn Places.take_serial(edit self) -> Int {
  @next_serial += 1
  @next_serial - 1
}

fn Places.list_all(edit self, lines: [Entry]) {
  // A notebook that was edited by hand may have more places than lines.
  if numbers_in(@listed).size > lines.size { @listed.clear() }
  for _ in numbers_in(@listed).size..lines.size { @listed.push(:line(@take_serial())) }
}

// The line at this position goes, and leaves a gap.
pub fn Places.take_out(edit self, edit lines: List<Entry>, position: Int) -> Gap {
  @list_all(lines)
  gap = Gap { number: numbers_in(@listed)[position], removal: @take_serial() }
  at = @listed.find(:line(gap.number)) else panic("it was just listed")
  @listed[at] = :gap(gap)
  _ = lines.remove(position)
  gap
}

// The line fills its gap, and this returns its position. If the gap has gone, as it does in a
// clear, the line goes before the first that's newer.
pub fn Places.put_back(edit self, edit lines: List<Entry>, line: Entry, gap: Gap) -> Int {
  @list_all(lines)
  own = @listed.find(:gap(gap))
  at = own else @listed.find_where(place => place.number() > gap.number) else @listed.size
  place = @readmit(gap.number)
  if own is none { @listed.insert(at, place) } else { @listed[at] = place }
  position = numbers_in(@listed[..at]).size
  lines.insert(position, line)
  position
}

// All the lines go. Returns them, and their places as they were, gaps and all.
pub fn Places.take_out_all(edit self, edit lines: List<Entry>) -> (List<Entry>, Places) {
  @list_all(lines)
  (replace(edit lines, []), replace(edit self, Places { next_serial: @next_serial }))
}

// The cleared lines and their places go before all that are here now.
pub fn Places.put_back_all(edit self, edit lines: List<Entry>, cleared: [Entry], theirs: Places) {
  @list_all(lines)
  @next_serial = max(@next_serial, theirs.next_serial)
  earlier = theirs.listed.map(it => if it is :line(number) { @readmit(number) } else { it })
  @listed = earlier + @listed
  lines = cleared + lines
}

// The numbering starts again if what's saved is damaged, so another line may have this number.
fn Places.readmit(edit self, number: Int) -> Place {
  @next_serial = max(@next_serial, number + 1)
  :line(if @listed.has(:line(number)) { @take_serial() } else { number })
}
