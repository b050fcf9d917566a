// The lines that she has looked up, which are kept because a writer can take days to reply.
import json { Json }
import ./entry { Entry, is_unfinished, sample }
import ./places { Gap, Places }

// `open` is the position of the entry that's on the desk. Another tab may have changed the notebook
// since this one drew it, so a change to a line says what she had `seen` there.
pub type Notebook {
  pub readonly entries: List<Entry>,
  pub readonly open: Int = 0,
  places: Places = Places(),
} where 0 <= open < entries.size

pub Notebook is Json

pub fn Notebook.new(first: Entry) -> Notebook { Notebook { entries: [first] } }

// This changes just when another line is opened.
pub fn Notebook.open_number(self) -> Int { @places.number_at(@open) }

// Finds a line that she clicked. The position tells apart lines that are alike.
fn Notebook.locate(self, seen: Entry, seen_at: Int) -> Int? {
  if @entries.get(seen_at) == seen { seen_at } else { try @entries.find(seen) }
}

// The open line as a tab shows it: at its position among `count` lines, of which `alike` are
// identical to it, counting itself.
pub data Sighting { entry: Entry, at: Int, count: Int, alike: Int } where 0 <= at < count

pub fn Notebook.sight_open_line(self) -> Sighting {
  entry = @entries[@open]
  Sighting { entry, at: @open, count: @entries.size, alike: @count_alike(entry) }
}

fn Notebook.count_alike(self, entry: Entry) -> Int { @entries.count(other => other == entry) }

// Finds the line that she's working on. Returns none if another tab has changed or removed it.
fn Notebook.find_again(self, seen: Sighting) -> Int? {
  // A removal may have moved her line, but the notebook's open position will have moved with it.
  if @entries.size < seen.count { return @locate(seen.entry, @open) }

  // If hers has been changed, those that are still alike are other lines.
  if @entries[seen.at] != seen.entry and @count_alike(seen.entry) < seen.alike { return none }
  @locate(seen.entry, seen.at)
}

// Every change to a line's words or answers comes through here.
pub fn Notebook.revise(edit self, seen: Sighting, revised: Entry) {
  spec before = old @entries
  claim @entries[@open] == revised

  // Nothing is written over, except the one line that she was looking at.
  claim every at, entry in before {
    @entries[at] == entry or (at == @open and entry == seen.entry)
  }

  // Of lines that are alike, hers is the one where she saw it. After a removal, it's the open one.
  spec has_shrunk = before.size < seen.count
  spec expected_at = if has_shrunk { old @open } else { seen.at }
  spec is_in_place = before[expected_at] == seen.entry
  claim if is_in_place { @open == expected_at }

  // If her line has been changed or removed meanwhile, her version is added after the others.
  // With no removal, that includes a line that's not in its place, when fewer are like it.
  spec are_fewer_alike = before.count(entry => entry == seen.entry) < seen.alike
  claim if not before.has(seen.entry) or (not has_shrunk and not is_in_place and are_fewer_alike) {
    @entries == before + [revised] and @open == before.size
  } else {
    @entries.size == before.size
  }

  if @find_again(seen) is some(at) {
    @entries[at] = revised
    @open = at
  } else {
    @entries.push(revised)
    @open = @entries.size - 1
  }
}

pub fn Notebook.turn_to(edit self, seen: Entry, seen_at: Int) {
  claim @entries == old @entries
  claim if @entries.has(seen) { @entries[@open] == seen } else { @open == old @open }
  claim if @entries.get(seen_at) == seen { @open == seen_at }

  if @locate(seen, seen_at) is some(at) { @open = at }
}

pub fn Notebook.turn_to_blank(edit self) {
  claim @entries[@open] == Entry {}
  claim every at, entry in old @entries { @entries[at] == entry }

  // A blank line at the end gives way to the new one, which follows any gaps after it.
  if @entries.last() == Entry {} { _ = @places.take_out(edit @entries, @entries.size - 1) }
  @entries.push(Entry {})
  @open = @entries.size - 1
}

// Goes to the next line that still has a question, wrapping round as far as the open one itself.
pub fn Notebook.turn_to_unfinished(edit self) {
  claim @entries == old @entries
  claim if @entries.any(is_unfinished) {
    is_unfinished(@entries[@open])
  } else {
    @open == old @open
  }

  // It passes over none on the way.
  spec start = old @open
  claim every at, entry in @entries {
    if (if start < @open { start < at < @open } else { start < at or at < @open }) {
      not is_unfinished(entry)
    }
  }

  if @entries[@open + 1..].find_where(is_unfinished) is some(passed) {
    @open += passed + 1
  } else if @entries.find_where(is_unfinished) is some(at) {
    @open = at
  }
}

pub fn Notebook.add(edit self, added: [Entry]) {
  spec before = old @entries
  spec is_unused = before.size == 1 and (before[0] == Entry {} or before[0] == sample)
  claim if added.is_empty() {
    identical(self, old self)
  } else if is_unused {
    @entries == added and @open == 0
  } else {
    @entries == before + added and @open == before.size
  }

  if added.is_empty() { return }
  if @entries == [Entry {}] or @entries == [sample] { _ = @places.take_out(edit @entries, 0) }
  @open = @entries.size
  @entries.extend(added)
}

// Undo needs just the gap. `at` is where the line was, and is only for the claims and the tests.
pub data Removal { at: Int, gap: Gap }

// The only entry can't be removed, since the desk always has one.
pub fn Notebook.remove(edit self, seen: Entry, seen_at: Int) -> Removal? {
  spec before = old @entries
  claim (result is none) == (before.size == 1 or not before.has(seen))
  claim if result is some(Removal { at, .. }) {
    before.get(at) == seen and @entries == before[..at] + before[at + 1..]
  } else {
    identical(self, old self)
  }

  if @entries.size == 1 { return none }
  at = try @locate(seen, seen_at)
  if at < @open or @open == @entries.size - 1 { @open -= 1 }
  Removal { at, gap: @places.take_out(edit @entries, at) }
}

// Undoes a removal. It returns the line's position, which is only for the claim and the tests.
pub fn Notebook.put_back(edit self, entry: Entry, gap: Gap) -> Int {
  claim @entries[@open] == old @entries[@open]
  spec before = old @entries
  claim 0 <= result <= before.size and @entries == before[..result] + [entry] + before[result..]

  at = @places.put_back(edit @entries, entry, gap)
  if at <= @open { @open += 1 }
  at
}

// Returns the notebook as it was.
pub fn Notebook.clear(edit self) -> Notebook {
  claim @entries == [Entry {}] and result.entries == old @entries and result.open == old @open

  (entries, places) = @places.take_out_all(edit @entries)
  @entries.push(Entry {})
  Notebook { entries, open: replace(edit @open, 0), places }
}

// Undoes a clear. Whatever she has written since comes after the cleared lines, and stays open.
pub fn Notebook.restore(edit self, cleared: Notebook) {
  spec since = old @entries
  claim if since == [Entry {}] {
    @entries == cleared.entries and @open == cleared.open
  } else {
    @entries == cleared.entries + since and @open == cleared.entries.size + old @open
  }

  is_blank = @entries == [Entry {}]
  @places.put_back_all(edit @entries, cleared.entries, cleared.places)
  if is_blank {
    @open = cleared.open
    _ = @places.take_out(edit @entries, cleared.entries.size)
  } else {
    @open += cleared.entries.size
  }
}

pub fn Notebook.notes(self) -> List<Text> { @entries.filter_map(entry => entry.note()) }

// The list is divided above each line whose Where isn't that of the line before.
pub fn Notebook.divider_above(self, at: Int) -> Text? {
  location = @entries[at].cue.location.trim()
  previous = if at == 0 { "" } else { @entries[at - 1].cue.location.trim() }
  if location == previous { return none }
  if location.is_empty() { "No page or panel" } else { location }
}
