// Where Undo puts lines back: first some examples, and then drawn moves against a model.
import json
import random
import test_tabs { BrowserTab, css, open_tab, wait }
import ./entry { Entry, sample }
import ./helpers {
  add_script, listed, open_line, open_with_lines, read_notebook, read_slip, script_of, undo, worded,
}
import ./notebook { Notebook }
import ./sample_scripts { awkward_script, guards_script, jonas_and_mara_script, lighthouse }

test "two removed lines come back in order, if the first to go is the first to be undone"
    with test_tabs {
  tab = open_with_lines(["A", "B", "C"])
  for _ in 0..2 { tab.click("Remove line 1") }
  undo(tab, 2)
  undo(tab, 1)
  expect tab.texts(css(".words")) == ["A", "B", "C"]
}

test "whichever lines are removed, and in whatever order that's undone, they keep their order"
    with test_tabs {
  set_time_limit(120s)
  wordings: List<Text> = ["A", "B", "C"]
  tab = open_with_lines(wordings)
  for first in 1..=3 {
    for second in 1..=2 {
      for toast in 1..=2 {
        tab.click("Remove line {first}")
        tab.click("Remove line {second}")
        undo(tab, toast)
        shown = tab.texts(css(".words"))
        expect shown.size == 2 and shown == shown.sorted()
        undo(tab, 1)
        expect tab.texts(css(".words")) == wordings
      }
    }
  }
}

test "a clear can be undone much later, and what she has typed since follows" with test_tabs {
  tab = open_tab("/")
  for script in [lighthouse, awkward_script] { add_script(tab, script) }

  before = read_notebook(tab)
  tab.click("Clear notebook")
  expect tab.count(css(".entry")) == 0 and listed(tab) == ""
  expect read_slip(tab) == ["", "", "", ""]
  tab.type("The line", "Later")
  wait(10m)
  tab.click("Undo")
  expect tab.value("The line") == "Later"
  expect before.size == 8 and read_notebook(tab) == before + ["|||Later|"]
}

fn saved_lines(tab: BrowserTab) -> (List<Entry>, Int) {
  saved = json.decode<Notebook>(tab.stored(:unsent, "notebook") else panic("it wasn't saved"))
  (saved.entries, saved.open)
}

test "undoing a clear at once leaves the notebook just as it was" with test_tabs {
  tab = open_with_lines(["A", "B", "C"])
  before = saved_lines(tab)
  for label in ["Remove line 2", "Clear notebook"] { tab.click(label) }
  for _ in 0..2 { undo(tab, 1) }
  expect saved_lines(tab) == before
}

test "undoing a clear keeps a script that another tab has added since" with test_tabs {
  (tab, other) = (open_with_lines(["A", "B"]), open_tab("/"))
  tab.click("Clear notebook")
  add_script(other, "MARA: C")
  tab.click("Undo")
  for either in [tab, other] { expect either.texts(css(".words")) == ["A", "B", "C"] }
}

test "a removed line goes back into its own script, before or after a clear is undone"
    with test_tabs {
  tab = open_tab("/")
  add_script(tab, jonas_and_mara_script)
  tab.click("Clear notebook")
  add_script(tab, guards_script)
  tab.click("Remove line 2")
  undo(tab, each(1, 2))
  undo(tab, 1)
  expect tab.texts(css(".words")) == ["Mara?", "In here.", "One.", "Two.", "Three."]
  expect tab.texts(css(".lines h3")) == ["Page 2", "Page 9"]
}

test "a removed line goes back before a script that has replaced the sample" with test_tabs {
  tab = open_tab("/")
  tab.click("Next line")
  tab.type("The line", "Mine")
  tab.click("Remove line 2")
  add_script(tab, jonas_and_mara_script)
  undo(tab, 1)
  expect tab.texts(css(".words")) == ["Mine", "Mara?", "In here."]
}

test "a removed line goes back to its place after another tab has removed an earlier one"
    with test_tabs {
  tab = open_tab("/")
  add_script(tab, "IVO: 1\nIVO: 2\nIVO: 3\nIVO: 4")
  tab.click("Remove line 3")
  open_tab("/").click("Remove line 1")
  undo(tab, 1)
  expect tab.texts(css(".words")) == ["2", "3", "4"]
}

test "lines that are put back into a cleared notebook come first, until the clear is undone"
    with test_tabs {
  tab = open_with_lines(["A", "B", "C", "D"])
  for label in ["Remove line 3", "Remove line 2", "Clear notebook"] { tab.click(label) }
  tab.type("The line", "E")
  undo(tab, each(2, 3))
  undo(tab, 2)
  expect tab.texts(css(".words")) == ["B", "C", "E"]
  undo(tab, 1)
  expect tab.texts(css(".words")) == ["A", "D", "B", "C", "E"]
}

test "removing the open line opens a neighbor, which stays open when that's undone" with test_tabs {
  tab = open_tab("/")
  add_script(tab, script_of(["A", "B", "C", "D"]))
  open_line(tab, 3)
  for neighbor in ["D", "B"] {
    wait(600ms)
    tab.click("Remove line 3")
    expect tab.value("The line") == neighbor
  }

  for toast in [each(1, 2), 1] { undo(tab, toast) }
  expect tab.texts(css(".words")) == ["A", "B", "C", "D"] and tab.value("The line") == "B"
}

fn remove_and_clear() -> BrowserTab {
  tab = open_tab("/")
  add_script(tab, script_of(["A", "B", "C"]))
  for label in ["Remove line 2", "Clear notebook"] { tab.click(label) }

  tab
}

test "a removal's Undo goes after ten seconds, and a clear's stays" with test_tabs {
  tab = remove_and_clear()
  tab.hover(css("h1"))
  wait(8s)
  expect tab.count(css(".toast button", text: "Undo")) == 2
  wait(4s)
  expect tab.count(css(".toast button", text: "Undo")) == 1
  expect tab.is_visible("The notebook was cleared.")
  tab.click("Undo")
  expect tab.texts(css(".words")) == ["A", "C"] and tab.value("The line") == "A"
}

test "a line that's put back before a clear is undone follows the cleared lines" with test_tabs {
  tab = remove_and_clear()
  undo(tab, 2)
  expect tab.texts(css(".words")) == ["B", "(no words yet)"]
  undo(tab, 1)
  expect tab.texts(css(".words")) == ["A", "C", "B", "(no words yet)"]
  expect tab.texts(css("[aria-current=true] .words")) == ["(no words yet)"]
}

// A model of the notebook's order. A removed line stays where it is, and is only hidden, so it's
// always where it would be if she had never removed it. Moves are known by their numbers.
type Line { wording: Text, age: Int, removed_by: Int? = none, cleared_by: Int? = none }
type Model { lines: List<Line> = [Line { wording: sample.cue.wording, age: 0 }], age: Int = 0 }

fn Line.is_shown(self) -> Bool { @removed_by is none and @cleared_by is none }

fn Model.wordings(self) -> List<Text> { @lines.filter(it => it.is_shown()).map(it => it.wording) }

fn Model.push(edit self, wording: Str) {
  @age += 1
  @lines.push(Line { wording, age: @age })
}

fn Model.remove(edit self, position: Int, move: Int) {
  var shown = 0
  for edit line in @lines {
    if not line.is_shown() { continue }
    if shown == position { line.removed_by = move }
    shown += 1
  }
}

// No Undo brings this one back.
fn Model.drop_last(edit self) { @remove(@wordings().size - 1, -1) }

fn Model.write(edit self, wording: Str) {
  if @wordings().last() == "" { @drop_last() }
  @push(wording)
}

fn Model.add_script(edit self, wordings: [Text]) {
  if @wordings() is [only] and (only == "" or only == sample.cue.wording) { @drop_last() }
  for wording in wordings { @push(wording) }
}

fn Model.clear(edit self, move: Int) {
  for edit line in @lines { line.cleared_by = line.cleared_by else move }
  @push("")
}

fn Model.undo(edit self, move: Int) {
  if @lines.find_where(it => it.removed_by == move) is some(at) {
    if @lines[at].cleared_by is none {
      @lines[at].removed_by = none
    } else {
      back = Line { wording: @lines[at].wording, age: @lines[at].age }
      newer = @lines.find_where(it => it.cleared_by is none and it.age > back.age)
      @lines.insert(newer else @lines.size, back)
    }
  } else {
    if @wordings() == [""] { @drop_last() }
    @lines = @lines.filter(it => it.cleared_by == move).map(it => Line { ..it, cleared_by: none })
      + @lines.filter(it => it.cleared_by != move)
  }
}

type NotebookMove = write | leave_blank | paste | remove(u8) | clear | undo(u8)

type NotebookMoves = List<NotebookMove> where it.size <= 60
type Offer = line(Entry, Gap) | notebook(Notebook)

fn wordings_in(notebook: Notebook) -> List<Text> { notebook.entries.map(it => it.cue.wording) }

test "through any moves, a line goes back where it would be if it had never been removed" (
  moves: NotebookMoves,
) {
  var notebook = Notebook(sample), model = Model {}, offers = List<(Int, Offer)>()
  for number, move in moves + moves + List.filled(moves.size, NotebookMove.undo(0)) {
    count = notebook.entries.size
    match move {
      :undo(pick) => if not offers.is_empty() {
        (undone, offer) = offers.remove(Int(pick) % offers.size)
        match offer {
          :line(entry, gap) => _ = notebook.put_back(entry, gap)
          :notebook(cleared) => notebook.restore(cleared)
        }

        model.undo(undone)
      }
      :remove(pick) => if count > 1 {
        at = Int(pick) % count
        entry = notebook.entries[at]
        removal = notebook.remove(entry, at) else panic("it's there")
        offers.push((number, :line(entry, removal.gap)))
        model.remove(at, number)
      }
      :clear => {
        offers.push((number, :notebook(notebook.clear())))
        model.clear(number)
      }
      :write | :leave_blank => {
        wording: Text = if move == :write { "{number}" } else { "" }
        notebook.turn_to_blank()
        notebook.revise(notebook.sight_open_line(), worded(wording))
        model.write(wording)
      }
      :paste => {
        notebook.add([worded("{number}a"), worded("{number}b")])
        model.add_script(["{number}a", "{number}b"])
      }
    }

    expect wordings_in(notebook) == model.wordings()
  }
}

test "a notebook that was saved without places, or with ones that don't fit, keeps its order" {
  places = each("", `,"places":{"listed":[{"line":7},{"line":8},{"line":9},{"line":5}],"next":10}`)
  entries = json.encode([worded("a"), worded("b"), worded("c")][..])
  var notebook = json.decode<Notebook>(`{"entries":` + entries + places + "\}")
  removal = notebook.remove(worded("c"), 2) else panic("it's there")
  _ = notebook.remove(worded("a"), 0)
  notebook.add([worded("d")])
  expect notebook.put_back(worded("c"), removal.gap) == 1
  expect wordings_in(notebook) == ["b", "c", "d"]
}

test "if the numbering has started again, the lines that come back share no number with others" {
  var before = Notebook(sample), since = Notebook(sample)
  before.add([worded("a"), worded("b"), worded("c")])
  removal = before.remove(worded("b"), 1) else panic("it's there")
  since.add([worded("x"), worded("y"), worded("z")])
  since.restore(before.clear())
  _ = since.put_back(worded("b"), removal.gap)
  expect wordings_in(since) == ["a", "b", "c", "x", "y", "z"]
  var numbers = Set<Int>()
  for at, entry in copy since.entries {
    since.turn_to(entry, at)
    numbers.add(since.open_number())
  }

  expect numbers.size == 6
}

// The offer to undo a removal lasts ten seconds, which is time for 15 moves.
fn draw_session(seed: u64) -> List<(Int, NotebookMove)> {
  var rng = random.new(seed)
  List.filled_by(15, _ => {
    pick = u8(rng.below(256))
    moves: List<NotebookMove> = [
      :write,
      :leave_blank,
      :paste,
      :remove(pick),
      :remove(pick),
      :clear,
      :undo(pick),
      :undo(pick),
    ]
    (rng.below(2), moves[rng.below(moves.size)])
  })
}

fn read_wordings(tab: BrowserTab) -> List<Text> {
  if tab.count(css(".words")) == 0 { return [tab.value("The line")] }
  tab.texts(css(".words")).map(words => words.replace("(no words yet)", ""))
}

test "whatever two tabs do, a line goes back where it would be if it had never been removed"
    with test_tabs {
  set_time_limit(120s)
  tabs = [open_tab("/"), open_tab("/")]
  var model = Model {}, offers: List<List<Int>> = [[], []]
  for number, (side, move) in draw_session(u64(each(0..8))) {
    (tab, count) = (tabs[side], model.wordings().size)
    match move {
      :undo(pick) if not offers[side].is_empty() => {
        toast = Int(pick) % offers[side].size
        tab.click(css(".toast:nth-child({toast + 1}) button", text: "Undo"))
        model.undo(offers[side].remove(toast))
      }
      :remove(pick) if count > 1 => {
        tab.click("Remove line {Int(pick) % count + 1}")
        model.remove(Int(pick) % count, number)
        offers[side].insert(0, number)
      }
      :clear if count > 1 => {
        tab.click("Clear notebook")
        model.clear(number)
        offers[side].insert(0, number)
      }
      :write | :leave_blank => {
        wording: Text = if move == :write { "{number}" } else { "" }
        tab.click("Next line")
        tab.type("The line", wording)
        model.write(wording)
      }
      else => {
        add_script(tab, "IVO: {number}a\nIVO: {number}b")
        model.add_script(["{number}a", "{number}b"])
      }
    }

    wait(600ms)
    expect read_wordings(tab) == model.wordings()
  }

  for side, tab in tabs {
    for number in offers[side] {
      tab.press("f8")
      tab.press("enter")
      model.undo(number)
      expect read_wordings(tab) == model.wordings()
    }
  }
}
