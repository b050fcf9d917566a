import test_tabs { BrowserTab, css, open_tab, wait }
import ./notebook { sample }
import ./pasting { add_script }

type Step = add | remove(u8) | undo(u8)

test "lines stay in the order that they were added, through any removals and undos" (
  steps: List<Step>,
) {
  var gaps = Gaps(), lines = List.filled_by(5, at => at - 5), removed = List<(Int, Int)>()
  for number, step in steps {
    match step {
      :add => lines.push(number)
      :remove(pick) => if not lines.is_empty() {
        at = Int(pick) % lines.size
        removed.push((lines.remove(at), gaps.leave(at)))
      }
      :undo(pick) => if not removed.is_empty() {
        (line, place) = removed.remove(Int(pick) % removed.size)
        lines.insert(gaps.fill(place), line)
      }
    }

    expect lines == lines.sorted()
  }
}

// A model of the notebook's order. A removed line stays where it is, and is only hidden, so it's
// always where it would be if she had never removed it. Moves are known by their numbers.
type Line { wording: Text, age: Int, removed_by: Int? = none, cleared_by: Int? = none }
type Model { lines: List<Line> = [Line { wording: sample.cue.wording, age: 0 }], age: Int = 0 }

fn Line.is_shown(self) -> Bool { @removed_by is none and @cleared_by is none }

fn Model.wordings(self) -> List<Text> { @lines.filter(it => it.is_shown()).map(it => it.wording) }

fn Model.push(edit self, wording: Str) {
  @age += 1
  @lines.push(Line { wording, age: @age })
}

fn Model.remove(edit self, position: Int, move: Int) {
  var shown = 0
  for edit line in @lines {
    if not line.is_shown() { continue }
    if shown == position { line.removed_by = move }
    shown += 1
  }
}

// No Undo brings this one back.
fn Model.drop_last(edit self) { @remove(@wordings().size - 1, -1) }

fn Model.write(edit self, wording: Str) {
  if @wordings().last() == "" { @drop_last() }
  @push(wording)
}

fn Model.add_script(edit self, wordings: [Text]) {
  if @wordings() is [only] and (only == "" or only == sample.cue.wording) { @drop_last() }
  for wording in wordings { @push(wording) }
}

fn Model.clear(edit self, move: Int) {
  for edit line in @lines { line.cleared_by = line.cleared_by else move }
  @push("")
}

fn Model.undo(edit self, move: Int) {
  if @lines.find_where(it => it.removed_by == move) is some(at) {
    if @lines[at].cleared_by is none {
      @lines[at].removed_by = none
    } else {
      line = Line { wording: @lines[at].wording, age: @lines[at].age }
      newer = @lines.find_where(it => it.cleared_by is none and it.age > line.age)
      @lines.insert(newer else @lines.size, line)
    }
  } else {
    if @wordings() == [""] { @drop_last() }
    @lines = @lines.filter(it => it.cleared_by == move).map(it => Line { ..it, cleared_by: none })
      + @lines.filter(it => it.cleared_by != move)
  }
}

type Move = write | leave_blank | paste | remove(u8) | clear | undo(u8)

// The offer to undo a removal lasts ten seconds, which is time for this many.
type Session = List<(Bool, Move)> where 12 <= it.size <= 15

fn read_wordings(tab: BrowserTab) -> List<Text> {
  if tab.count(css(".words")) == 0 { return [tab.value("The line")] }
  tab.texts(css(".words")).map(words => words.replace("(no words yet)", ""))
}

test "whatever two tabs do, a line goes back where it would be if it had never been removed" (
  session: Session,
) with test_tabs {
  set_time_limit(120s)
  tabs = [open_tab("/"), open_tab("/")]
  var model = Model {}, offers: List<List<Int>> = [[], []]
  for number, (is_other, move) in session {
    side = if is_other { 1 } else { 0 }
    (tab, count) = (tabs[side], model.wordings().size)
    match move {
      :undo(pick) if not offers[side].is_empty() => {
        toast = Int(pick) % offers[side].size
        tab.click(css(".toast:nth-child({toast + 1}) button", text: "Undo"))
        model.undo(offers[side].remove(toast))
      }
      :remove(pick) if count > 1 => {
        tab.click("Remove line {Int(pick) % count + 1}")
        model.remove(Int(pick) % count, number)
        offers[side].insert(0, number)
      }
      :clear if count > 1 => {
        tab.click("Clear notebook")
        model.clear(number)
        offers[side].insert(0, number)
      }
      :write | :leave_blank => {
        wording: Text = if move == :write { "{number}" } else { "" }
        tab.click("Next line")
        tab.type("The line", wording)
        model.write(wording)
      }
      else => {
        add_script(tab, "IVO: {number}a\nIVO: {number}b")
        model.add_script(["{number}a", "{number}b"])
      }
    }

    wait(600ms)
    expect read_wordings(tab) == model.wordings()
  }

  for side, tab in tabs {
    for number in offers[side] {
      tab.press("f8")
      tab.press("enter")
      model.undo(number)
      expect read_wordings(tab) == model.wordings()
    }
  }
}
