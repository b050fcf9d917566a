type Step = add | remove(u8) | undo(u8)

test "lines stay in the order that they were added, through any removals and undos" (
  steps: List<Step>,
) {
  var gaps = Gaps(), lines = List.filled_by(5, at => at - 5), removed = List<(Int, Int)>()
  for number, step in steps {
    match step {
      :add => lines.push(number)
      :remove(pick) => if not lines.is_empty() {
        at = Int(pick) % lines.size
        removed.push((lines.remove(at), gaps.leave(at)))
      }
      :undo(pick) => if not removed.is_empty() {
        (line, place) = removed.remove(Int(pick) % removed.size)
        lines.insert(gaps.fill(place), line)
      }
    }

    expect lines == lines.sorted()
  }
}
