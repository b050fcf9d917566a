// These measure the plate in a real browser.
import json
import test_tabs { BrowserTab, css }
import ./entry { Entry }
import ./evidence { possible }
import ./helpers { open_window }
import ./notebook { Notebook }
import ./query { endings }

with test_tabs

// How many specimens there are in each row.
fn row_sizes(tab: BrowserTab) -> List<Int> {
  var sizes = Map<Int, Int>()
  for box in tab.bounding_boxes(css(".standing")) {
    sizes.get_or_insert(box.y.to_int_clamped(), 0) += 1
  }

  sizes.values()
}

test "all fourteen are in view in a window of 1440 by 900" {
  tab = open_window(1440, 900)
  expect row_sizes(tab) == [5, 5, 4]
  for box in tab.bounding_boxes(css(".standing, .hint")) {
    expect box.x >= 0.0 and box.x + box.width <= 1440.0
    expect box.y >= 0.0 and box.y + box.height <= 900.0
  }
}

test "however many are left, on a desk or a phone, the rows are even and nothing overlaps" {
  set_time_limit(120s)
  (width, height) = each((1440, 900), (1100, 700), (900, 600), (360, 740))
  tab = open_window(width, height)
  ways = Map.of(endings([]), answers => (possible(answers).size, answers))
  expect ways.size == 14
  for count, answers in ways {
    tab.store(:unsent, "notebook", json.encode(Notebook(Entry { answers })))
    sizes = row_sizes(tab).sorted()
    expect sizes.sum() == count and sizes[sizes.size - 1] - sizes[0] <= 1
    boxes = tab.bounding_boxes(css(".standing button, .hint, .ruled-out"))
    for at, box in boxes { expect not boxes[..at].any(other => other.overlaps(box)) }

    expect boxes.all(box => box.x >= 0.0 and box.x + box.width <= F64(width))
  }
}
