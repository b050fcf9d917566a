import test_tabs { css, open_tab }

with test_tabs

const notice = "Your saved notebook couldn’t be read."

test "a notebook that has lost its last character is reported, and its text can be saved" {
  tab = open_tab("/")
  tab.type("The line", "One")
  tab.click("Next line")
  tab.type("The line", "Two")
  whole = tab.stored(:unsent, "notebook") else panic("it wasn't saved")
  cut = whole.first_bytes(whole.size - 1)
  tab.store(:unsent, "notebook", cut, is_heard: false)
  tab.reload()
  expect tab.is_visible(notice)
  tab.type("The line", "Three")
  expect tab.is_visible(notice)
  tab.click("Save the stored text")
  expect tab.downloads().map(file => file.text()) == [cut] and tab.is_visible(notice)
  tab.click("Dismiss")
  expect not tab.is_visible(notice) and tab.value("The line") == "Three"
  expect tab.is_focused(css("#step"))
  tab.reload()
  expect not tab.is_visible(notice) and tab.value("The line") == "Three"
}
