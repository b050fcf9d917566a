import test_tabs { css, open_tab }

with test_tabs

test "the line and its answers outlast a reload" {
  tab = open_tab("/")
  tab.type("The line", " Two  spaces\nand a break ")
  tab.click("Thought")
  tab.click("The script doesn’t say")
  tab.reload()
  expect tab.value("The line") == " Two  spaces\nand a break "
  expect tab.texts(css(".given")) == ["Thought", "The script doesn’t say"]
}

test "a question that's reopened closes if another tab takes it away" {
  tab = open_tab("/")
  for label in ["Thought", "In the panel", "Change place: In the panel"] { tab.click(label) }
  open_tab("/").click("Start again")
  expect tab.texts(css("#step")) == ["Is it spoken or thought?"]
}

test "the key still works if nothing can be saved, or what's saved is damaged" {
  tab = open_tab("/")
  tab.store(:local, "notebook", `{"entries":[],"open":3}`)
  tab.reload()
  tab.set_storage_full(true)
  tab.type("The line", "Still here.")
  tab.click("Thought")
  tab.click("In the panel")
  expect tab.texts(css(".given")) == ["Thought", "In the panel"]
  expect tab.value("The line") == "Still here."
}
