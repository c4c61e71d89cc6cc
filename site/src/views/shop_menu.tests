import test_tabs { css, open_tab }
import ../page_steps { open_save }

with test_tabs

test "a first visit shows the example, which is only cleared once that's confirmed" {
  tab = open_tab("/")
  for step in ["Start my own shop", "Cancel"] { tab.click(step) }
  expect tab.count(css(".job")) == 15

  for step in ["Start my own shop", "Replace", "Tool plan"] { tab.click(step) }
  expect tab.is_visible("There are no machines yet. Add one on the board.")
  tab.reload()
  expect tab.count(css(".job")) == 0 and tab.is_visible("Add your first machine")

  for step in ["Shop", "Load the example…", "Replace"] { tab.click(step) }
  expect tab.count(css(".job")) == 15
  tab.click("Undo")
  expect tab.count(css(".job")) == 0
}

test "the page says so if what's saved can't be read" {
  tab = open_save("scribbles")
  expect tab.has_text(css(".notice"), "The saved shop couldn't be read")
}
