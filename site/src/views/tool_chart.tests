import test_tabs { BrowserTab, css }
import ../page_steps { open_shop }

with test_tabs

fn line_in_row(tab: BrowserTab, row: Int) -> Text {
  stops = [2, 3, 4].map(column => css(".chart tr:nth-child({row}) > :nth-child({column}) .stop"))
  stops.filter_map(stop => tab.attribute(stop, "data-stop")).join(" ")
}

test "the chart follows each tool through the queue" {
  tab = open_shop()
  tab.click("Tool plan")
  expect tab.texts(css(".chart .tool-name b")) == ["T1", "T2", "T3", "T4", "T5"]
  expect tab.texts(css(".chart thead th")) == ["Tool", "Arm", "Base", "Clamp"]
  expect line_in_row(tab, 1) == "needed removed loaded"
  expect line_in_row(tab, 3) == "out loaded idle"
  expect line_in_row(tab, 4) == "out loaded removed"
  expect tab.texts(css(".verdict"))
    == ["Looking ahead, these jobs take 5 swaps. Loading each from scratch would take 7."]
}
