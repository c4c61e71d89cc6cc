// The example in README.md, step by step.
import test_tabs { css, open_tab, wait }
import ./page_steps { in_lane }

with test_tabs

const mill = "Haas Mini Mill"

test "README.md's example gives its figures, whenever the page is first opened" {
  set_time_limit(120s)
  wait(each(0h, 5h + 29m, 12h, 24h * 4 + 3h, 24h * 5))
  tab = open_tab("/")
  expect in_lane(tab, mill, "hgroup p") == ["10 pockets · 15 swaps"]
  expect in_lane(tab, mill, ".suggestion strong")[0] == "Save 6 swaps, 48m"
  tab.click("Apply: Run Lure mold cavity after Bearing block")
  expect in_lane(tab, mill, "hgroup p") == ["10 pockets · 9 swaps"]

  tab.click(css(".is-rush .price"))
  tab.click("After Vat hinge plate")
  expect tab.texts(css(".breakdown figcaption"))
    == ["This 3h job takes 4h 45m of machine time, worth $451"]
  expect tab.texts(css(".breakdown li")) == [
    "+3h Run",
    "+25m Fixture",
    "+1h 4m 8 swaps for its own tools",
    "+16m 2 swaps added to later jobs",
  ]
  rows = tab.texts(css(".places tbody tr"))
  expect rows[0].contains("$464") and rows[5].contains("$401")
  tab.click("Put it there")
  expect in_lane(tab, mill, "hgroup p") == ["10 pockets · 19 swaps"]

  tab.click("Setup sheets")
  tab.type("Sheets to show", "Agitator bracket")
  tab.click("Print")
  expect tab.texts(css(".setup-sheet :is(li, .kept)")) == [
    `Pocket 8 Remove and return to the crib T13 31/64" drill Load T12 3/8-16 tap`,
    `Pocket 10 Empty Load T11 5/16" drill`,
    "Already loaded: T1 in pocket 1, T2 in pocket 2, T8 in pocket 4, T9 in pocket 5, T10 in pocket 6, T15 in pocket 7.",
  ]
}
