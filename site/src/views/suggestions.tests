import test_tabs { css, wait }
import ../page_steps { in_lane, open_lagging, open_shop, set_field }
import ../trial { shop_with_many_savings }

with test_tabs

test "a suggestion saves what it says it will" {
  tab = open_shop()
  expect tab.texts(css(".suggestion strong")) == ["Save 2 swaps, 20m"]
  expect tab.texts(css(".suggestion p")) == ["Run Clamp before Base. Gets Clamp out on time."]
  tab.click("Apply: Run Clamp before Base")
  expect in_lane(tab, "Mill") == ["Arm", "Clamp", "Base"]
  expect in_lane(tab, "Mill", "hgroup p") == ["3 pockets · 3 swaps"]
  expect tab.count(css(".suggestion")) == 0 and tab.count(css(".job.is-late")) == 0
}

test "a suggestion is withdrawn once it would make a job late" {
  // Clamp and then Arm take 4h 15m, so they have to start by 10:45 for Arm to be out by 3:00.
  tab = open_shop()
  tab.click("1 other way")
  wait(105m + 10s)
  expect tab.is_visible("Apply: Run Clamp before Arm")
  wait(1m)
  expect not tab.is_visible("Apply: Run Clamp before Arm")
  expect tab.is_visible("Apply: Run Clamp before Base")
}

test "a suggestion owns up to delaying a job that's already late" {
  tab = open_shop()
  set_field(tab, "Base", "Due", "2027-02-26")
  tab.press_in("Move Base", "space")
  tab.press("up")
  tab.press("space")
  expect tab.texts(css(".suggestion p"))
    == ["Run Base after Clamp. Gets Clamp out on time. Delays Base, already late."]
}

test "Apply goes by the clock, though the board is a few seconds behind it" {
  // The board notices 10:46 three seconds late.
  tab = open_lagging()
  tab.click("1 other way")
  wait(106m - 3s)
  tab.click("Apply: Run Clamp before Arm")
  expect tab.is_visible("It's too late for that move now, so nothing has changed.")
  expect in_lane(tab, "Mill") == ["Arm", "Base", "Clamp"]
}

test "the board suggests the four largest savings" {
  tab = open_shop(shop_with_many_savings())
  tab.click("3 other ways")
  expect in_lane(tab, "Lathe", ".suggestion strong") == List.filled(4, "Save 2 swaps, 10m")
}

test "a double click on Apply doesn't also make the move that's suggested next" {
  tab = open_shop(shop_with_many_savings())
  expect in_lane(tab, "Lathe", "hgroup p") == ["1 pocket · 5 swaps"]
  tab.double_click(css("[aria-label=Lathe] .suggestions > .suggestion button"))
  expect in_lane(tab, "Lathe", "hgroup p") == ["1 pocket · 3 swaps"]
}
