import test_tabs { css, role }
import ../trial { in_lane, open_shop }

with test_tabs

// Dowel needs T5 and T6. Run first, it pushes out one of Arm's tools, which has to go back in.
test "each place in the queue is priced" {
  tab = open_shop()
  tab.click("See what it would cost")
  expect tab.texts(css(".places tbody tr")) == [
    "Next Mon Mar 1, 10:20 AM 2 $160 Delays 3 jobs up to 1h 30m",
    "After Arm Mon Mar 1, 11:35 AM 1 $140 Delays 2 jobs up to 1h 10m",
    "After Base Best Mon Mar 1, 1:55 PM 1 $140 Delays 1 job up to 1h 10m",
    "After Clamp Tue Mar 2, 9:15 AM Late 1 $140 No delays",
  ]

  tab.click("After Arm")
  expect tab.texts(css(".breakdown figcaption"))
    == ["This 1h job takes 1h 10m of machine time, worth $140"]
  expect tab.texts(css(".breakdown li"))
    == ["+1h Run", "+20m 2 swaps for its own tools", "−10m 1 swap saved on later jobs"]

  tab.click("Put it there")
  expect in_lane(tab, "Mill") == ["Arm", "Dowel", "Base", "Clamp"]
  expect in_lane(tab, "Mill", ".finish strong")[1] == "Mon Mar 1, 11:35 AM"
}

test "a place that was picked on one machine isn't carried to another" {
  tab = open_shop()
  tab.click("See what it would cost")
  tab.click("After Clamp")
  tab.click(role(:tab, "Lathe"))
  tab.click("Put it there")
  expect in_lane(tab, "Lathe") == ["Dowel"]
}

test "a new rush job is priced at once, and its card goes on saying what it costs" {
  tab = open_shop()
  tab.click("Rush job")
  tab.type("Part", "Hub")
  tab.type("Run hours", "5")
  for code in ["T5", "T6", "T7"] {
    tab.type("Tools", code)
    tab.press("enter")
  }

  tab.type("Due", "2027-03-01")
  tab.click("Save and price it")
  expect tab.texts(css(".breakdown li"))
    == ["+5h Run", "+30m 3 swaps for its own tools", "+10m 1 swap added to later jobs"]
  tab.click(role(:tab, "Lathe"))
  expect tab.is_visible("Hub needs 3 tools at once, and this machine holds only 2.")

  tab.click(role(:tab, "Mill"))
  expect tab.texts(css(".places tr", showing: "Best"))
    == ["Next Best Mon Mar 1, 2:30 PM 4 $680 Makes Arm late. Delays 3 jobs up to 5h 50m"]
  tab.click("Put it there")
  expect in_lane(tab, "Mill", ".price") == ["Costs 4 swaps and $680 in all. Makes Arm late."]

  tab.click(css(".is-rush .price"))
  tab.click("After Base")
  tab.click("Put it there")
  expect in_lane(tab, "Mill") == ["Arm", "Base", "Hub", "Clamp"]
}
