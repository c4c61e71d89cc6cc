import test_tabs { open_tab }
import ../page_steps { in_lane, open_shop }

with test_tabs

test "a backup carries the shop to another browser, and a damaged one is refused" {
  tab = open_shop()
  for step in ["Start Arm", "Shop", "Backups…", "Download"] { tab.click(step) }
  saved = tab.downloads()[0]
  expect saved.name == "changeover-2027-03-01.json"

  other = open_tab("/", browser: "office")
  other.add_file("cut.json", "application/json", saved.body[..200])
  other.add_file("whole.json", "application/json", saved.body)
  for step in ["Shop", "Backups…"] { other.click(step) }
  other.type("Restore…", "cut.json")
  expect other.is_visible(
    "That file isn't a Changeover backup, or it's damaged. Nothing has changed."
  )
  other.type("Restore…", "whole.json")
  other.click("Replace")
  expect in_lane(other, "Mill") == ["Base", "Clamp"] and other.is_visible("Done with Arm")
}
