import test_tabs { open_tab }
import ../page_steps { back_up, choose_backup, in_lane, open_backups, open_shop }

with test_tabs

test "a backup carries the shop to another browser, and a damaged one is refused" {
  tab = open_shop()
  tab.click("Start Arm")
  backup = back_up(tab)
  expect tab.downloads()[0].name == "changeover-2027-03-01.json"

  other = open_tab("/", browser: "office")
  open_backups(other)
  choose_backup(other, backup.first_bytes(200), name: "cut.json")
  expect other.is_visible(
    "That file isn't a Changeover backup, or it's damaged. Nothing has changed."
  )
  choose_backup(other, backup)
  other.click("Replace")
  expect in_lane(other, "Mill") == ["Base", "Clamp"] and other.is_visible("Done with Arm")
}
