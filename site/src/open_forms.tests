// A form may be left open in one tab while the shop is changed in another.
import test_tabs { open_tab }
import ./trial { in_lane, open_shop }

with test_tabs

test "a job's form doesn't undo another tab's edit, or take the job back to its old machine" {
  tab = open_shop()
  tab.click("Edit Arm")
  other = open_tab("/")
  other.click("Edit Arm")
  other.type("Run hours", "4")
  other.type("Machine", "Lathe")
  other.click("Save")

  tab.type("Customer", "Kohl Farm")
  tab.click("Save")
  expect in_lane(other, "Lathe", ".run") == ["Run 4h"]
  expect tab.is_visible("This job has changed in another tab. Cancel, and open it again.")
  expect tab.value("Customer") == "Kohl Farm"
}
