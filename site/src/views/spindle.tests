import test_tabs { open_tab, wait }
import ../page_steps { finishes_on, in_lane, open_shop, saved_in, set_field }
import ../trial { probe_shop, two_pocket_shop }

with test_tabs

test "a started job holds the queue's times still, until it runs over" {
  tab = open_shop()
  tab.click("Start Arm")
  wait(30m + 10s)
  expect in_lane(tab, "Mill", ".outlook") == ["Finishes Mon Mar 1, 10:15 AM"]
  expect finishes_on(tab, "Mill")[0] == "Mon Mar 1, 12:45 PM"

  wait(1h)
  expect in_lane(tab, "Mill", ".outlook") == ["Over its time. The queue waits until it's done."]
  expect finishes_on(tab, "Mill")[0] == "Mon Mar 1, 1:00 PM"
}

test "a finished job leaves its tools in the machine, and the next is planned from those" {
  tab = open_shop()
  for step in ["Start Arm", "Done with Arm", "Start Base", "Done with Base"] { tab.click(step) }
  tab.reload()
  expect in_lane(tab, "Mill", ".tool") == ["+T1", "+T2"]
  expect finishes_on(tab, "Mill") == ["Mon Mar 1, 12:20 PM"]
}

test "a job that's put back goes first, with its tools still loaded" {
  tab = open_shop()
  for step in ["Start Arm", "Done with Arm", "Start Base", "Put back Base"] { tab.click(step) }
  expect in_lane(tab, "Mill") == ["Base", "Clamp"]
  expect in_lane(tab, "Mill", ".setup")[0] == "Setup 0m · 0 swaps"
}

test "Put back forgets the time that a job has run" {
  tab = open_shop(probe_shop())
  tab.click("Start Arm")
  wait(65m + 10s)
  tab.click("Put back Arm")
  expect finishes_on(tab, "Mill")
    == ["Mon Mar 1, 11:05 AM", "Mon Mar 1, 1:05 PM", "Tue Mar 2, 7:55 AM"]
  expect in_lane(tab, "Mill", ".is-late h3") == ["Clamp"]
}

test "Put back says that the swaps still count, if there were any" {
  message = "Base's tools still count as loaded. If you didn't swap them, correct Mill's pockets."
  tab = open_shop(two_pocket_shop())
  for step in ["Start Base", "Put back Base"] { tab.click(step) }
  expect tab.is_visible(message) and saved_in(tab).machines[0].pockets == [53, 52]
  tab.set_printing(true)
  expect not tab.is_visible(message)
  tab.set_printing(false)

  wait(20s)
  for step in ["Start Base", "Put back Base"] { tab.click(step) }
  expect in_lane(tab, "Mill") == ["Base"] and not tab.is_visible(message)
}

test "a dialog that's open in one tab can't stop a job that another has started" {
  tab = open_shop()
  other = open_tab("/")
  tab.click("Edit Arm")
  other.click("Start Arm")
  tab.click("Save")
  expect tab.is_visible("This job has been started since you opened it.")
  other.click("Done with Arm")
  tab.click("Save")
  expect tab.is_visible("This job has been finished or deleted since you opened it.")

  tab.click("Cancel")
  tab.click("See what it would cost")
  set_field(other, "Dowel", "Machine", "Lathe")
  expect tab.is_visible("Put it there")
  other.click("Start Dowel")
  expect not tab.is_visible("Put it there")
  other.click("Put back Dowel")
  expect not tab.is_visible("Put it there")
}
