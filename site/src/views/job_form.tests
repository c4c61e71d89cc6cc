import test_tabs { open_tab }
import ../page_steps { add_tool_to, enter_tool, finishes_on, in_lane, open_shop, set_field }

with test_tabs

test "a new job is planned with tools from the crib, and with ones that are typed in" {
  tab = open_shop()
  tab.click("Add job")
  tab.type("Part", " Eyebolt ")
  tab.type("Customer", "Kohl Farm")
  tab.type("Run hours", "1")
  tab.type("Run minutes", "30")
  tab.type("Fixture minutes", "5")
  for search in ["face", "T40 Die", "Saw"] { enter_tool(tab, search) }
  tab.type("Due", "2027-03-02")
  tab.type("Machine", "Mill")
  tab.click("Save")

  expect in_lane(tab, "Mill") == ["Arm", "Base", "Clamp", "Eyebolt"]
  expect in_lane(tab, "Mill", "li:last-child .customer") == ["Kohl Farm"]
  expect in_lane(tab, "Mill", "li:last-child .tool") == ["T1", "+T8", "+T40"]
  expect in_lane(tab, "Mill", "li:last-child .finish strong") == ["Tue Mar 2, 10:00 AM"]
}

test "a half-filled form says what's missing, and canceling it leaves no trace" {
  tab = open_shop()
  tab.click("Add job")
  tab.click("Save")
  expect tab.is_visible("Give the job a name.")
  tab.type("Part", "Eyebolt")
  enter_tool(tab, "Saw")
  tab.click("Save")
  expect tab.is_visible("Give the job a run time.")
  tab.type("Run minutes", "90")
  tab.click("Save")
  expect tab.is_visible("Give the job a due date.")

  tab.click("Cancel")
  expect tab.is_disabled("Undo")
  tab.click("Add job")
  expect tab.value("Part") == ""
}

test "an edited job keeps its rank, and the jobs behind it move" {
  tab = open_shop()
  set_field(tab, "Arm", "Run hours", "2")
  expect finishes_on(tab, "Mill")
    == ["Mon Mar 1, 11:15 AM", "Mon Mar 1, 1:45 PM", "Tue Mar 2, 9:05 AM"]
}

test "an edit can't give a job more tools than its machine holds" {
  tab = open_shop()
  add_tool_to(tab, "Base", "T6")
  expect tab.is_visible("Base needs 4 tools at once, and this machine holds only 3.")
  tab.type("Machine", "None yet")
  tab.click("Save")
  expect in_lane(tab, "Waiting") == ["Dowel", "Base"]
}

test "a deleted job can be brought back" {
  tab = open_shop()
  tab.click("Edit Base")
  tab.click("Delete")
  expect in_lane(tab, "Mill") == ["Arm", "Clamp"]
  tab.click("Undo")
  expect in_lane(tab, "Mill") == ["Arm", "Base", "Clamp"]
}

test "opening a job and saving it changes nothing" {
  tab = open_tab("/")
  for step in ["Edit Conveyor drive hub", "Save", "Edit Agitator bracket", "Save"] {
    tab.click(step)
  }

  expect tab.is_disabled("Undo")
}
