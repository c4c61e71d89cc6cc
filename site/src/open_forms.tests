// A form may be left open in one tab while the shop is changed in another.
import test_tabs { BrowserTab, css, open_tab }
import ./page_steps { in_lane, open_shop, save_elsewhere, saved_in }
import ./rules/job { Job }
import ./rules/shift { Shift }
import ./rules/shop { Shop }
import ./rules/tool { Tool }
import ./trial { march, monday_at_nine, small_shop }

with test_tabs

test "a job's form doesn't undo another tab's edit, or take the job back to its old machine" {
  tab = open_shop()
  tab.click("Edit Arm")
  other = open_tab("/")
  other.click("Edit Arm")
  other.type("Run hours", "4")
  other.type("Machine", "Lathe")
  other.click("Save")

  tab.type("Customer", "Kohl Farm")
  tab.click("Save")
  expect in_lane(other, "Lathe", ".run") == ["Run 4h"]
  expect tab.is_visible("This job has changed in another tab. Cancel, and open it again.")
  expect tab.value("Customer") == "Kohl Farm"
}

table Form  | steps: List<Text> {
  arm       | ["Edit Arm"]
  mill      | ["Edit Mill"]
  ball_mill | ["Tool crib", "Edit T7"]
  hours     | ["Shop", "Hours and rate…"]
}

// What the other tab does, and which forms then show something that's no longer so.
table Change    | outdates: List<Form> {
  edit_arm      | [:arm]
  move_arm      | [:arm]
  start_arm     | [:arm]
  delete_arm    | [:arm]
  rerank_arm    | []
  delete_clamp  | []
  rename_mill   | [:mill]
  slow_mill     | [:mill]
  load_mill     | [:mill]
  lock_mill     | [:mill]
  delete_mill   | [:arm, :mill]
  rename_tool   | [:ball_mill]
  renumber_tool | [:ball_mill]
  delete_tool   | [:ball_mill]
  close_later   | [:hours]
  raise_rate    | [:hours]
  stay_later    | [:hours]
  close_tuesday | []
}

fn Change.make(self, edit shop: Shop) {
  arm = small_shop().machines[0].queue[0]
  ball_mill = small_shop().tools[6]
  match self {
    :edit_arm => shop.save_job(Job { ..arm, tools: [51] }, 1)
    :move_arm => shop.place_job(arm, 2, 0)
    :start_arm => shop.start_next(1, monday_at_nine)
    :delete_arm => shop.remove_job(11)
    :rerank_arm => shop.place_job(arm, 1, 2)
    :delete_clamp => shop.remove_job(13)
    :rename_mill => shop.save_machine(1, "Haas", 10, [51, 52, none])
    :slow_mill => shop.save_machine(1, "Mill", 25, [51, 52, none])
    :load_mill => shop.save_machine(1, "Mill", 10, [51, 52, 53])
    :lock_mill => {
      // Base needs all three pockets.
      shop.remove_job(12)
      shop.save_machine(1, "Mill", 10, [51, 52, none], locked: [51])
    }
    :delete_mill => shop.remove_machine(1)
    :rename_tool => shop.save_tool(Tool { ..ball_mill, name: "Probe" })
    :renumber_tool => shop.save_tool(Tool { ..ball_mill, number: 70 })
    :delete_tool => shop.remove_tool(ball_mill)
    :close_later => shop.shift = Shift { ..shop.shift, closes: 17 * 60 }
    :raise_rate => shop.hourly_rate = 150
    :stay_later => shop.latest_stay = 20 * 60
    :close_tuesday => shop.shift.special_days[march(2).day_number()] = none
  }
}

// Nothing is typed in the form, so whatever Save changed would be the other tab's work.
fn try_form(tab: BrowserTab, form: Form, button: Str, change: Change, is_heard: Bool) {
  save_elsewhere(tab, small_shop())
  for step in form.steps { tab.click(step) }
  var expected = small_shop()
  change.make(edit expected)
  save_elsewhere(tab, expected, is_heard: is_heard)
  tab.click(button)

  is_outdated = change.outdates.has(form)
  if button == "Delete" and not is_outdated {
    match form {
      :arm => expected.remove_job(11)
      :mill => expected.remove_machine(1)
      :ball_mill => expected.remove_tool(small_shop().tools[6])
      :hours => panic("the hours can't be deleted")
    }
  }

  is_refused = tab.count(css("form .alert")) == 1
  expect (change, is_refused, saved_in(tab)) == (change, is_outdated, expected)
  if is_refused { tab.click("Cancel") }
}

// The changes share a tab, since opening one takes most of the time.
fn try_every_change(form: Form, button: Str, is_heard: Bool) {
  tab = open_shop()
  for change in Change.all { try_form(tab, form, button, change, is_heard) }
}

test "Save loses none of another tab's work, and is refused just when the form is out of date" {
  set_time_limit(120s)
  try_every_change(each(Form.all), "Save", each(true, false))
}

test "Delete is refused just when the form is out of date" {
  set_time_limit(120s)
  try_every_change(each(Form.arm, Form.mill, Form.ball_mill), "Delete", each(true, false))
}
