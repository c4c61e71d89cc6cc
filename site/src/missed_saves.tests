// A tab that's frozen, or in the back/forward cache, doesn't hear what other tabs save.
import test_tabs { css, wait }
import ./page_steps { in_lane, miss, open_backups, open_shop, saved_in }
import ./rules/shop { Shop }
import ./trial { monday_at_nine, small_shop, two_pocket_shop }

with test_tabs

const warning = "Another tab had changed the shop, so nothing was done. This is how it stands now."

test "a change keeps what the other tab saved" {
  tab = open_shop()
  _ = miss(tab, shop => shop.remove_job(13))
  for step in ["Edit Arm", "Delete"] { tab.click(step) }
  expect in_lane(tab, "Mill") == ["Base"]
}

test "Undo and Redo don't erase what the other tab saved" {
  button = each("Undo", "Redo")
  tab = open_shop()
  for step in ["Start Arm", "Done with Arm", "Undo"] { tab.click(step) }
  theirs = miss(tab, shop => shop.remove_job(13))
  tab.click(button)
  expect saved_in(tab) == theirs
}

test "Start doesn't start another job than the one that it names" {
  tab = open_shop()
  theirs = miss(tab, shop => shop.remove_job(11))
  tab.click("Start Arm")
  expect saved_in(tab) == theirs and tab.is_visible(warning)
  tab.click("Start Base")
  expect in_lane(tab, "Mill") == ["Clamp"]
}

test "Put back doesn't bring back a job that's done" {
  tab = open_shop()
  tab.click("Start Arm")
  theirs = miss(tab, shop => shop.remove_job(11))
  tab.click("Put back Arm")
  expect saved_in(tab) == theirs and tab.is_visible(warning)
}

test "a Put back that's ignored doesn't speak of its swaps" {
  tab = open_shop(two_pocket_shop())
  tab.click("Start Base")
  _ = miss(tab, shop => shop.remove_job(12))
  tab.click("Put back Base")
  expect tab.is_visible(warning) and not tab.has_text(css("body"), "still count as loaded")
}

test "Put it there doesn't bring back a job that's been deleted" {
  tab = open_shop()
  tab.click("See what it would cost")
  theirs = miss(tab, shop => shop.remove_job(14))
  tab.click("Put it there")
  expect saved_in(tab) == theirs and tab.is_visible(warning)
}

test "nor does Put it there and stay late" {
  tab = open_shop()
  for step in ["See what it would cost", "After Clamp"] { tab.click(step) }
  theirs = miss(tab, shop => shop.remove_job(14))
  tab.click("Put it there and stay late")
  expect saved_in(tab) == theirs and tab.is_visible(warning)
}

test "Apply doesn't move another job than the one that it names" {
  // Arm and Clamp need the same tools, so the move still saves swaps once they've changed places.
  tab = open_shop()
  [arm, _, clamp] = small_shop().machines[0].queue else panic("the mill has three jobs")
  theirs = miss(tab, shop => {
    shop.place_job(clamp, 1, 0)
    shop.place_job(arm, 1, 2)
  })

  tab.click("Apply: Run Clamp before Base")
  expect saved_in(tab) == theirs and tab.is_visible(warning)
}

test "a drop doesn't stop a job that's been started" {
  tab = open_shop()
  theirs = miss(tab, shop => shop.start_next(1, monday_at_nine))
  tab.press_in("Move Arm", "space")
  for key in ["down", "space"] { tab.press(key) }
  expect saved_in(tab) == theirs and tab.is_visible(warning)
}

test "a machine's form doesn't undo the swaps that the other tab made" {
  tab = open_shop()
  theirs = miss(tab, shop => {
    shop.remove_job(11)
    shop.start_next(1, monday_at_nine)
    shop.remove_job(12)
  })

  for step in ["Edit Mill", "Save"] { tab.click(step) }
  expect saved_in(tab) == theirs
  expect tab.is_visible("This machine has changed in another tab. Cancel, and open it again.")
}

test "a tool's form doesn't bring back a tool that's been deleted" {
  tab = open_shop()
  theirs = miss(tab, shop => shop.tools.retain(tool => tool.number != 7))
  for step in ["Tool crib", "Edit T7", "Save"] { tab.click(step) }
  expect saved_in(tab) == theirs
    and tab.is_visible("This tool has been deleted since you opened it.")
}

test "a backup has what the other tab saved" {
  tab = open_shop()
  open_backups(tab)
  theirs = miss(tab, shop => shop.hourly_rate = 150)
  tab.click("Download")
  expect Shop.read(tab.downloads()[0].text()) == theirs
}

test "the setup sheets don't go on listing a job that's done" {
  tab = open_shop()
  _ = miss(tab, shop => shop.remove_job(11))
  wait(6s)
  tab.click("Setup sheets")
  expect tab.texts(css(".setup-sheet h2")) == ["Base", "Clamp"]
}

test "Done doesn't take away a job that's been put back" {
  tab = open_shop()
  tab.click("Start Arm")
  arm = small_shop().machines[0].queue[0]
  theirs = miss(tab, shop => shop.place_job(arm, 2, 0))
  tab.click("Done with Arm")
  expect saved_in(tab) == theirs and tab.is_visible(warning)
}

test "within seconds, and with no press, every screen is as it would be after a reload" {
  screen = each("Board", "Tool plan", "Setup sheets", "Tool crib")
  tab = open_shop()
  tab.click(screen)
  shown = tab.texts(css("main"))
  _ = miss(tab, shop => shop.remove_job(11))
  wait(6s)
  caught_up = tab.texts(css("main"))
  tab.reload()
  tab.click(screen)
  expect caught_up == tab.texts(css("main")) and caught_up != shown
}

test "looking for missed saves costs neither Undo nor a change that there was no room to save" {
  tab = open_shop()
  tab.set_storage_full(each(false, true))
  tab.click("Start Arm")
  wait(11s)
  expect in_lane(tab, "Mill") == ["Base", "Clamp"]
  tab.click("Undo")
  expect in_lane(tab, "Mill") == ["Arm", "Base", "Clamp"]
}

test "Start doesn't skip the question about a printing that it missed" {
  tab = open_shop()
  theirs = miss(tab, shop => shop.note_printed(2, shop.plans(0)[0].queued))
  tab.click("Start Arm")
  expect saved_in(tab) == theirs and tab.is_visible(warning)
  tab.click("Start Arm")
  expect saved_in(tab) == theirs and tab.is_visible("Start anyway")
}

test "Print doesn't remember sheets that weren't shown" {
  tab = open_shop()
  tab.click("Setup sheets")
  theirs = miss(tab, shop => shop.remove_job(11))
  tab.click("Print")
  expect saved_in(tab) == theirs and tab.is_visible(warning)
}
