// Nobody can read what the first click of two has brought up, so the second must change nothing.
import test_tabs { css }
import ./page_steps { open_shop, saved_in }
import ./trial { shop_with_many_savings }

with test_tabs

fn other_way(number: Int) -> Text {
  css("[aria-label=Lathe] details .suggestion:nth-of-type({number}) button")
}

test "a double click on a button that changes the shop does just what one click does" {
  set_time_limit(120s)
  (steps, button): (List<Text>, Text) = each(
    ([], "Start Arm"),
    (["Start Job 20"], "Done with Job 20"),
    (["Start Job 20"], "Put back Job 20"),
    ([], "Apply: Run Job 22 before Job 21"),
    (["3 other ways"], other_way(1)),
    (["3 other ways"], other_way(2)),
    (["3 other ways"], other_way(3)),
    (["See what it would cost"], "Put it there"),
    (["See what it would cost", "After Clamp"], "Put it there and stay late"),
    (["Get it out on time: Clamp"], "Move it"),
    (["Get it out on time: Clamp"], "Stay late"),
    (["Edit Job 21"], "Delete"),
  )

  tab = open_shop(shop_with_many_savings())
  for step in steps { tab.click(step) }
  before = saved_in(tab)
  tab.click(button)
  after_one = saved_in(tab)
  expect after_one != before
  tab.close()

  again = open_shop(shop_with_many_savings())
  for step in steps { again.click(step) }
  again.double_click(button)
  expect saved_in(again) == after_one
}
