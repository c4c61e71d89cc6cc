// A sheet that's been printed stays as it is, while the plan that it came from may change.
import test_tabs { BrowserTab, css, open_tab }
import ./trial { open_shop, set_field, two_pocket_shop }

with test_tabs

const warning = "Sheet changed. Print it again."

// Prints all the first machine's sheets, and goes back to the board.
fn print(tab: BrowserTab) {
  for step in ["Setup sheets", "Print", "Board"] { tab.click(step) }
}

// The jobs whose cards have the warning, which have to be those whose sheets have it.
fn warned(tab: BrowserTab) -> List<Text> {
  tab.click("Setup sheets")
  on_sheets = tab.texts(css(".setup-sheet:has(.stale) h2"))
  tab.click("Board")
  expect tab.texts(css(".job:has(.stale) h3")) == on_sheets
  expect tab.texts(css(".stale")) == on_sheets.map(_ => Text(warning))
  on_sheets
}

test "a job is warned of while its sheet isn't the one that was printed" {
  tab = open_shop(two_pocket_shop())
  print(tab)
  set_field(tab, "Clamp", "Machine", "Mill")
  expect warned(tab) == ["Base"]
  tab.reload()
  expect warned(tab) == ["Base"] and warned(open_tab("/")) == ["Base"]
  set_field(tab, "Clamp", "Machine", "None yet")
  expect warned(tab).is_empty()
}
