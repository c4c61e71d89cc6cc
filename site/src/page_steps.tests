// What the page tests do and read, where more than one file needs it. Their shops are in
// trial.tests.
import json
import test_tabs { BrowserTab, css, open_tab, role, wait }
import ./rules/shop { Shop }
import ./trial { small_shop }

pub fn open_shop(shop: Shop = small_shop()) -> BrowserTab { open_save(json.encode(shop)) }

// Opens the page in a browser that has this text as its saved shop.
pub fn open_save(text: Str) -> BrowserTab {
  tab = open_tab("/")
  tab.store(:unsent, "shop", text)
  tab.reload()
  tab
}

// The page reads the clock every five seconds, so this one notices each minute three seconds late.
pub fn open_lagging(shop: Shop = small_shop()) -> BrowserTab {
  tab = open_shop(shop)
  wait(3s)
  tab.reload()
  tab
}

pub fn saved_in(tab: BrowserTab) -> Shop {
  Shop.read(tab.stored(:unsent, "shop") else "") else panic("the shop was saved")
}

// Saves a shop as another tab would.
pub fn save_elsewhere(tab: BrowserTab, shop: Shop, is_heard: Bool = true) {
  tab.store(:unsent, "shop", json.encode(shop), is_heard: is_heard)
}

// Another tab makes a change that this one doesn't hear of. Returns the shop as that tab saved it.
pub fn miss<E>(tab: BrowserTab, change: fn(edit Shop) fails E) -> Shop {
  var shop = saved_in(tab)
  change(edit shop)
  save_elsewhere(tab, shop, is_heard: false)
  shop
}

pub fn open_backups(tab: BrowserTab) {
  for step in ["Shop", "Backups…"] { tab.click(step) }
}

// Downloads a backup, and returns its text.
pub fn back_up(tab: BrowserTab) -> Text {
  open_backups(tab)
  for step in ["Download", "Close"] { tab.click(step) }
  tab.downloads()[0].text()
}

// Gives the open dialog a file to restore.
pub fn choose_backup(tab: BrowserTab, text: Str, name: Str = "backup.json") {
  tab.add_file(name, "application/json", text.bytes)
  tab.type("Restore…", name)
}

pub fn restore(tab: BrowserTab, backup: Str) {
  open_backups(tab)
  choose_backup(tab, backup)
  tab.click("Replace")
}

// The text of whatever matches `selector` in one of the board's columns.
pub fn in_lane(tab: BrowserTab, lane: Str, selector: Str = "h3") -> List<Text> {
  tab.texts(css(".lane[aria-label='{lane}'] {selector}"))
}

// Changes one field of a form, from the screen that has its button.
pub fn set_field(tab: BrowserTab, of: Str, field: Str, value: Str) {
  tab.click("Edit {of}")
  tab.type(field, value)
  tab.click("Save")
}

// Types this in the open form's Tools field, and presses Enter.
pub fn enter_tool(tab: BrowserTab, text: Str) {
  tab.type("Tools", text)
  tab.press("enter")
}

// Fills in a new job for the mill, which runs for an hour and is due on Tuesday. It isn't saved.
pub fn fill_in_job(tab: BrowserTab, name: Str, tools: [Text]) {
  tab.click("Add job")
  tab.type("Part", name)
  tab.type("Run hours", "1")
  tab.type("Due", "2027-03-02")
  tab.type("Machine", "Mill")
  for text in tools { enter_tool(tab, text) }
}

pub fn add_job(tab: BrowserTab, name: Str, tools: [Text]) {
  fill_in_job(tab, name, tools)
  tab.click("Save")
}

pub fn add_tool_to(tab: BrowserTab, job: Str, tool: Str) {
  for step in ["Board", "Edit {job}"] { tab.click(step) }
  enter_tool(tab, tool)
  tab.click("Save")
}

// Prints all the first machine's sheets, and goes back to the board.
pub fn print_sheets(tab: BrowserTab) {
  for step in ["Setup sheets", "Print", "Board"] { tab.click(step) }
}

// The jobs whose cards say that their sheets have changed.
pub fn stale_cards(tab: BrowserTab) -> List<Text> { tab.texts(css(".job:has(.stale) h3")) }

// The steps of a sheet that's on the screen, with each line as its pocket, tool out and tool in.
pub fn steps_on_sheet(tab: BrowserTab, job: Str) -> Text {
  tab.texts(css("[aria-label={job}] .steps :is(.pocket, .tool-name b, .muted, p)")).join(" ")
}

// Each of a machine's sheets, as its job and then its steps. It goes back to the board.
pub fn sheets_of(tab: BrowserTab, machine: Str = "Mill") -> List<Text> {
  for step in ["Setup sheets", role(:tab, machine)] { tab.click(step) }
  sheets = tab.texts(css(".setup-sheet h2")).map(job => "{job}: {steps_on_sheet(tab, job)}")
  tab.click("Board")
  sheets
}

pub fn open_hours(tab: BrowserTab) {
  for step in ["Shop", "Hours and rate…"] { tab.click(step) }
}

// Changes one field of Hours and rate.
pub fn set_hours(tab: BrowserTab, field: Str, value: Str) {
  open_hours(tab)
  tab.type(field, value)
  tab.click("Save")
}

pub fn open_special_days(tab: BrowserTab) {
  for step in ["Shop", "Special days…"] { tab.click(step) }
}

// Enters a day in March in the open dialog. With no times, it's closed.
pub fn enter_day(tab: BrowserTab, day: Int, opens: Str = "", closes: Str = "") {
  tab.type("Date", "2027-03-{day.zero_pad(2)}")
  if tab.is_checked("Closed all day") != opens.is_empty() { tab.click("Closed all day") }
  if not opens.is_empty() {
    tab.type("Opens", opens)
    tab.type("Closes", closes)
  }

  tab.click("Add day")
}

pub fn set_special_day(tab: BrowserTab, day: Int, opens: Str = "", closes: Str = "") {
  open_special_days(tab)
  enter_day(tab, day, opens: opens, closes: closes)
  tab.click("Close")
}

// The special days as their dialog lists them.
pub fn special_days_in(tab: BrowserTab) -> List<Text> {
  open_special_days(tab)
  rows = tab.texts(css(".special-days tbody tr:has(button)"))
  tab.click("Close")
  rows
}

pub fn finishes_on(tab: BrowserTab, lane: Str) -> List<Text> {
  in_lane(tab, lane, ".finish strong")
}

pub fn move_shown(tab: BrowserTab) -> List<Text> { tab.texts(css("[aria-label='Offer: Move'] p")) }

pub fn stay_shown(tab: BrowserTab) -> List<Text> {
  tab.texts(css("[aria-label='Offer: Stay late'] :is(li, p)"))
}
