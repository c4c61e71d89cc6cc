import ../samples { job_with, mill_and_lathe }

test "a saved shop reads back, unless it contradicts itself" {
  shop = mill_and_lathe()
  expect Shop.read(json.encode(shop)) == shop
  expect Shop.read(json.encode(Shop { ..shop, tools: [] })) is none
  expect Shop.read(json.encode(Shop { ..shop, next_id: 101 })) is none
  expect Shop.read(json.encode(Shop { ..shop, waiting: [job_with(11, [1])] })) is none
  expect Shop.read(`{}`) is none
}

test "a saved shop with any one fault is refused" {
  (sound, damaged) = each(
    (`"number":2`, `"number":1`),
    (`"number":2`, `"number":0`),
    (`"id":13`, `"id":4`),
    (`"id":101`, `"id":100`),
    (`"tools":[1,2]`, `"tools":[1,1]`),
    (`"tools":[2]`, `"tools":[5]`),
    (`"pockets":[1,3]`, `"pockets":[1,5]`),
    (`[1,3],"locked":[]`, `[1,3],"locked":[1,1]`),
    (`"run_minutes":60`, `"run_minutes":0`),
    (`"swap_minutes":10`, `"swap_minutes":-1`),
    (`"closes":870`, `"closes":419`),
    (`"closes":870`, `"closes":1441`),
    (`"hourly_rate":95`, `"hourly_rate":-1`),
  )

  saved = json.encode(mill_and_lathe())
  expect saved.contains(sound) and Shop.read(saved) is not none
  expect Shop.read(saved.replace(sound, damaged)) is none
}

// This is how the page saved a shop before it had special days.
const old_save = `{"tools":[],"machines":[],"shift":{"opens":420,"closes":900,"week":"weekdays"}}`

test "an old save has no special days, and stays until six at the latest" {
  expect Shop.read(old_save)?.latest_stay == 18 * 60
  expect Shop.read(old_save)?.shift == Shift { opens: 420, closes: 900, week: :weekdays }
}

test "a save is refused if a special day has no date, or hours that can't be entered" {
  (day, is_read) = each(
    (`[20879,null]`, true),
    (`[20879,{"opens":600,"closes":660}]`, true),
    (`[20879,{"opens":600,"closes":659}]`, false),
    (`[20879,{"opens":600,"closes":1441}]`, false),
    (`[9999999,null]`, false),
  )

  text = old_save.replace(`"week"`, `"special_days":[` + day + `],"week"`)
  expect (Shop.read(text) is not none) == is_read
}
