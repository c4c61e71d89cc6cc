import messages

with Intl = messages.English {}

test "every time that a plan can reach is put into words" (days_ahead: Size) {
  today = Date.of(2027, 3, 1) else panic("March has that day")
  last_day = Date.of(9999, 12, 31) else panic("December has that day")
  day = each(today, last_day).day_number() + days_ahead
  said = day_and_time(WallTime { day, minute: 600 }, today)
  expect (said == "after the year 9999") == (day > last_day.day_number())
}
