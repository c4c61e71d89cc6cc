import ./samples { hours, january, on_january, seven_to_three, with_days }

fn finish_after(shift: Shift, start: WallTime, minutes: Int) -> WallTime {
  shift.finish_time(shift.work_minute(start) + minutes)
}

test "work that's left on Friday goes on on Monday" {
  expect finish_after(seven_to_three, on_january(8, 14), 90) == on_january(11, 7, minute: 30)
}

test "a shop that's open on Saturday only skips Sunday" {
  shift = Shift { ..seven_to_three, week: :with_saturday }
  expect finish_after(shift, on_january(8, 14), 120) == on_january(9, 8)
  expect finish_after(shift, on_january(9, 14), 120) == on_january(11, 8)
}

test "work that fills a shift ends that day, and the next job starts in the morning" {
  closing = seven_to_three.work_minute(on_january(4, 15))
  expect seven_to_three.finish_time(closing) == on_january(4, 15)
  expect seven_to_three.start_time(closing) == on_january(5, 7)
}

test "no work is done before opening, after closing or on a weekend" {
  expect finish_after(seven_to_three, on_january(4, 3), 60) == on_january(4, 8)
  expect finish_after(seven_to_three, on_january(4, 22), 60) == on_january(5, 8)
  expect finish_after(seven_to_three, on_january(10, 12), 60) == on_january(11, 8)
}

test "a job that's due on Sunday has to be finished on Friday" {
  expect seven_to_three.finish_time(seven_to_three.deadline(january(10))) == on_january(8, 15)
}

test "a shop that never closes works through midnight" {
  shift = Shift { opens: 0, closes: minutes_a_day, week: :every_day }
  expect finish_after(shift, on_january(9, 23), 120) == on_january(10, 1)
  expect finish_after(shift, on_january(9, 23), 60) == on_january(9, 24)
}

test "a special day may close a workday, change its hours or open a weekend" {
  shift = with_days([(9, hours(8, 12)), (5, none), (6, hours(10, 14))])
  expect finish_after(shift, on_january(4, 14), 120) == on_january(6, 11)
  expect finish_after(shift, on_january(6, 13), 120) == on_january(7, 8)
  expect finish_after(shift, on_january(8, 14), 120) == on_january(9, 9)
  expect finish_after(shift, on_january(9, 11), 120) == on_january(11, 8)
}

test "a job that's due on a closed day has to be finished before it" {
  shift = with_days([(5, none)])
  expect shift.finish_time(shift.deadline(january(5))) == on_january(4, 15)
}

test "the calendar's first and last days can be special" {
  var shift = seven_to_three
  shift.special_days[-719_528] = hours(0, 24)
  shift.special_days[2_932_896] = none
  expect finish_after(shift, on_january(8, 14), 90) == on_january(11, 7, minute: 30)
  expect finish_after(shift, WallTime { day: 2_932_895, minute: 14 * 60 }, 90).day == 2_932_899
}
