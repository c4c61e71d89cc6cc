import ./plan { plan_queue }
import ./samples {
  january, hours, job_with, mill_with, monday_morning, on_january, seven_to_three, with_days,
}

// Jobs of these lengths, with no setup, from seven on Monday.
fn turns_lasting(lengths: [Int]) -> List<Turn> {
  jobs = List.filled_by(lengths.size, at => job_with(at, [], hours: lengths[at]))
  plan_queue(mill_with([none], jobs), seven_to_three, monday_morning)
}

test "the axis has whole workdays, from this one to the last finish" {
  noon = seven_to_three.work_minute(on_january(4, 12))
  axis = Axis(seven_to_three, noon, turns_lasting([1, 40]))
  expect axis.days.map(day => day.date) == [4, 5, 6, 7, 8, 11].map(january)
  expect axis.percent(monday_morning) == 0.0 and axis.percent(monday_morning + 24 * 60) == 50.0
}

test "a bar is cut off at the axis's ends, and one that's outside it isn't drawn" {
  turns = turns_lasting([8, 2, 22, 1])
  tuesday = monday_morning + 8 * 60
  axis = Axis { start: tuesday, end: tuesday + 8 * 60, days: [] }
  expect turns.map(turn => axis.under(turn).map(it => (it.start - tuesday, it.end - tuesday)))
    == [none, (0, 120), (120, 480), none]
}

test "the axis leaves out closed days, and gives each open one its own length" {
  shift = with_days([(7, hours(10, 12)), (8, none), (9, hours(8, 14))])
  axis = Axis(shift, shift.work_minute(on_january(7, 11)), [])
  expect axis.days.map(day => (day.date, axis.share_of(day), day.special_hours)) == [
    (january(7), 12.5, hours(10, 12)),
    (january(9), 37.5, hours(8, 14)),
    (january(11), 50.0, none),
  ]
}
