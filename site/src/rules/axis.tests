import ./plan { plan_queue }
import ./samples { january, job_with, mill_with, monday_morning, on_january, seven_to_three }

// Jobs of these lengths, with no setup, from seven on Monday.
fn turns_lasting(hours: [Int]) -> List<Turn> {
  jobs = List.filled_by(hours.size, at => job_with(at, [], hours: hours[at]))
  plan_queue(mill_with([none], jobs), seven_to_three, monday_morning)
}

test "the axis has whole workdays, from this one to the last finish" {
  noon = seven_to_three.work_minute(on_january(4, 12))
  axis = Axis(seven_to_three, noon, turns_lasting([1, 40]))
  expect axis.days == [4, 5, 6, 7, 8, 11].map(january)
  expect axis.percent(monday_morning) == 0.0 and axis.percent(monday_morning + 24 * 60) == 50.0
}

test "a bar is cut off at the axis's ends, and one that's outside it isn't drawn" {
  turns = turns_lasting([8, 2, 22, 1])
  tuesday = monday_morning + 8 * 60
  axis = Axis { start: tuesday, end: tuesday + 8 * 60, days: [] }
  expect turns.map(turn => axis.under(turn).map(it => (it.start - tuesday, it.end - tuesday)))
    == [none, (0, 120), (120, 480), none]
}
