// Values that the rules' tests share.
import time { Date }
import ./shift { Shift, WallTime }

// January 4, 2027 is a Monday.
pub fn january(day: Int) -> Date { Date.of(2027, 1, day) else panic("January has that day") }

pub fn on_january(day: Int, hour: Int, minute: Int = 0) -> WallTime {
  WallTime.of(january(day), hour * 60 + minute)
}

pub const seven_to_three = Shift { opens: 7 * 60, closes: 15 * 60, week: :weekdays }
