// The time on the shop's wall, to the minute.
import locale
import time
import ./rules/shift { WallTime }

pub var now = read()

pub fn read() -> WallTime {
  moment = Clock.now()
  local = moment + (locale.utc_offset(moment) else 0s)
  WallTime.of(time.date(local), time.time_of_day(local).ms_since_midnight() / 60_000)
}

pub fn catch_up() { @now = read() }

task keep_time {
  loop {
    await sleep(5s)
    catch_up()
  }
}
