// Puts a plan's times into words, by the shop's hours and today's date.
import time { Date }
import ./clock
import ./rules/shift { WorkMinute }
import ./state
import ./words

pub live today = clock.now.date()

pub fn day(date: Date) -> Text { words.day(date, @today) }

pub fn start(minute: WorkMinute) -> Text {
  words.day_and_time(state.shop.shift.start_time(minute), @today)
}

pub fn finish(minute: WorkMinute) -> Text {
  words.day_and_time(state.shop.shift.finish_time(minute), @today)
}
