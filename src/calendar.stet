// Days, as they are in Paris.
import error
import time { Date }
import zone

pub fn today() -> Date {
  paris = zone.parse_posix("CET-1CEST,M3.5.0,M10.5.0/3") else panic("that's a valid zone")
  paris.to_local(Clock.now()).date
}

// Only what has happened is entered. A mistyped year would otherwise never be matched.
pub fn check_is_past(day: Date) {
  error.check(day <= today(), "That day hasn't come yet.", code: "bad_day")
  error.check(day.year >= 2000, "That day is before the year 2000.", code: "bad_day")
}
