// Days, as they are in Paris.
import error
import json { Json }
import sql { Row }
import time { Date }
import zone

// Both ends are included.
pub data Days is Json { first: Date, last: Date }
  where 0 <= time.days_between(first, last) < 366, "must be in order, and span at most 366 days"

pub Days is Row {
  first as "first_day"
  last as "last_day"
}

pub fn Days.has(self, day: Date) -> Bool { @first <= day <= @last }

pub fn Days.count(self) -> Int { time.days_between(@first, @last) + 1 }

pub fn today() -> Date {
  paris = zone.parse_posix("CET-1CEST,M3.5.0,M10.5.0/3") else panic("that's a valid zone")
  paris.to_local(Clock.now()).date
}

// Only what has happened is entered. A mistyped year would otherwise never be matched.
pub fn check_is_past(day: Date) {
  error.check(day <= today(), "That day hasn't come yet.", code: "bad_day")
  error.check(day.year >= 2000, "That day is before the year 2000.", code: "bad_day")
}

pub fn check_line_is_within(line: Days, document: Days) {
  error.check(
    document.has(line.first) and document.has(line.last),
    "A line has days outside the document's.",
    code: "bad_day",
  )
}
