// Dates and times for tests, written as people write them.

import time { Date }
import ./calendar { Day, Instant }

pub fn date(text: Str) -> Date { Date.read(text) else panic("not a date") }

pub fn day(text: Str) -> Day { date(text).day_number() }

// Reads a time in Brasília, such as "2027-03-01 09:00".
pub fn at(text: Str) -> Instant {
  time.parse("{text.replace(" ", "T")}:00-03:00") else panic("not a time")
}
