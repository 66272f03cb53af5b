// The notices that a customer has been sent, and the weekly cap on them.

import json { Json }
import ./calendar { Instant }

// An account's notices are numbered from 1.
pub type NoticeId = Int where it >= 1

const week = 168h

pub type Contacts { pub readonly times: List<Instant> }

pub Contacts is Json

pub fn Contacts.new() -> Contacts { Contacts { times: [] } }

// No seven days that include `now` hold more than `cap` contacts, wherever they start.
pub spec fn is_within_cap(times: [Instant], now: Instant, cap: Int) -> Bool {
  every start: Int {
    if is_in_week(now, start) { times.count(time => is_in_week(time, start)) <= cap }
  }
}

pub spec fn is_in_week(time: Instant, start_micros: Int) -> Bool {
  start_micros <= time.micros() < start_micros + 7 * 86_400_000_000
}

// Counts a contact and returns its number, or returns none if the week is full.
pub fn Contacts.add(edit self, now: Instant, cap: Size) -> NoticeId? {
  claim @times == if result is none { old @times } else { old @times + [now] }
  claim if result is some(id) { id == @times.size and is_within_cap(@times, now, cap) }

  // Times after `now` count too, in case the clock has been set back.
  if @times.count(time => now - time < week) >= cap { return none }
  @times.push(now)
  @times.size
}
