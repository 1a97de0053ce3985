// The visits that came to nothing. They decide where we're sent, and are no evidence either way.
import time { Date, days_between }

// How long an apartment is left alone when nobody could get in, counting that day.
const days_locked = 7

pub table Setback | words: Str {
  no_access       | "no access"
  nothing_found   | "nothing found"
}

pub data Attempt { apartment: Text, setback: Setback, date: Date }

// The latest date of each. It has to be told of visits in order of date.
pub type Attempts {
  locked: Map<Text, Date> = Map(),
  seemed_sound: Map<(Text, Text), Date> = Map(),  // By apartment and part.
}

pub fn Attempts.new() -> Attempts { Attempts {} }

pub fn Attempts.note_no_access(edit self, date: Date, apartment: Str) { @locked[apartment] = date }

pub fn Attempts.note_nothing_found(edit self, date: Date, apartment: Text, part: Text) {
  @seemed_sound[(apartment, part)] = date
}

// The attempt for which the apartment is passed over today, if there is one. `newest_began` is the
// first day of the newest problem that's held against the part's fault.
pub fn Attempts.against(
  self,
  apartment: Text,
  part: Text,
  newest_began: Date,
  today: Date,
) -> Attempt? {
  if @seemed_sound.get((apartment, part)) is some(looked) and newest_began <= looked {
    return Attempt { apartment, setback: :nothing_found, date: looked }
  }

  date = try @locked.get(apartment)
  if days_between(date, today) >= days_locked { return none }
  Attempt { apartment, setback: :no_access, date }
}
