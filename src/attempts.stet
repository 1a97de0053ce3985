// The visits that came to nothing. They decide where we're sent, and are no evidence either way.
import time { Date, days_between }

// How long an apartment is left alone when nobody could get in, counting that day.
const days_locked = 7

pub table Setback | words: Str {
  no_access       | "no access"
}

pub data Attempt { apartment: Text, setback: Setback, date: Date }

// The latest date of each. It has to be told of visits in order of date.
pub type Attempts { locked: Map<Text, Date> = Map() }

pub fn Attempts.new() -> Attempts { Attempts {} }

pub fn Attempts.note_no_access(edit self, date: Date, apartment: Str) { @locked[apartment] = date }

// The attempt for which the apartment is passed over today, if there is one.
pub fn Attempts.against(self, apartment: Str, today: Date) -> Attempt? {
  date = try @locked.get(apartment)
  if days_between(date, today) >= days_locked { return none }
  Attempt { apartment, setback: :no_access, date }
}
