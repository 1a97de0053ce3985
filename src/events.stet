// The reports and finished jobs in a log, and the order in which they take effect.
import time { Date, days_between }
import ./building { Apartment, Suspect }
import ./symptoms { Symptom }

pub data Event { date: Date, action: Action }

pub type Action =
  | reported(Apartment, Symptom)
  | fixed(Apartment, Symptom)      // A job on the symptom alone, such as repainting.
  | own_cause(Apartment, Symptom)  // The cause was mended, and was no shared part.
  | no_access(apartment: Text)
  | nothing_found(apartment: Text, part: Text)
  | ruled_out(Suspect)  // Somebody looked, and the part doesn't have this fault.
  | repaired(Suspect)

// Sorts events by date and drops repeats. A log has no times, so a day's calls come before its
// jobs: a call on the day of a job is taken as its reason, and not as a sign that it failed.
pub fn in_order(take events: List<Event>) -> List<Event> {
  claim every i in 1..result.size { days_between(result[i - 1].date, result[i].date) >= 0 }
  claim every event in old events { result.has(event) }

  events.sort_by(event => (event.date, event.action.order_in_day()))
  events.dedup()
  events
}

// No two different actions in a building tie, so the order of the rows can't matter.
fn Action.order_in_day(self) -> (Int, Str, Int, Str) {
  match self {
    :reported(apartment, symptom) => (0, apartment.name, Int(symptom), "")
    :fixed(apartment, symptom) => (1, apartment.name, Int(symptom), "")
    :own_cause(apartment, symptom) => (2, apartment.name, Int(symptom), "")
    :no_access(apartment) => (3, apartment, 0, "")
    :nothing_found(apartment, part) => (4, apartment, 0, part)
    :ruled_out(suspect) => (5, suspect.part.name, Int(suspect.fault), "")
    :repaired(suspect) => (6, suspect.part.name, Int(suspect.fault), "")
  }
}
