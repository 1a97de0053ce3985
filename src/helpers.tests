// The example's building, and short ways to write what happens in it.
import time { Date }
import ./building { Apartment, Building, Suspect }
import ./building_file
import ./events { Event }
import ./log_file
import ./symptoms { Fault }

pub const alder_house_text: Str = embed "../example/building.txt"

// Both stack-a and the riser could be behind these.
pub const wet_column: List<Str> = [
  "0 reported 1A stain",
  "5 reported 2A drip",
  "9 reported 3A stain",
]

// These open a case against stack-a's blockage, on day 9.
pub const three_backups: List<Str> = [
  "0 reported 1A backup",
  "9 reported 2A backup",
  "9 reported 3A backup",
]

pub fn alder_house() -> Building { building_file.parse(alder_house_text) }

pub fn apartment(name: Str) -> Apartment {
  alder_house().apartment(name) else panic("it's in the example")
}

pub fn suspect(part_name: Str, fault: Fault) -> Suspect {
  Suspect {
    part: Frozen.of(alder_house().part(part_name) else panic("it's in the example")),
    fault,
  }
}

// Day 0 is 2026-01-01.
pub fn day(number: Int) -> Date {
  Date { year: 2026, month: 1, day: 1 }.plus_days(number) else panic("a test's days are few")
}

// Each step is a log's row with a day's number for its date, such as "30 reported 2A stain".
pub fn log_text(steps: [Str]) -> Text {
  var text = "date,event,place,what\n"
  for step in steps {
    (number, some(rest)) = step.cut(' ') else panic("a step has four words")
    text.add(
      "{day(number.to_int() else panic("a step begins with a day"))},{rest.replace(" ", ",")}\n"
    )
  }

  text
}

pub fn story(steps: [Str]) -> List<Event> {
  events.in_order(log_file.parse(log_text(steps), alder_house()))
}
