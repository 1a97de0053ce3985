import ./helpers { apartment, day, story, suspect }

test "events are sorted by date, with a day's calls first and no repeats" {
  steps = [
    "2 repaired riser leak",
    "2 fixed 1A stain",
    "2 reported 2A drip",
    "1 ruled-out stack-a leak",
    "2 fixed 1A stain",
  ]

  expect story(steps) == [
    Event { date: day(1), action: :ruled_out(suspect("stack-a", :drain_leak)) },
    Event { date: day(2), action: :reported(apartment("2A"), :drip) },
    Event { date: day(2), action: :fixed(apartment("1A"), :stain) },
    Event { date: day(2), action: :repaired(suspect("riser", :supply_leak)) },
  ]
}

test "what a visit found comes after the day's fixes, and before its faults ruled out" {
  visit = each("2 own-cause 2A drip", "2 no-access 2A ", "2 nothing-found 2A riser")
  expect story(["2 ruled-out riser leak", visit, "2 fixed 4A stain"])[1] == story([visit])[0]
}
