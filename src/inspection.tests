import ./building_file
import ./casebook { Casebook }
import ./helpers { alder_house, alder_house_text, day, log_text, story }
import ./leads { groups }
import ./log_file

fn first_stop_in(book: Casebook) -> Text {
  groups(book, day(100))[0].likeliest.route(book.attempts, day(100)).visit?.apartment else "nowhere"
}

fn first_stop(steps: [Str]) -> Text {
  book = casebook.replay(alder_house(), story(steps), day(100))
  first_stop_in(book)
}

test "a leak is sought upstairs of the highest damage, if the pipe goes there" {
  expect first_stop(["0 reported 1A stain", "0 reported 2A stain"]) == "3A"
  expect first_stop(["0 reported 1A stain", "0 reported 4A stain"]) == "4A"
  expect first_stop(["0 reported 2A stain", "0 reported 3B stain"]) == "3B"
  expect first_stop(["0 reported 1A stain", "0 reported 4A low-pressure"]) == "2A"
}

test "on one floor, the most evidence wins, and then the first name" {
  expect first_stop(["0 reported 2A stain", "50 reported 2B stain", "9 reported 2C stain"]) == "3B"
  expect first_stop(["0 reported 2C stain", "0 reported 2A stain"]) == "3A"
  expect first_stop(["0 reported 2B backup", "50 reported 2C backup"]) == "2C"
}

test "drains and supplies are inspected from below, vents from above, and a roof where it's worst" {
  expect first_stop(["0 reported 2A backup", "50 reported 4A gurgling"]) == "2A"
  expect first_stop(["0 reported 2A rusty-water", "50 reported 4A low-pressure"]) == "2A"
  expect first_stop(["50 reported 2B stale-air", "0 reported 3B mold"]) == "3B"
  expect first_stop(["0 reported 4A stain", "50 reported 4B drip"]) == "4B"
}

test "an apartment with several floors is as low as its bottom one, and as high as its top" {
  building = building_file.parse(
    "floor 3: T -\nfloor 2: T M\nfloor 1: T -\ndrain d: T M\nsupply s: T M\nvent v: T M"
  )

  symptom = each("backup", "rusty-water", "stale-air", "drip")
  steps = ["0 reported T {symptom}", "50 reported M {symptom}"]
  log = log_file.parse(log_text(steps.map(step => step[..])), building)
  book = casebook.replay(building, log, day(100))
  expect first_stop_in(book) == "T"
}

// The likeliest suspect's line of apartments on day 100.
fn line_after(steps: [Str], building: Str = alder_house_text) -> Text {
  parsed = building_file.parse(building)
  book = casebook.replay(parsed, log_file.parse(log_text(steps), parsed), day(100))
  lead = groups(book, day(100))[0].likeliest
  line_for(lead.suspect, lead.exhibits).apartments.join(" ")
}

test "a leak's line goes down through the damage, and then to the other affected apartments" {
  expect line_after(["0 reported 1A stain", "0 reported 2A stain"]) == "3A 2A 1A"
  expect line_after(["0 reported 1A stain", "0 reported 4A low-pressure"]) == "2A 1A 4A"

  wide = "floor 2: C B A\nfloor 1: W W W\nsupply s: A C"
  expect line_after(["0 reported W stain", "50 reported A low-pressure"], wide) == "C A"
}

test "between two damaged apartments on a floor, only the damage's points count" {
  steps: List<Str> = ["0 reported A stain", "0 reported A low-pressure", "50 reported B stain"]
  expect line_after(steps, "floor 1: A B\nsupply s: A B") == "B A"
}

test "any other fault's line has just the affected apartments, in the order of its rule" {
  expect line_after(["0 reported 4A backup", "9 reported 1A backup", "50 reported 3A backup"])
    == "1A 3A 4A"
  expect line_after(["50 reported 2B stale-air", "0 reported 4B stale-air"]) == "4B 2B"
  expect line_after(["0 reported 4A stain", "50 reported 4B drip"]) == "4B 4A"
}

test "a line can be drawn on the lowest floor that can be numbered" {
  building = "floor {Int.min_value()}: A B\nvent v: A B"
  expect line_after(["0 reported A mold", "0 reported B mold"], building) == "A B"
}

test "a locked door is passed over for a week from the latest try" {
  steps: List<Str> = ["0 reported 1A backup", "0 reported 2A backup"]
  expect first_stop(steps + [each("94 no-access 1A ", "100 no-access 1A ")]) == "2A"
  expect first_stop(steps + [each("93 no-access 1A ", "101 no-access 1A ")]) == "1A"
  expect first_stop(steps + ["94 no-access 1A ", "90 no-access 1A "]) == "2A"
  expect first_stop(steps + ["99 no-access 1A ", "99 no-access 2A "]) == "nowhere"
}

test "where nothing was found is passed over for that part, until a problem begins on a later day" {
  steps: List<Str> = ["0 reported 1A backup", "9 reported 2A backup", "9 nothing-found 1A stack-a"]
  expect first_stop(steps) == "2A"
  expect first_stop(steps + [each("50 reported 2A backup", "50 reported 2A stain")]) == "2A"
  expect first_stop(steps + ["10 reported 3A backup"]) == "1A"
  expect first_stop(steps + ["10 reported 3A backup", "10 nothing-found 1A stack-a"]) == "2A"
  expect first_stop(steps[..2] + ["9 nothing-found 1A riser"]) == "1A"
}
