import random
import ./plan { Sign, random_plan }
import ./symptoms { Symptom }

const example: Str = embed "../example/building.txt"

fn above(text: Str, name: Str) -> Text {
  (parse(text).apartment(name) else panic("it's listed")).above.join(" ")
}

test "the example is read, whatever the case of a name" {
  building = parse(example)
  expect building.apartments.size == 11 and building.parts.size == 7
  expect building.part("Branch-3")
    == Part { name: "branch-3", kind: :supply, serves: Set.of(["3A", "3B", "3C"]) }
  expect above(example, "1c") == "2C"
  expect above(example, "4A") == ""
}

test "an apartment may be wide, or have two floors" {
  text = "floor 2: X Y Z\nfloor 1: W W z V"
  expect above(text, "W") == "X Y"
  expect above(text, "V") == ""
  expect parse(text).apartment("Z") == Apartment { name: "Z", lowest_floor: 1, highest_floor: 2 }
}

test "those over an L-shaped apartment are listed from the left, whichever floor is written first" {
  text =
    each("floor 3: X -\nfloor 2: T Y\nfloor 1: T T", "floor 1: T T\nfloor 2: T Y\nfloor 3: X -")
  expect above(text, "T") == "X Y"
}

test "only the very next floor is above" {
  expect above("floor 3: C\nfloor 2: -\nfloor 1: A", "A") == ""
  expect above("floor 2: -\nfloor 1: A", "A") == ""
  expect above("floor -1: A\nfloor 0: B", "A") == "B"
  expect above("floor 9223372036854775807: A", "A") == ""
}

test "a file from another editor is read, with its parts first" {
  expect parse("\u{feff}Vent v: a\r\n\r\n  # note\r\nFloor 1:\tA #2\r\n").part("v")?.serves
    == Set.of(["A"])
}

test "a comment at the end of a floor's line is read as apartments, as README.md warns" {
  expect above("floor 2: 2A 2B  # 2A was enlarged\nfloor 1: 1A 1B 1C 1D", "1D") == "2A"
}

test "each mistake is reported with its line" {
  (line, message) = each(
    ("floor 1: B", "floor 1 is listed twice"),
    ("floor one: B", "\"one\" isn't a floor number"),
    ("vent V: A", "there's already a part named V"),
    ("vent w: B", "no floor has an apartment B"),
    ("vent w:", "the line lists no apartments"),
    ("vent w\u{1b}: A", "the line has a control character"),
    ("wire w: A", "found \"wire\", but expected one of: floor, drain, supply, vent, roof"),
    ("vent w A", "expected a line such as \"floor 1: 1A 1B\" or \"drain stack-a: 2A 1A\""),
  )

  expect parse("floor 1: A\nvent v: A\n{line}") fails Mistake { line: 3, message }
}

type FloorNumber = Int where -3 <= it <= 4

test "floors are read just if their numbers are in a row, or else the lowest gap is named" (
  drawn: List<(FloorNumber, Bool)>,
) {
  var numbers: List<Int> = [1], text = "floor 1: A\n"
  for (number, is_empty) in drawn {
    if numbers.has(number) { continue }
    numbers.push(number)
    text += if is_empty { "floor {number}: -\n" } else { "floor {number}: A{number}\n" }
  }

  for missing in -3..=4 {
    if not numbers.has(missing)
        and numbers.any(n => n < missing)
        and numbers.any(n => n > missing) {
      refusal = {
        _ = parse(text)
        ""
      } catch Mistake(mistake) {
        mistake.message
      }

      expect refusal.starts_with("floor {missing} is missing")
        and refusal.contains("floor {missing}: -")
      return
    }
  }

  expect parse(text).apartment("A") is not none
}

test "a gap is found between the largest numbers too" {
  expect parse("floor {Int.min_value()}: A\nfloor {Int.max_value()}: B") fails Mistake {
    line: 2,
    ..,
  }
}

expect parse("") fails Mistake { line: 1, .. }

test "in any building, each fault reaches just what the model says" (seed: u32) {
  var rng = random.new(seed)
  plan = random_plan(edit rng)
  building = parse(plan.text())
  suspects = building.suspects()
  expect suspects.map(suspect => "{suspect.part.name} {suspect.fault.word}")
    == plan.causes().map(cause => cause.text())

  for flat in plan.flats() {
    apartment = building.apartment(flat) else panic("it's listed")
    expect apartment.lowest_floor == plan.floors_of(flat).min()
    expect apartment.highest_floor == plan.floors_of(flat).max()
    for sign in Sign.all {
      symptom = Symptom.from_name(sign.name) else panic("the program has every symptom")
      expect suspects.map(suspect => Int(suspect.weight(apartment, symptom.trouble)))
        == plan.causes().map(cause => plan.weight(cause, flat, sign.trouble))
    }
  }
}

test "in any building, who's above whom is as the model says, in any order of lines" (seed: u32) {
  var rng = random.new(seed)
  for _ in 0..20 {
    plan = random_plan(edit rng)
    text = plan.text()
    var lines = text.lines()
    rng.shuffle(edit lines)
    for flat in plan.flats() {
      expect above(lines.join("\n"), flat) == Set.of(plan.over(flat)).keys().join(" ")
    }
  }
}
