// Reads the description of a building, whose lines look like these:
//
//     floor 2: 2A 2B
//     floor 1: 1A 1B
//     drain stack-a: 2A 1A
import unicode
import ./building { Apartment, Building, Part }
import ./mistake { Mistake, expected_one_of }
import ./symptoms { PartKind }

// Holds a column's place on a floor that has no apartment there.
const gap = "-"

// A line of the form `keyword label: names`.
type Line { number: Int, keyword: Text, label: Str, names: List<Str> }

// `names` has one for each of the floor's columns.
type Floor { line: Int, names: List<Text> }

// By the floor's number.
type Floors = Map<Int, Floor>

pub fn parse(text: Str) -> Building {
  lines = split_lines(text)
  var building = Building {}, floors = Floors()
  for line in lines {
    if line.keyword == "floor" { add_floor(edit building, edit floors, line) }
  }

  if building.apartments.is_empty() {
    fail Mistake { line: 1, message: "no apartments are listed, as in \"floor 1: 1A 1B\"" }
  }

  check_numbering(floors)
  link_floors(edit building, floors)
  for line in lines {
    if line.keyword != "floor" { add_part(edit building, line) }
  }

  building
}

fn split_lines(text: Str) -> List<Line> {
  var lines = List<Line>()
  for index, content in text.trim_prefix("\u{feff}").lines() {
    if content.is_blank() or content.trim_start().starts_with("#") { continue }
    lines.push(split_line(index + 1, content))
  }

  lines
}

fn split_line(number: Int, content: Str) -> Line {
  // Names are printed as they are, so they mustn't be able to control a terminal.
  if content.char_list().any(char => char != '\t' and char.is_unsafe_to_print()) {
    fail Mistake { line: number, message: "the line has a control character" }
  }

  (head, rest) = content.cut(':')
  ([keyword, label], some(names)) = (head.words().list(), rest) else fail Mistake {
    line: number,
    message: "expected a line such as \"floor 1: 1A 1B\" or \"drain stack-a: 2A 1A\"",
  }

  if names.is_blank() {
    fail Mistake { line: number, message: "the line lists no apartments" }
  }

  Line { number, keyword: keyword.lower_ascii(), label, names: names.words().list() }
}

fn Line.mistake(self, message: Str) -> Mistake { Mistake { line: @number, message } }

fn add_floor(edit building: Building, edit floors: Floors, line: Line) {
  floor = line.label.to_int() else fail line.mistake("\"{line.label}\" isn't a floor number")
  if floors.has(floor) { fail line.mistake("floor {floor} is listed twice") }
  floors[floor] = Floor { line: line.number, names: line.names.map(name => "{name}") }

  for name in line.names {
    if name == gap { continue }
    edit apartment = building.apartments.get_or_insert(unicode.name_key(name), Apartment {
      name,
      lowest_floor: floor,
      highest_floor: floor,
    })

    apartment.lowest_floor = min(apartment.lowest_floor, floor)
    apartment.highest_floor = max(apartment.highest_floor, floor)
  }
}

// Where a number is skipped, the file doesn't say whether there's a floor to stop a leak.
fn check_numbering(floors: Floors) {
  numbers = floors.keys().sorted()
  for i in 1..numbers.size {
    next = numbers[i - 1] + 1
    if numbers[i] == next { continue }
    advice = "number the floors in a row, or write \"floor {next}: {gap}\" if it has no apartments"
    fail Mistake { line: floors[numbers[i]].line, message: "floor {next} is missing: {advice}" }
  }
}

// It goes from the left and then from the ground, whatever the order of the file's lines.
fn link_floors(edit building: Building, floors: Floors) {
  numbers = floors.keys().sorted()
  columns = floors.map((_, floor) => floor.names.size).max() else 0
  for column in 0..columns {
    for floor in numbers {
      next_floor = floor.checked_add(1) else continue
      name = floors.get(floor)?.names.get(column) else continue
      name_above = floors.get(next_floor)?.names.get(column) else continue
      if name != gap and name_above != gap { link(edit building, name, name_above) }
    }
  }
}

fn link(edit building: Building, name: Str, name_above: Str) {
  upstairs = building.apartment(name_above)?.name else panic("every floor has been added")
  edit apartment =
    building.apartments.get(unicode.name_key(name)) else panic("every floor has been added")
  if upstairs != apartment.name { _ = apartment.above.push_unique(upstairs) }
}

fn add_part(edit building: Building, line: Line) {
  kind = PartKind.from_name(line.keyword) else fail line.mistake(
    expected_one_of(["floor"] + PartKind.all.map(known => known.name), line.keyword)
  )

  if building.part(line.label) is not none {
    fail line.mistake("there's already a part named {line.label}")
  }

  var serves = Set<Text>()
  for name in line.names {
    apartment = building.apartment(name) else fail line.mistake("no floor has an apartment {name}")
    serves.add(apartment.name)
  }

  building.parts[unicode.name_key(line.label)] = Part { name: line.label, kind, serves }
}
