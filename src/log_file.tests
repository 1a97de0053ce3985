import random
import ./building_file
import ./helpers { alder_house, apartment, day }

fn parse_row(row: Str) -> List<Event> { parse("date,event,place,what\n{row}", alder_house()) }

test "a spreadsheet's export is read" {
  text = "\u{feff}Note;What; Place;Event;Date\r\n"
    + "\"Sink; again\";Slow drain; 2a ;Reported;2026-01-01\r\n;;;;\r\n"
  expect parse(text, alder_house())
    == [Event { date: day(0), action: :reported(apartment("2A"), :slow_drain) }]
}

test "two ignored columns may have the same name" {
  text = "date,event,place,what,note,{each("note", "Note")}\n2026-01-01,reported,2A,drip,a,b"
  expect parse(text, alder_house()) == parse_row("2026-01-01,reported,2A,drip")
}

test "a separator in an ignored column isn't taken for the file's" {
  text = each(
    "a;b;c;d;e;f,date,event,place,what\ng;h,2026-01-01,reported,2A,drip\n",
    "date\t,\tevent\t,\tplace\t,\twhat\n2026-01-01\t\treported\t\t2A\t\tdrip\n",
  )

  expect parse(text, alder_house()) == parse_row("2026-01-01,reported,2A,drip")
}

test "other columns change nothing, whatever their names, cells and places" (
  others: List<(Text, Text)>,
  seed: u32,
) {
  var header: List<(Text, Text)> = [
    ("date", "2026-01-01"),
    ("event", "reported"),
    ("place", "2A"),
    ("what", "drip"),
  ]
  ignored = others.filter(((name, _)) => not columns.has(name.trim().lower_ascii()))
  header += ignored + ignored.first_items(1)
  var rng = random.new(seed), out = csv.Writer.for_programs(each(',', ';', '\t', '|'))
  rng.shuffle(edit header)
  out.write_row(header.map(((name, _)) => name))
  out.write_row(header.map(((_, content)) => content))
  expect parse(out.take_text(), alder_house()) == parse_row("2026-01-01,reported,2A,drip")
}

test "a quiet day and unrelated work give no events" {
  expect parse_row(each("", "  ", "2026-01-01,fixed,lobby,other", "2026-01-01,own-cause,2A,other"))
    .is_empty()
}

test "a no-access row counts whatever it says that the visit was for" {
  expect parse_row("2026-01-01,No access,2a,{each("", "stain", "other", "dog in the hall")}")
    == [Event { date: day(0), action: :no_access("2A") }]
}

test "a nothing-found row names a part, even one that's called other" {
  row = "2026-01-01,Nothing found,2a,OTHER"
  building = building_file.parse("floor 2: 2A\nvent Other: 2A")
  expect parse("date,event,place,what\n{row}", building)
    == [Event { date: day(0), action: :nothing_found("2A", "Other") }]
  expect parse_row(row).is_empty()
}

test "each mistake is reported with its line" {
  (row, message) = each(
    ("2026-02-30,reported,2A,stain", `"2026-02-30" isn't a date such as 2026-10-05`),
    ("2026-01-01,reported,9Z,stain", `the building has no apartment "9Z"`),
    ("2026-01-01,own-cause,riser,drip", `the building has no apartment "riser"`),
    ("2026-01-01,no-access,riser,", `the building has no apartment "riser"`),
    ("2026-01-01,nothing-found,2A,Attic", `the building has no shared part "Attic"`),
    ("2026-01-01,nothing-found,2A,", `the building has no shared part ""`),
    ("2026-01-01,nothing-found,2a,Branch-3", "branch-3 doesn't serve 2A"),
    ("2026-01-01,repaired,2A,stain", `the building has no shared part "2A"`),
    (
      "2026-01-01,repaired,riser,blockage",
      `found "blockage", but expected one of: leak, corrosion`,
    ),
    (
      "2026-01-01,saw,2A,stain",
      `found "saw", but expected one of: reported, fixed, ruled-out, repaired, own-cause, no-access, nothing-found`,
    ),
    (`2026-01-01,fixed,2A,"stain`, "a quote isn't closed"),
    ("2026-01-01,fixed,2A", "a row has a different number of cells than the header"),
    ("2026-01-01,fixed,2A,stain,x", "a row has a different number of cells than the header"),
  )

  expect parse_row(row) fails Mistake { line: 2, message }
}

test "two stray quotes make one cell of the rows between them, as README.md warns" {
  text = """
    date,event,place,what,note
    2026-01-01,reported,1A,stain,"as before
    2026-01-02,reported,2A,stain,
    2026-01-03,reported,3A,stain,about 6"
    2026-01-04,reported,4A,stain,
    """
  expect parse(text, alder_house()).map(event => event.date.day) == [1, 4]
}

expect parse_row("2026-01-01,reported,2A,stian") fails Mistake { line: 2, .. }

expect parse("date,event,what\n", alder_house()) fails Mistake {
  line: 1,
  message: `the header has no "place" column`,
}

expect parse(each("", `"day","job"`), alder_house()) fails Mistake {
  line: 1,
  message: `the header has no "date" column`,
}

expect parse("date,event,place,what,Date\n", alder_house()) fails Mistake {
  line: 1,
  message: `the header repeats the "date" column`,
}
