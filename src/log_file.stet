// Reads a log of reports and finished jobs, which is a CSV file such as this:
//
//     date,event,place,what
//     2026-10-05,reported,2A,stain
//     2026-10-19,repaired,stack-a,leak
import csv
import time { Date }
import ./building { Apartment, Building, Part, Suspect }
import ./events { Action, Event }
import ./mistake { Mistake, expected_one_of }
import ./symptoms { Symptom }

const columns: [Str] = ["date", "event", "place", "what"]

const event_words: [Str] = [
  "reported", "fixed", "ruled-out", "repaired", "own-cause", "no-access", "nothing-found",
]

// A tab wins a tie, since the others could only match by trimming the tabs off its cells.
const separators: [csv.Separator] = ['\t', ',', ';', '|']

// Stands for work that no shared part could cause, such as a broken lock. It has to be said,
// because skipping every unknown word would lose a misspelled symptom.
const unrelated = "other"

// `what` is a keyword, and `typed_what` is the same cell for when it's a name.
type Row { line: Int, date: Text, event: Text, place: Text, what: Text, typed_what: Text }

pub fn parse(text: Str, building: Building) -> List<Event> {
  rows = read_rows(text) catch csv.ParseError(e) {
    fail Mistake { line: e.line, message: "{e.kind.message()}" }
  }

  rows.filter_map(row => row.to_event(building))
}

// csv.named_reader won't do, since it refuses a repeated name even if that column is ignored.
fn read_rows(text: Str) -> List<Row> {
  var reader = csv.reader(text, separator_of(text))
  names = read_header(edit reader)
  for column in columns {
    if not names.has(column) {
      fail Mistake { line: reader.line, message: "the header has no \"{column}\" column" }
    }

    if names.count(name => name == column) > 1 {
      fail Mistake { line: reader.line, message: "the header repeats the \"{column}\" column" }
    }
  }

  var rows = List<Row>()
  while reader.next() {
    if reader.row.all(content => content.is_blank()) { continue }
    if reader.row.size != names.size {
      fail csv.ParseError { line: reader.line, kind: :wrong_cell_count }
    }

    rows.push(Row {
      line: reader.line,
      date: cell(reader.row, names, "date"),
      event: keyword(cell(reader.row, names, "event")),
      place: cell(reader.row, names, "place"),
      what: keyword(cell(reader.row, names, "what")),
      typed_what: cell(reader.row, names, "what"),
    })
  }

  rows
}

// The one that finds the most columns in the header, so that what's in the others can't mislead.
fn separator_of(text: Str) -> csv.Separator {
  separators.max_by(separator => {
    var reader = csv.reader(text, separator)
    names = read_header(edit reader) catch _ { [] }
    (columns.count(column => names.has(column)), not names.is_empty())
  }) else panic("there are several")
}

fn read_header(edit reader: csv.Reader) -> List<Text> {
  if reader.next() { reader.row.map(name => name.trim().lower_ascii()) } else { [] }
}

fn cell(row: [Text], names: [Text], column: Str) -> Text {
  row[names.find(column) else panic("the header has every column")].trim()
}

// Lets a person write "Slow drain" for slow-drain.
fn keyword(typed: Str) -> Text { typed.lower_ascii().replace(" ", "-") }

// Returns none for unrelated work.
fn Row.to_event(self, building: Building) -> Event? {
  date = Date.parse(@date) else fail @mistake("\"{@date}\" isn't a date such as 2026-10-05")
  if @is_unrelated(building) { return none }
  action: Action = match @event {
    "reported" => :reported(@apartment(building), @symptom())
    "fixed" => :fixed(@apartment(building), @symptom())
    "ruled-out" => :ruled_out(@suspect(building))
    "repaired" => :repaired(@suspect(building))
    "own-cause" => :own_cause(@apartment(building), @symptom())
    "no-access" => :no_access(@apartment(building).name)
    "nothing-found" => @nothing_found(building)
    else => fail @mistake(expected_one_of(event_words, @event))
  }

  Event { date, action }
}

// A door is locked whatever the visit was for, and a part may have any name.
fn Row.is_unrelated(self, building: Building) -> Bool {
  @what == unrelated and match @event {
    "no-access" => false
    "nothing-found" => building.part(unrelated) is none
    else => true
  }
}

fn Row.nothing_found(self, building: Building) -> Action {
  apartment = @apartment(building).name
  part = @part(building, @typed_what)
  if not part.serves.has(apartment) { fail @mistake("{part.name} doesn't serve {apartment}") }
  :nothing_found(apartment, part.name)
}

fn Row.apartment(self, building: Building) -> Apartment {
  building.apartment(@place) else fail @mistake("the building has no apartment \"{@place}\"")
}

fn Row.symptom(self) -> Symptom {
  Symptom.all.first_where(symptom => symptom.word == @what)
    else fail @mistake(expected_one_of(Symptom.all.map(known => known.word) + [unrelated], @what))
}

fn Row.part(self, building: Building, name: Str) -> read Part {
  building.part(name) else fail @mistake("the building has no shared part \"{name}\"")
}

fn Row.suspect(self, building: Building) -> Suspect {
  suspects = @part(building, @place).suspects()
  suspects.first_where(suspect => suspect.fault.word == @what)
    else fail @mistake(expected_one_of(suspects.map(suspect => suspect.fault.word), @what))
}

fn Row.mistake(self, message: Str) -> Mistake { Mistake { line: @line, message } }
