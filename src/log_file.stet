// Reads a log of reports and finished jobs, which is a CSV file such as this:
//
//     date,event,place,what
//     2026-10-05,reported,2A,stain
//     2026-10-19,repaired,stack-a,leak
import csv
import time { Date }
import ./building { Apartment, Building, Suspect }
import ./events { Action, Event }
import ./mistake { Mistake, expected_one_of }
import ./symptoms { Symptom }

const columns: [Str] = ["date", "event", "place", "what"]

// Stands for work that no shared part could cause, such as a broken lock. It has to be said,
// because skipping every unknown word would lose a misspelled symptom.
const unrelated = "other"

type Row { line: Int, date: Text, event: Text, place: Text, what: Text }

pub fn parse(text: Str, building: Building) -> List<Event> {
  rows = read_rows(text) catch csv.ParseError(e) {
    fail Mistake { line: e.line, message: "{e.kind.message()}" }
  }

  rows.filter_map(row => row.to_event(building))
}

fn read_rows(text: Str) -> List<Row> {
  var reader = csv.named_reader(text, csv.guess_separator(text))
  reader.rename_columns(name => name.trim().lower_ascii())
  if columns.first_where(column => not reader.names.has(column)) is some(missing) {
    fail Mistake { line: 1, message: "the header has no \"{missing}\" column" }
  }

  var rows = List<Row>()
  while reader.next() {
    if reader.row.all(content => content.is_blank()) { continue }
    rows.push(Row {
      line: reader.line,
      date: cell(reader, "date"),
      event: keyword(cell(reader, "event")),
      place: cell(reader, "place"),
      what: keyword(cell(reader, "what")),
    })
  }

  rows
}

fn cell(reader: csv.Reader, column: Str) -> Text {
  (reader.get(column) else panic("the header has every column")).trim()
}

// Lets a person write "Slow drain" for slow-drain.
fn keyword(typed: Str) -> Text { typed.lower_ascii().replace(" ", "-") }

// Returns none for unrelated work.
fn Row.to_event(self, building: Building) -> Event? {
  date = Date.parse(@date) else fail @mistake("\"{@date}\" isn't a date such as 2026-10-05")
  if @what == unrelated { return none }
  action: Action = match @event {
    "reported" => :reported(@apartment(building), @symptom())
    "fixed" => :fixed(@apartment(building), @symptom())
    "ruled-out" => :ruled_out(@suspect(building))
    "repaired" => :repaired(@suspect(building))
    else => fail @mistake(expected_one_of(["reported", "fixed", "ruled-out", "repaired"], @event))
  }

  Event { date, action }
}

fn Row.apartment(self, building: Building) -> Apartment {
  building.apartment(@place) else fail @mistake("the building has no apartment \"{@place}\"")
}

fn Row.symptom(self) -> Symptom {
  Symptom.all.first_where(symptom => symptom.word == @what)
    else fail @mistake(expected_one_of(Symptom.all.map(known => known.word) + [unrelated], @what))
}

fn Row.suspect(self, building: Building) -> Suspect {
  part = building.part(@place) else fail @mistake("the building has no shared part \"{@place}\"")
  suspects = part.suspects()
  suspects.first_where(suspect => suspect.fault.word == @what)
    else fail @mistake(expected_one_of(suspects.map(suspect => suspect.fault.word), @what))
}

fn Row.mistake(self, message: Str) -> Mistake { Mistake { line: @line, message } }
