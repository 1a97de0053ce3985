// Holds the tables to the one in README.md, which is what the owner has read.
const readme: Str = embed "../README.md"

// The cells of each row of README.md's table of symptoms.
fn documented_rows() -> List<List<Text>> {
  lines = readme.lines()
  header = lines.find("| Symptoms | 100 points against | 50 points against |")
    else panic("README.md has the table")
  var rows = List<List<Text>>()
  for line in lines[header + 2..] {
    if line.is_empty() { break }
    rows.push(line.trim_chars("|").split('|').map(cell => "{cell}"))
  }

  rows
}

fn documented_row(symptom: Symptom) -> List<Text> {
  documented_rows().first_where(row => row[0].contains("`{symptom.word}`"))
    else panic("README.md lists every symptom")
}

// A cell reads like "drain, supply or roof `leak`".
fn names(cell: Str, fault: Fault) -> Bool {
  cell.contains(fault.kind.name) and cell.contains("`{fault.word}`")
}

test "each symptom counts against each fault as README.md says" {
  symptom = each(Symptom.all)
  fault = each(Fault.all)
  row = documented_row(symptom)
  expect weight(fault, symptom.trouble)
    == if names(row[1], fault) { 100 } else if names(row[2], fault) { 50 } else { 0 }
}

test "two symptoms are the same trouble just if README.md has them on one line" {
  one = each(Symptom.all)
  other = each(Symptom.all)
  expect (one.trouble == other.trouble) == (documented_row(one) == documented_row(other))
}

test "README.md lists no symptom that the program lacks" {
  expect documented_rows().sum(row => row[0].count("`")) == 2 * Symptom.all.size
}
