import ./helpers { alder_house, day, story, three_backups, wet_column }

fn book_after(steps: [Str]) -> Casebook { replay(alder_house(), story(steps), day(2000)) }

// Names the cases that are open years later, as in "stack-a leak, riser leak".
fn open_cases(steps: [Str]) -> Text {
  book_after(steps).dossiers
    .filter(dossier => dossier.open_case is not none)
    .map(dossier => "{dossier.suspect.part.name} {dossier.suspect.fault.word}")
    .join(", ")
}

test "three repainted ceilings point to the pipe above them" {
  steps = [
    "0 reported 2A stain",
    "10 fixed 2A stain",
    "90 reported 2B stain",
    "100 fixed 2B stain",
    "180 reported 2C stain",
    "190 fixed 2C stain",
  ]

  expect open_cases(steps[..4]) == ""
  expect open_cases(steps[..5]) == "branch-3 leak"
  expect open_cases(steps) == "branch-3 leak"
}

test "they do so even where a drip was fixed years before" {
  drips: List<Str> = ["0 fixed 2A drip", "400 fixed 2B drip"]
  stains: List<Str> = ["1000 fixed 2A stain", "1010 fixed 2B stain", "1020 fixed 2C stain"]
  expect open_cases(drips + stains) == "branch-3 leak"
}

test "one ceiling that's repainted three times opens a case, but three calls don't" {
  expect open_cases(["0 fixed 1A stain", "60 fixed 1A stain", "120 fixed 1A stain"])
    == "stack-a leak, riser leak"
  expect open_cases(["0 reported 1A stain", "1 reported 1A drip", "2 reported 1A damp"]) == ""
}

test "problems that are far apart in time don't add up, unless the tenant is still calling" {
  steps: List<Str> = ["0 reported 2A stain", "170 reported 2B stain", "340 reported 2C stain"]
  expect open_cases(steps) == ""
  expect open_cases(steps + ["350 reported 2A stain"]) == "branch-3 leak"
}

test "mold along a duct counts more against the vent than against a drain" {
  expect open_cases(["0 reported 2B mold", "5 reported 3B mold", "9 reported 4B mold"])
    == "bath-duct blockage"
}

test "problems that no one fault explains open nothing" {
  expect open_cases(["0 reported 1A backup", "0 reported 2A stain", "0 reported 3A rusty-water"])
    == ""
  expect open_cases(["0 reported 1A backup", "0 reported 2A backup", "0 reported 2B backup"]) == ""
}

test "events after the day in question are left out" {
  steps: List<Str> = ["1999 reported 1A backup", "1999 reported 2A backup"]
  expect open_cases(steps + ["2000 reported 3A backup"]) == "stack-a blockage"
  expect open_cases(steps + ["2001 reported 3A backup"]) == ""
}

test "ruling out one suspect leaves its rival" {
  expect open_cases(wet_column) == "stack-a leak, riser leak"
  expect open_cases(wet_column + ["20 ruled-out stack-a leak"]) == "riser leak"
}

test "it takes new problems to accuse a suspect that was ruled out" {
  cleared = wet_column + ["20 ruled-out stack-a leak"]
  calls: List<Str> = ["30 reported 1A stain", "30 reported 2A drip", "30 reported 3A stain"]
  fixes: List<Str> = ["21 fixed 1A stain", "21 fixed 2A drip", "21 fixed 3A stain"]
  expect open_cases(cleared + calls) == "riser leak"
  expect open_cases(cleared + fixes + calls) == "stack-a leak, riser leak, branch-3 leak"
}

test "a repair closes its own case and the rival that it explains" {
  expect open_cases(wet_column + ["20 repaired stack-a leak"]) == ""
}

test "it does so even if it had been ruled out, and the rival's first problem has faded" {
  steps =
    wet_column + ["12 fixed 1A stain", "20 ruled-out stack-a leak", "366 repaired stack-a leak"]
  expect open_cases(steps) == ""
  expect open_cases(steps + ["400 reported 1A drip"]) == "riser leak"
}

test "a repair leaves a case that it explains only in part, or less well" {
  expect open_cases(wet_column + ["10 reported 1C damp", "20 repaired stack-a leak"])
    == "riser leak"
  mold: List<Str> = ["0 reported 2B mold", "5 reported 3B mold", "9 reported 4B mold"]
  expect open_cases(mold + ["20 repaired stack-c leak"]) == "bath-duct blockage"
}

test "clearing a drain doesn't close the case about its leak" {
  expect open_cases(wet_column + ["20 repaired stack-a blockage"]) == "stack-a leak, riser leak"
}

test "a repair that doesn't last reopens every case that it closed" {
  repaired = wet_column + ["20 repaired stack-a leak"]
  expect open_cases(repaired + ["200 reported 2A drip"]) == "stack-a leak, riser leak"
  expect open_cases(repaired + ["201 reported 2A drip"]) == ""
  expect open_cases(repaired + ["150 repaired stack-a leak", "300 reported 2A drip"])
    == "stack-a leak"
  expect open_cases(repaired + ["21 ruled-out riser leak", "200 reported 2A drip"])
    == "stack-a leak"
}

test "a later repair doesn't stop a failed one from reopening its case" {
  steps = wet_column + ["20 repaired stack-a leak", "30 reported 4A mold"]
  expect open_cases(steps + ["40 repaired stack-a leak", "60 reported 2A drip"])
    == "stack-a leak, riser leak, branch-3 leak"
}

test "a faded case whose repair took two days reopens when it fails" {
  steps = wet_column + ["400 repaired stack-a leak", "401 repaired stack-a leak"]
  expect open_cases(steps + ["450 reported 2A drip"]) == "stack-a leak, riser leak"
}

test "a case that reopens twice keeps its opening date, and shows the latest reopening" {
  once = wet_column + ["20 repaired stack-a leak", "50 reported 2A drip"]
  book = book_after(once + ["60 repaired stack-a leak", "90 reported 2A drip"])
  expect book.dossiers[0].open_case == dossier.Case { opened: day(9), reopened: day(90) }
}

test "the stain that a mended leak left behind reopens nothing" {
  afterward: List<Str> = ["90 reported 1A stain", "100 fixed 1A stain"]
  expect open_cases(wet_column + ["20 repaired stack-a leak"] + afterward) == ""
}

test "a failed repair gives back evidence that hadn't yet made a case" {
  steps: List<Str> = ["0 reported 1A backup", "1 reported 2A backup", "2 repaired stack-a blockage"]
  expect open_cases(steps + ["30 reported 1A backup"]) == "stack-a blockage"
  expect open_cases(steps + ["30 reported 3A backup"]) == ""
}

test "a call about an old problem doesn't hide that its repair then failed" {
  call = each("370 reported 2A stain", "370 reported 2A damp")
  steps = wet_column + ["360 repaired stack-a leak", call, "400 reported 2A drip"]
  expect open_cases(steps) == "stack-a leak, riser leak"
}

test "stains that nobody repainted don't accuse the mended pipe again, a year later" {
  stains: List<Str> = ["0 reported 2A stain", "1 reported 2B stain", "2 reported 2C stain"]
  calls: List<Str> = ["400 reported 2A stain", "400 reported 2B stain", "400 reported 2C stain"]
  expect open_cases(stains + ["10 repaired branch-3 leak"] + calls) == ""
}

test "old stains don't hide the drips that follow a late repair" {
  stains: List<Str> = ["0 reported 2A stain", "1 reported 2B stain"]
  calls: List<Str> = ["410 reported 2A stain", "410 reported 2B stain"]
  steps = stains + ["400 repaired branch-3 leak"] + calls
  expect open_cases(steps) == ""
  expect open_cases(steps + ["420 reported 2A drip"]).contains("branch-3 leak")
}

test "a repair gets its time to work, though the ceiling was repainted before it" {
  steps = wet_column + ["12 fixed 1A stain", "100 repaired stack-a leak"]
  expect open_cases(steps + [each("102 reported 1A drip", "130 reported 1A damp")]) == ""
  expect open_cases(steps + ["130 reported 1A damp", "131 reported 1A damp"])
    == "stack-a leak, riser leak"
}

test "a cause in one apartment withdraws every case that needed its problem" {
  expect open_cases(wet_column + ["20 own-cause 2A stain"]) == ""
  expect open_cases(wet_column + [each("20 own-cause 2A mold", "20 own-cause 4A stain")])
    == "stack-a leak, riser leak"
}

test "a withdrawn case's other problems still count" {
  book = book_after(three_backups + ["16 own-cause 2A backup", "27 reported 4A backup"])
  expect book.dossiers[1].open_case == dossier.Case { opened: day(27) }
}

test "a part's repair isn't put down to a problem that's aside, even for its unfixed damage" {
  book = book_after(wet_column + ["10 own-cause 1A stain", "20 repaired stack-a leak"])
  expect book.history.problems.map(problem => problem.jobs.last()?.date)
    == [day(10), day(20), day(20)]
}

test "a problem that's aside doesn't stop a repair from explaining a rival's case" {
  steps = wet_column + ["10 reported 1C damp", "15 own-cause 1C damp", "20 repaired stack-a leak"]
  expect open_cases(steps) == ""
}

test "the returning problem counts toward the three that a reopened case needs" {
  steps = three_backups + ["12 repaired stack-a blockage", "16 own-cause 2A backup"]
  expect book_after(steps + ["37 reported 1A backup"]).dossiers[1].open_case
    == dossier.Case { opened: day(9), reopened: day(37) }
}

test "an own-cause job that doesn't last brings its problem back, to a new case" {
  steps = three_backups + ["16 own-cause 2A backup", "196 {each("reported", "fixed")} 2A backup"]
  book = book_after(steps.map(step => step[..]))
  expect book.dossiers[1].open_case == dossier.Case { opened: day(196) }
  expect book.dossiers[1].evidence(book.history, day(196)).size == 4
}

test "a problem stays aside if its job lasted, until a later own-cause job doesn't" {
  steps: List<Str> = ["0 reported 2A backup", "9 own-cause 2A backup", "190 reported 2A backup"]
  expect book_after(steps).history.problems.map(problem => problem.is_aside) == [true, false]
  again = book_after(steps + ["191 own-cause 2A backup", "200 reported 2A backup"])
  expect again.history.problems.map(problem => problem.is_aside) == [false, false, false]
}

test "a problem that was put to rest, even while it was aside, doesn't come back" {
  rest = "{each(5, 12)} {each("repaired", "ruled-out")} stack-a blockage"
  steps: List<Str> = [
    "0 reported 2A backup",
    "9 own-cause 2A backup",
    rest,
    "188 reported 2A backup",
  ]
  book = book_after(steps)
  expect book.dossiers[1].evidence(book.history, day(188)).size == 1
}

test "an own cause is believed again once one has lasted" {
  twice: List<Str> = [
    "0 reported 2A backup",
    "1 own-cause 2A backup",
    "9 reported 2A backup",
    "10 own-cause 2A backup",
  ]

  (third, is_believed) = each((190, false), (191, true))
  steps = twice + ["{third} reported 2A backup", "200 own-cause 2A backup"]
  expect book_after(steps).history.problems.map(problem => problem.is_aside)
    == List.filled(3, is_believed)
}

// How many problems are held against the riser's leak on that day.
fn against_riser(steps: [Str], today: Int) -> Int {
  book = replay(alder_house(), story(steps), day(today))
  riser = book.dossiers[book.position_of(helpers.suspect("riser", :supply_leak))]
  riser.evidence(book.history, day(today)).size
}

test "a watched rival's faded problem only keeps it watched if it has unfixed damage" {
  steps: List<Str> = ["400 reported 1A drip", "410 repaired stack-a leak"]
  expect against_riser(steps + ["0 reported 1C drip"], 410) == 0
  expect against_riser(steps + ["0 reported 1C stain", "5 fixed 1C stain"], 410) == 0
  expect against_riser(steps + ["0 reported 1C stain"], 410) == 1
}

test "a late repair answers a rival's old stains, which a call would give points again" {
  steps: List<Str> = ["0 reported 1A stain", "500 reported 1A stain"]
  expect against_riser(steps, 500) == 1
  expect against_riser(steps + ["400 repaired stack-a leak"], 500) == 0
}

test "a repair that explains nothing doesn't put a problem that's aside to rest" {
  steps: List<Str> = ["0 reported 1A drip", "1 own-cause 1A drip", "20 reported 1A drip"]
  expect against_riser(steps + ["10 repaired bath-duct blockage"], 20) == 2
}

// A stain that was never painted, and a later drip that came and went.
const old_stain: List<Str> = [
  "0 reported 1A stain",
  "5 repaired stack-a leak",
  "240 reported 1A drip",
  "241 fixed 1A drip",
]

fn replayed_problems(steps: [Str]) -> List<Problem> { book_after(steps).history.problems }

test "other words for an old stain don't revive a later drip, but can join one that goes on" {
  found = replayed_problems(old_stain + ["1000 reported 1A peeling-paint"])
  expect found.map(problem => problem.last_seen) == [day(1000), day(240)]
  joined = replayed_problems(old_stain + ["999 reported 1A drip", "1000 reported 1A peeling-paint"])
  expect joined.map(problem => problem.last_seen) == [day(0), day(240), day(1000)]
}

test "a repair that's put down to an old stain fails when the trouble is back" {
  since: List<Str> = each([], ["1000 reported 1A stain", "1001 fixed 1A stain"])
  found =
    replayed_problems(old_stain + since + ["1010 repaired stack-a leak", "1050 reported 1A drip"])
  expect found[2].undid.last()?.date == day(1010)
}

test "the painting of an old stain fails when the stain is back" {
  found = replayed_problems(old_stain + ["1001 fixed 1A stain", "1050 reported 1A stain"])
  expect found[2].undid.map(job => job.date) == [day(1001)]
}

test "an old stain that was rung about has had a job once it's painted" {
  steps: List<Str> = ["0 reported 1A stain", "400 reported 1A drip", "900 reported 1A stain"]
  expect replayed_problems(steps + ["901 fixed 1A stain"])[0].jobs.size == 1
}
