import ./helpers { day, story }

// A repair is taken to be for the newest problem.
fn problems_after(steps: [Str]) -> List<Problem> {
  var history = History()
  for event in story(steps) {
    match event.action {
      :reported(apartment, symptom) => _ = history.note_call(event.date, apartment, symptom)
      :fixed(apartment, symptom) => _ = history.note_fix(event.date, apartment, symptom)
      :repaired(suspect) => {
        newest = ProblemId.at(history.problems, history.problems.size - 1)
        history.note_repair(Set.of([newest]), event.date, suspect)
      }
      :own_cause(apartment, symptom) =>
        _ = history.note_own_cause(event.date, apartment, symptom.trouble)
      :no_access(_) | :nothing_found(_, _) | :ruled_out(_) => {}
    }
  }

  history.problems
}

fn count(steps: [Str]) -> Int { problems_after(steps).size }

test "calls about one wet patch are one problem, whatever the caller's words" {
  found = problems_after(["0 reported 2A stain", "9 reported 2A drip", "300 reported 2A stain"])
  expect found.size == 1
  expect found[0].symptoms == [:stain, :drip]
  expect (found[0].first_seen, found[0].last_seen) == (day(0), day(300))
}

test "another apartment or another trouble is another problem" {
  expect count(["0 reported 2A stain", "0 reported 3A stain", "0 reported 2A backup"]) == 3
}

test "a call after a year's silence starts afresh, but a late job doesn't" {
  first = each("0 reported 2A drip", "0 reported 2A stain")
  expect count([first, "364 reported 2A drip"]) == 1
  expect count([first, "365 reported 2A drip"]) == 2
  expect count([first, "400 fixed 2A stain"]) == 1
}

test "a stain is the same problem until it's fixed, though a drip has come and gone" {
  expect count(["0 reported 2A stain", "365 reported 2A stain"]) == 1
  event = each("reported", "fixed")
  expect count([
    "0 reported 2A stain",
    "1 fixed 2A drip",
    "40 fixed 2A drip",
    "900 {event} 2A stain",
  ]) == 2
}

test "a job breaks the silence" {
  expect count(["0 reported 2A drip", "10 fixed 2A drip", "374 reported 2A stain"]) == 1
  expect count(["0 reported 2A drip", "10 fixed 2A drip", "375 reported 2A stain"]) == 2
}

test "a repaint that nobody called for is only put down to an old drip for a year" {
  expect count(["0 reported 2A drip", "10 fixed 2A drip", "374 fixed 2A stain"]) == 1
  expect count(["0 reported 2A drip", "10 fixed 2A drip", "375 fixed 2A stain"]) == 2
  expect count(["0 fixed 2A damp", "30 reported 2A damp", "394 fixed 2A stain"]) == 1
  expect count(["0 fixed 2A damp", "30 reported 2A damp", "395 fixed 2A stain"]) == 2
  expect count(["0 fixed 2A drip", "100 reported 2A stain", "900 fixed 2A stain"]) == 1
  expect count(["0 reported 2A drip", "900 fixed 2A stain"]) == 1
}

test "a problem that's back within 180 days shows that the job didn't last" {
  event = each("reported", "fixed")
  expect problems_after(["0 fixed 2A stain", "180 {event} 2A damp"])[1].undid
    == [Job { date: day(0), work: :fix(:stain) }]
  expect problems_after(["0 fixed 2A stain", "181 {event} 2A damp"])[1].undid.is_empty()
}

test "a second visit is the same problem, but endless visits aren't" {
  expect count(["0 fixed 2A stain", "30 fixed 2A stain"]) == 1
  expect count(["0 fixed 2A stain", "31 fixed 2A stain"]) == 2
  expect count(["0 fixed 2A backup", "21 fixed 2A backup", "42 fixed 2A backup"]) == 2
}

test "after a repair, a drip should stop and damp should dry" {
  (call, problems) = each(
    ("12 reported 2A drip", 1),
    ("13 reported 2A drip", 2),
    ("40 reported 2A damp", 1),
    ("41 reported 2A damp", 2),
  )

  job = each("10 repaired stack-a leak", "10 own-cause 2A stain", "10 fixed 2A drip")
  expect count(["0 reported 2A drip", job, call]) == problems
}

test "first damage is new from 31 days after the latest repair, unless it's only repainted" {
  word = each("stain", "peeling-paint")
  repair = each("repaired stack-a leak", "own-cause 2A stain")
  steps: List<Str> = ["0 reported 2A drip", "1 fixed 2A drip", "5 {repair}", "10 {repair}"]
  expect count(steps + ["40 reported 2A {word}"]) == 1
  expect problems_after(steps + ["41 reported 2A {word}"])[1].undid.size == 3
  expect count(steps + ["200 fixed 2A {word}"]) == 1
  expect count(steps[..2] + ["200 reported 2A {word}"]) == 1
}

test "each symptom has just so long to go after a job, and then shows that the job failed" {
  (symptom, days) = each(
    ("damp", 30),
    ("drip", 2),
    ("sewer-smell", 2),
    ("rusty-water", 2),
    ("stale-air", 2),
    ("condensation", 2),
    ("slow-drain", 0),
    ("backup", 0),
    ("gurgling", 0),
    ("low-pressure", 0),
    ("stain", 0),
    ("peeling-paint", 0),
    ("mold", 0),
  )

  call = "0 reported 2A {symptom}"
  fix = "10 fixed 2A {symptom}"
  expect count([call, fix, "{10 + days} reported 2A {symptom}"]) == 1
  expect problems_after([call, fix, "{11 + days} reported 2A {symptom}"])
      .map(problem => problem.undid.size)
    == [0, 1]
}

test "only a stain, peeling paint and mold outlast the repair of their cause" {
  word = each(Symptom.all).word
  steps = ["0 reported 2A {word}", "10 repaired stack-a leak", "100 reported 2A {word}"]
  expect (count(steps.map(step => step[..])) == 1) == (word is "stain" | "peeling-paint" | "mold")
}

test "a second fix that hasn't had its time isn't blamed with the first" {
  expect problems_after(["0 fixed 2A damp", "25 fixed 2A damp", "35 reported 2A damp"])[1].undid
    == [Job { date: day(0), work: :fix(:damp) }]
}

test "any damage has 30 days to show after a repair, whatever was tried before or since" {
  word = each("stain", "peeling-paint", "mold")
  fix = "{each(0, 110, 129)} fixed 2A {word}"
  repair = each("100 repaired stack-a leak", "100 own-cause 2A {word}")
  steps: List<Str> = ["0 reported 2A {word}", fix, repair]
  expect count(steps + ["130 reported 2A {word}", "900 reported 2A {word}"]) == 1
  expect count(steps + ["131 reported 2A {word}"]) == 2
}

test "the fix of damage that showed after a repair is a job of its own, however late" {
  steps: List<Str> = ["0 fixed 2A stain", "100 repaired stack-a leak", "101 reported 2A stain"]
  expect count(steps + ["200 fixed 2A stain"]) == 1
  expect count(steps + ["120 fixed 2A stain", "150 fixed 2A stain"]) == 1
  expect count(steps + ["120 fixed 2A drip", "150 reported 2A stain"]) == 1
}

test "a repaint that nobody called for just after a repair is only a follow-up" {
  steps: List<Str> = ["0 fixed 2A stain", "100 repaired stack-a leak", "120 fixed 2A stain"]
  expect count(steps) == 1
  expect count(steps + ["150 fixed 2A stain"]) == 2
}

test "a day's own causes are one job, on all of that apartment's problems of that trouble" {
  found = problems_after([
    "0 reported 2A backup",
    "400 reported 2A backup",
    "400 reported 2A drip",
    "400 reported 3A backup",
    "401 own-cause 2A gurgling",
    "401 own-cause 2A backup",
    "401 own-cause 4A backup",
  ])

  expect found.map(problem => problem.jobs.size) == [1, 0, 1, 0]
}

test "a fix ends the wait that it names, or else the other" {
  (one, other) = each(("stain", "peeling-paint"), ("peeling-paint", "stain"))
  expect count(["0 reported 2A {one}", "5 fixed 2A {other}", "90 reported 2A {one}"]) == 2
  both: List<Text> = ["0 reported 2A {one}", "1 reported 2A {other}", "5 fixed 2A {one}"]
  steps = both.map(step => step[..])
  expect count(steps + ["90 reported 2A {other}", "200 fixed 2A {other}"]) == 1
  expect count(steps + ["90 fixed 2A {one}"]) == 1
  expect count(steps + ["90 fixed 2A {one}", "91 reported 2A {other}"]) == 2
}

test "damage that's back after its own fix fails the jobs, though the other is still waiting" {
  found = problems_after([
    "0 reported 2A stain",
    "1 reported 2A peeling-paint",
    "5 repaired stack-a leak",
    "9 fixed 2A stain",
    "50 reported 2A peeling-paint",
    "60 reported 2A stain",
    "70 reported 2A peeling-paint",
  ])

  expect found.map(problem => (problem.last_seen, problem.undid.size))
    == [(day(70), 0), (day(60), 2)]
}
