import ./helpers { alder_house, day, story, three_backups, wet_column }

fn briefing_on(number: Int, steps: [Str], shows_all: Bool = false) -> Text {
  book = casebook.replay(alder_house(), story(steps), day(number))
  write(book, Scope { today: day(number), shows_all })
}

test "a reopened case is shown with its rival, its evidence and the repair that failed" {
  steps = wet_column + [
    "12 reported 1A damp",
    "20 repaired stack-a leak",
    "25 fixed 1A stain",
    "50 reported 2A drip",
  ]
  expect briefing_on(50, steps) == """
    Briefing for 2026-02-20

    OPEN CASES
      Suspected: leaking drain stack-a (4 problems, 367 points)
        Opened 2026-01-10, and reopened 2026-02-20 when a repair didn't last
        Inspect 4A first: it's over 3A, which has the highest water damage
        Could also be leaking supply pipe riser (4 problems, 367 points): try 4A
        Could also be leaking supply pipe branch-3 (3 problems, 277 points): try 3A
          points  where  what         seen                      last job
              90  1A     stain, damp  2026-01-01 to 2026-01-13  stain fixed 2026-01-26
              88  2A     drip         2026-01-06                stack-a repaired 2026-01-21
              89  3A     stain        2026-01-10                stack-a repaired 2026-01-21
             100  2A     drip         2026-02-20

    REPAIRS THAT DIDN'T LAST
      2026-02-20  2A  drip, 30 days after leaking drain stack-a was repaired

    WATCHING
      None.

    CLOSED CASES
      2026-01-21  leaking drain stack-a: repaired, but open again
      2026-01-21  leaking supply pipe riser: explained by the repair of leaking drain stack-a, but open again

    """
}

test "a case whose evidence has all faded is still shown" {
  expect briefing_on(1000, wet_column)
    .contains("Suspected: leaking drain stack-a (3 problems, 0 points)")
}

test "two problems are watched, and one is shown only on request" {
  steps: List<Str> = ["0 reported 2A backup", "0 reported 1A backup"]
  expect briefing_on(0, steps)
    .contains("  blocked drain stack-a (2 problems, 200 points) in 1A, 2A\n")
  expect not briefing_on(0, steps[..1]).contains("stack-a")
  expect briefing_on(0, steps[..1], shows_all: true).contains("(1 problem, 100 points) in 2A")
}

test "failed repairs and closed cases are news for 90 days" {
  steps = wet_column + ["10 fixed 2A drip", "20 reported 2A drip", "20 ruled-out riser leak"]
  news = each("riser: ruled out", "drip, 10 days after the drip was fixed")
  expect briefing_on(110, steps).contains(news)
  expect not briefing_on(111, steps).contains(news)
  expect briefing_on(111, steps, shows_all: true).contains(news)
}

test "a faded case is shown, though a stronger suspect that's only watched explains all of it" {
  // The mold makes a case against the vent, but is only worth 150 points against the drain.
  mold: List<Str> = ["0 reported 2B mold", "0 reported 3B mold", "0 reported 4B mold"]
  later: List<Str> = ["300 reported 2C stain"]
  expect briefing_on(300, mold + later).contains("Suspected: blocked vent bath-duct (3 problems")
  expect briefing_on(300, mold + later)
    .contains("leaking drain stack-c (4 problems, 127 points) in")
}

test "a yearly call about one stain is one line of evidence" {
  expect briefing_on(800, wet_column + ["400 reported 1A stain", "800 reported 1A stain"])
    .contains("Suspected: leaking drain stack-a (3 problems, 100 points)")
}

test "a second coat of paint that doesn't last is listed" {
  steps: List<Str> = ["0 fixed 2A stain", "25 fixed 2A stain", "200 reported 2A stain"]
  expect briefing_on(200, steps).contains("2A  stain, 175 days after the stain was fixed")
}

test "a problem with no suspect left is watched for a year, while it has had no job" {
  steps: List<Str> = [
    "0 reported 1A gurgling",
    "0 ruled-out stack-a blockage",
    "1 reported 1A backup",
  ]
  line = "  no suspect left for 1A: gurgling, backup (seen 2026-01-01 to 2026-01-02)\n"
  expect briefing_on(365, steps, shows_all: each(false, true)).contains("WATCHING\n{line}\n")
  expect not briefing_on(366, steps).contains("no suspect left")

  ending = each("2 fixed 1A backup", "2 repaired stack-a blockage", "1 ruled-out stack-a blockage")
  expect not briefing_on(2, steps + [ending]).contains("no suspect left")
}

test "a problem that no part could cause never had a suspect to lose" {
  expect not briefing_on(9, ["0 reported 1A stale-air", "9 reported 1A stale-air"], shows_all: true)
    .contains("1A")
}

test "the locked doors ahead of the visit are listed, but not for a rival" {
  steps = wet_column + ["10 no-access 4A ", "11 no-access 3A ", "11 no-access 1A "]
  expect briefing_on(12, steps).contains(
    "    Inspect 2A first: next in line\n"
      + "    Tried 4A: no access 2026-01-11\n"
      + "    Tried 3A: no access 2026-01-12\n"
      + "    Could also be leaking supply pipe riser (3 problems, 296 points): try 2A\n"
  )

  locked_out = briefing_on(12, steps + ["12 no-access 2A "])
  expect locked_out.contains("2026-01-10\n    No apartment left to try\n    Tried 4A")
  expect locked_out.contains("riser (3 problems, 296 points): no apartment left to try\n")
}

test "an own-cause job is shown as a last job, and as a failure" {
  steps = wet_column + ["20 own-cause 2A drip", "23 reported 2A drip"]
  expect briefing_on(23, steps).contains("2A     drip   2026-01-06  own cause mended 2026-01-21\n")
  expect briefing_on(23, steps).contains("2A  drip, 3 days after its own cause was mended\n")
}

test "a problem picks the visit while it has a point, and then only if no other has" {
  shows_all = each(false, true)
  expect briefing_on(364, three_backups, shows_all).contains("Inspect 1A first: the lowest")
  expect briefing_on(365, three_backups + ["365 no-access 1A "], shows_all)
    .contains("Inspect 2A first: the lowest affected, so nearest the blockage\n      points")
  expect briefing_on(374, three_backups, shows_all).contains("Inspect 1A first: the lowest")
  expect briefing_on(374, three_backups + ["9 reported 4A backup"], shows_all)
    .contains("Inspect 2A first: the lowest")
}

test "faded water damage is no reason for a visit" {
  expect briefing_on(400, wet_column + ["300 reported 1C low-pressure"])
    .contains("Inspect 1C first: it has the most evidence\n")
}

test "a problem that began after nothing was found still undoes that once it has faded" {
  steps: List<Str> = [
    "0 reported 1A backup",
    "1 nothing-found 1A stack-a",
    "9 reported 2A backup",
    "9 reported 3A backup",
    "300 reported 1A backup",
  ]

  expect briefing_on(400, steps).contains("Inspect 1A first: the lowest")
}

test "a problem has a row for 364 days, and then only on request or to make up three" {
  four = three_backups + ["9 reported 4A backup"]
  expect briefing_on(364, four).contains(" 1  1A     backup  2026-01-01\n")
  expect not briefing_on(365, four).contains("1A")
  expect briefing_on(365, three_backups).contains(" 0  1A     backup  2026-01-01\n")
  expect briefing_on(365, four, shows_all: true)
    .contains("last job\n           0  1A     backup  2026-01-01\n")
}

test "a case stays open on the problems that it holds, however few have points" {
  steps = three_backups + ["9 reported 4A backup", "370 own-cause 4A backup"]
  expect briefing_on(370, steps).contains("Suspected: blocked drain stack-a (3 problems, 4 points)")
  expect briefing_on(370, steps + ["370 own-cause 1A backup"]).contains("stack-a: withdrawn")
}

test "a case that has all faded is no rival of one about other trouble" {
  stale: List<Str> = ["0 reported 2B stale-air", "0 reported 3B mold", "0 reported 4B stale-air"]
  steps = three_backups + stale
  text = briefing_on(each(370, 1000), steps, shows_all: each(false, true))
  expect text.contains("Suspected: blocked drain stack-a") and not text.contains("Could also be")
  expect text.contains(
    "  Suspected: blocked vent bath-duct (3 problems, 0 points)\n"
      + "    Opened 2026-01-01\n"
      + "    Inspect 4B first: the highest affected, so nearest the blockage\n"
  )
}

test "rivals are still one item when their problems have all faded" {
  text = briefing_on(1000, wet_column)
  expect text.count("Suspected:") == 1
  expect text.contains("riser (3 problems, 0 points): try 4A\n")
}
