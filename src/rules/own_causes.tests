// Problems whose cause was found in the apartment itself.
import server/scenarios
import ../main { Briefing, expect_briefing }

with scenarios

test "a case is withdrawn when a cause in an apartment leaves it two problems" {
  rows: List<Str> = [
    "2026-03-01,reported,1A,slow-drain",
    "2026-03-02,reported,2A,backup",
    "2026-03-03,reported,3A,gurgling",
    "2026-03-09,own-cause,2A,slow-drain",
    "2026-03-09,own-cause,4A,backup",
    "2026-03-09,own-cause,1A,drip",
  ]

  expect_briefing(rows, Briefing {
    on: "2026-03-10",
    watching: "blocked drain stack-a (2 problems, 197 points) in 1A, 3A",
    closed_cases: """
      2026-03-09  blocked drain stack-a: withdrawn, as the cause in 2A was its own
      """,
  })
}

test "a case that's left with three problems stays open, whatever its points" {
  rows: List<Str> = [
    "2026-01-05,reported,4A,slow-drain",
    "2026-01-06,fixed,4A,slow-drain",
    "2026-02-05,reported,4A,slow-drain",
    "2026-03-01,reported,1A,slow-drain",
    "2026-03-02,reported,2A,backup",
    "2026-03-03,reported,3A,gurgling",
    "2026-11-02,own-cause,4A,slow-drain",
  ]

  expect_briefing(rows, Briefing {
    on: "2026-11-03",
    open_cases: """
      Suspected: blocked drain stack-a (3 problems, 99 points)
        Opened 2026-03-01
        Inspect 1A first: the lowest affected, so nearest the blockage
          points  where  what        seen        last job
              33  1A     slow-drain  2026-03-01
              33  2A     backup      2026-03-02
              33  3A     gurgling    2026-03-03
      """,
  })
}

test "a failed repair doesn't reopen a case that would have two problems" {
  rows: List<Str> = [
    "2026-03-01,reported,1A,slow-drain",
    "2026-03-02,reported,2A,backup",
    "2026-03-03,reported,3A,gurgling",
    "2026-03-05,repaired,stack-a,blockage",
    "2026-03-09,own-cause,2A,backup",
    "2026-03-09,own-cause,3A,gurgling",
    "2026-04-01,reported,1A,backup",
  ]

  expect_briefing(rows, Briefing {
    on: "2026-04-02",
    failed_repairs: "2026-04-01  1A  backup, 27 days after blocked drain stack-a was repaired",
    watching: "blocked drain stack-a (2 problems, 192 points) in 1A",
    closed_cases: "2026-03-05  blocked drain stack-a: repaired",
  })
}

test "damage that shows after its own cause was mended stays aside" {
  rows: List<Str> = [
    "2026-01-05,reported,2A,stain",
    "2026-01-12,fixed,2A,stain",
    "2026-02-01,reported,1A,damp",
    "2026-02-02,own-cause,2A,stain",
    "2026-03-04,reported,2A,stain",
    "2026-04-20,reported,2A,peeling-paint",
  ]

  expect_briefing(
    rows,
    Briefing { on: "2026-04-21", watching: "leaking drain stack-a (1 problem, 79 points) in 1A" },
    options: "--all",
  )
}

test "a first stain fails an own-cause job on day 31, and a repaint with no call fails none" {
  rows: List<Str> = [
    "2026-01-05,reported,1A,drip",
    "2026-01-06,reported,2A,drip",
    "2026-01-07,reported,3A,drip",
    "2026-01-10,repaired,stack-a,leak",
    "2026-01-20,reported,4A,drip",
    "2026-01-21,own-cause,4A,drip",
    "2026-02-09,reported,1A,stain",
    "2026-02-21,reported,4A,peeling-paint",
    "2026-03-01,reported,1A,stain",
    "2026-03-10,fixed,2A,stain",
  ]

  expect_briefing(rows, Briefing {
    on: "2026-03-10",
    failed_repairs: "2026-02-21  4A  peeling-paint, 31 days after its own cause was mended",
    watching: "leaking drain stack-a (2 problems, 183 points) in 4A",
    closed_cases: "2026-01-10  leaking drain stack-a: repaired",
  })
}

test "an own cause that didn't last isn't believed the next time" {
  rows: List<Str> = [
    "2026-03-01,reported,1A,slow-drain",
    "2026-03-02,reported,2A,backup",
    "2026-03-03,reported,3A,gurgling",
    "2026-03-09,own-cause,2A,backup",
    "2026-03-09,own-cause,2A,gurgling",
    "2026-05-01,reported,2A,backup",
    "2026-05-04,own-cause,2A,backup",
  ]

  expect_briefing(rows, Briefing {
    on: "2026-05-05",
    open_cases: """
      Suspected: blocked drain stack-a (4 problems, 348 points)
        Opened 2026-05-01
        Inspect 1A first: the lowest affected, so nearest the blockage
          points  where  what        seen        last job
              83  1A     slow-drain  2026-03-01
              83  2A     backup      2026-03-02  own cause mended 2026-05-04
              83  3A     gurgling    2026-03-03
              99  2A     backup      2026-05-01  own cause mended 2026-05-04
      """,
    failed_repairs: "2026-05-01  2A  backup, 53 days after its own cause was mended",
    closed_cases: """
      2026-03-09  blocked drain stack-a: withdrawn, as the cause in 2A was its own, but open again
      """,
  })
}
