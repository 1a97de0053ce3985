// Stains and peeling paint, which outlast their cause and wait for a fix of their own.
import server/scenarios
import ../main { Briefing, expect_briefing }

with scenarios

const mended_stack: List<Str> = [
  "2026-01-05,reported,1A,stain",
  "2026-01-10,fixed,1A,stain",
  "2026-02-02,reported,2A,stain",
  "2026-02-06,fixed,2A,stain",
  "2026-03-02,reported,3A,stain",
  "2026-04-01,repaired,stack-a,leak",
]

test "stains that show just after a repair wait for paint, and don't fail it" {
  rows = mended_stack + [
    "2026-04-02,reported,1A,stain",
    "2026-05-01,reported,2A,peeling-paint",
    "2026-06-15,reported,1A,stain",
  ]

  expect_briefing(rows, Briefing {
    on: "2026-06-15",
    closed_cases: "2026-04-01  leaking drain stack-a: repaired",
  })
}

test "a stain is excused on day 30 after a repair, and not on day 31" {
  rows = mended_stack + [
    "2026-05-01,reported,1A,stain",
    "2026-05-02,reported,2A,stain",
  ]

  expect_briefing(rows, Briefing {
    on: "2026-05-02",
    open_cases: """
      Suspected: leaking drain stack-a (4 problems, 360 points)
        Opened 2026-03-02, and reopened 2026-05-02 when a repair didn't last
        Inspect 4A first: it's over 3A, which has the highest water damage
          points  where  what   seen                      last job
             100  1A     stain  2026-01-05 to 2026-05-01  stack-a repaired 2026-04-01
              76  2A     stain  2026-02-02                stack-a repaired 2026-04-01
              84  3A     stain  2026-03-02                stack-a repaired 2026-04-01
             100  2A     stain  2026-05-02
      """,
    failed_repairs: """
      2026-05-02  2A  stain, 85 days after the stain was fixed
      2026-05-02  2A  stain, 31 days after leaking drain stack-a was repaired
      """,
    closed_cases: "2026-04-01  leaking drain stack-a: repaired, but open again",
  })
}

test "a stain that was excused fails the repair if it's back after its fix" {
  rows = mended_stack + [
    "2026-04-02,reported,1A,stain",
    "2026-05-11,fixed,1A,stain",
    "2026-06-15,reported,1A,stain",
  ]

  expect_briefing(rows, Briefing {
    on: "2026-06-15",
    open_cases: """
      Suspected: leaking drain stack-a (4 problems, 316 points)
        Opened 2026-03-02, and reopened 2026-06-15 when a repair didn't last
        Inspect 4A first: it's over 3A, which has the highest water damage
          points  where  what   seen                      last job
              80  1A     stain  2026-01-05 to 2026-04-02  stain fixed 2026-05-11
              64  2A     stain  2026-02-02                stack-a repaired 2026-04-01
              72  3A     stain  2026-03-02                stack-a repaired 2026-04-01
             100  1A     stain  2026-06-15
      """,
    failed_repairs: """
      2026-06-15  1A  stain, 156 days after the stain was fixed
      2026-06-15  1A  stain, 75 days after leaking drain stack-a was repaired
      2026-06-15  1A  stain, 35 days after the stain was fixed
      """,
    closed_cases: "2026-04-01  leaking drain stack-a: repaired, but open again",
  })
}

test "first peeling paint is taken for a waiting stain, but damp fails the repair" {
  rows: List<Str> = [
    "2026-01-05,reported,1A,stain",
    "2026-01-06,reported,2A,stain",
    "2026-01-07,reported,3A,stain",
    "2026-01-10,repaired,stack-a,leak",
    "2026-05-01,reported,1A,peeling-paint",
    "2026-05-04,reported,2A,damp",
  ]

  expect_briefing(rows, Briefing {
    on: "2026-05-04",
    open_cases: """
      Suspected: leaking drain stack-a (4 problems, 336 points)
        Opened 2026-01-07, and reopened 2026-05-04 when a repair didn't last
        Inspect 4A first: it's over 3A, which has the highest water damage
          points  where  what                  seen                      last job
             100  1A     stain, peeling-paint  2026-01-05 to 2026-05-01  stack-a repaired 2026-01-10
              68  2A     stain                 2026-01-06                stack-a repaired 2026-01-10
              68  3A     stain                 2026-01-07                stack-a repaired 2026-01-10
             100  2A     damp                  2026-05-04
      """,
    failed_repairs: "2026-05-04  2A  damp, 114 days after leaking drain stack-a was repaired",
  })
}

test "finishing the painting, or asking for the painter, fails no job" {
  rows: List<Str> = [
    "2026-03-20,reported,1A,stain",
    "2026-03-21,reported,2A,stain",
    "2026-03-22,reported,3A,stain",
    "2026-03-25,reported,2A,peeling-paint",
    "2026-04-01,repaired,stack-a,leak",
    "2026-04-10,reported,1A,peeling-paint",
    "2026-04-15,fixed,1A,stain",
    "2026-04-15,fixed,2A,stain",
    "2026-06-01,fixed,1A,peeling-paint",
    "2026-06-01,reported,2A,peeling-paint",
  ]

  expect_briefing(rows, Briefing {
    on: "2026-06-01",
    closed_cases: "2026-04-01  leaking drain stack-a: repaired",
  })
}

test "a call about an old stain doesn't revive a later drip" {
  rows: List<Str> = [
    "2024-01-05,reported,1A,stain",
    "2024-01-10,repaired,stack-a,leak",
    "2024-09-01,reported,1A,drip",
    "2024-09-02,fixed,1A,drip",
    "2026-11-01,reported,2A,drip",
    "2026-11-02,reported,3A,drip",
    "2026-11-03,reported,1A,stain",
  ]

  expect_briefing(rows, Briefing {
    on: "2026-11-03",
    watching: "leaking drain stack-a (2 problems, 200 points) in 2A, 3A",
  })
}

test "painting an old stain that was rung about is a job on the later drip too" {
  rows: List<Str> = [
    "2025-01-06,reported,1A,stain",
    "2026-02-09,reported,1A,drip",
    "2026-03-02,reported,1A,stain",
    "2026-03-09,fixed,1A,stain",
    "2026-03-16,reported,2A,damp",
  ]

  expect_briefing(rows, Briefing {
    on: "2026-03-16",
    open_cases: """
      Suspected: leaking drain stack-a (3 problems, 288 points)
        Opened 2026-03-16
        Inspect 3A first: it's over 2A, which has the highest water damage
          points  where  what   seen                      last job
              97  1A     stain  2025-01-06 to 2026-03-02  stain fixed 2026-03-09
              91  1A     drip   2026-02-09                stain fixed 2026-03-09
             100  2A     damp   2026-03-16
      """,
  })
}
