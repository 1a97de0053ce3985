// The wrong answers that README.md lists, which the owner has chosen to keep. If one is mended,
// change its test, and take it out of README.md.
import server/scenarios
import ../main { Briefing, expect_briefing }

with scenarios

test "an old case reopens when a later repair, with no complaint between, fails" {
  rows: List<Str> = [
    "2026-01-05,reported,1A,backup",
    "2026-01-06,reported,2A,backup",
    "2026-01-07,reported,3A,backup",
    "2026-01-10,repaired,stack-a,blockage",
    "2026-11-10,repaired,stack-a,blockage",
    "2026-12-20,reported,1A,backup",
  ]

  expect_briefing(rows, Briefing {
    on: "2026-12-20",
    open_cases: """
      Suspected: blocked drain stack-a (4 problems, 115 points)
        Opened 2026-01-07, and reopened 2026-12-20 when a repair didn't last
        Inspect 1A first: the lowest affected, so nearest the blockage
          points  where  what    seen        last job
               5  1A     backup  2026-01-05  stack-a repaired 2026-11-10
               5  2A     backup  2026-01-06  stack-a repaired 2026-11-10
               5  3A     backup  2026-01-07  stack-a repaired 2026-11-10
             100  1A     backup  2026-12-20
      """,
    failed_repairs: "2026-12-20  1A  backup, 40 days after blocked drain stack-a was repaired",
  })
}

test "an apartment from outside a case fails its repair, through a problem that was mended" {
  rows: List<Str> = [
    "2025-01-05,reported,4A,backup",
    "2025-01-06,repaired,stack-a,blockage",
    "2025-12-01,reported,1A,backup",
    "2025-12-02,reported,2A,backup",
    "2025-12-03,reported,3A,backup",
    "2026-02-01,repaired,stack-a,blockage",
    "2026-06-01,reported,4A,backup",
  ]

  expect_briefing(rows, Briefing {
    on: "2026-06-01",
    open_cases: """
      Suspected: blocked drain stack-a (4 problems, 253 points)
        Opened 2025-12-03, and reopened 2026-06-01 when a repair didn't last
        Inspect 1A first: the lowest affected, so nearest the blockage
          points  where  what    seen        last job
              51  1A     backup  2025-12-01  stack-a repaired 2026-02-01
              51  2A     backup  2025-12-02  stack-a repaired 2026-02-01
              51  3A     backup  2025-12-03  stack-a repaired 2026-02-01
             100  4A     backup  2026-06-01
      """,
    failed_repairs: "2026-06-01  4A  backup, 120 days after blocked drain stack-a was repaired",
  })
}

test "a second repaint after damp fails the pipe's repair" {
  rows: List<Str> = [
    "2026-01-05,reported,1A,stain",
    "2026-01-10,fixed,1A,stain",
    "2026-01-20,reported,1A,damp",
    "2026-02-12,reported,2A,stain",
    "2026-02-13,reported,3A,stain",
    "2026-02-15,repaired,stack-a,leak",
    "2026-03-25,fixed,1A,stain",
  ]

  expect_briefing(rows, Briefing {
    on: "2026-03-25",
    open_cases: """
      Suspected: leaking drain stack-a (4 problems, 362 points)
        Opened 2026-02-13, and reopened 2026-03-25 when a repair didn't last
        Inspect 4A first: it's over 3A, which has the highest water damage
          points  where  what         seen                      last job
              83  1A     stain, damp  2026-01-05 to 2026-01-20  stack-a repaired 2026-02-15
              89  2A     stain        2026-02-12                stack-a repaired 2026-02-15
              90  3A     stain        2026-02-13                stack-a repaired 2026-02-15
             100  1A     stain        2026-03-25                stain fixed 2026-03-25
      """,
    failed_repairs: """
      2026-03-25  1A  stain, 74 days after the stain was fixed
      2026-03-25  1A  stain, 38 days after leaking drain stack-a was repaired
      """,
    closed_cases: "2026-02-15  leaking drain stack-a: repaired, but open again",
  })
}

test "a case that had too few problems to reopen gets no second chance" {
  rows: List<Str> = [
    "2025-01-05,reported,1A,backup",
    "2025-01-06,reported,2A,backup",
    "2025-01-07,reported,3A,backup",
    "2026-01-10,repaired,stack-a,blockage",
    "2026-01-11,own-cause,2A,backup",
    "2026-01-11,own-cause,3A,backup",
    "2026-02-01,reported,1A,backup",
    "2026-03-01,reported,2A,backup",
  ]

  expect_briefing(rows, Briefing {
    on: "2026-03-01",
    failed_repairs: """
      2026-03-01  2A  backup, 50 days after blocked drain stack-a was repaired
      2026-03-01  2A  backup, 49 days after its own cause was mended
      2026-02-01  1A  backup, 22 days after blocked drain stack-a was repaired
      """,
    watching: "blocked drain stack-a (2 problems, 193 points) in 1A, 2A",
    closed_cases: "2026-01-10  blocked drain stack-a: repaired",
  })
}

test "repeated jobs on damp hide that the first one failed" {
  rows: List<Str> = [
    "2026-01-01,reported,1A,damp",
    "2026-01-01,fixed,1A,damp",
    "2026-01-26,fixed,1A,damp",
    "2026-02-20,fixed,1A,damp",
  ]

  expect_briefing(rows, Briefing { on: "2026-02-20" })
}
