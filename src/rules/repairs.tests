// What a part's repair puts to rest, and what comes back when it doesn't last.
import server/scenarios
import ../main { Briefing, expect_briefing, stack_and_riser }

with scenarios

test "stains that a repair explained open no case against another pipe" {
  rows: List<Str> = [
    "2026-01-05,reported,1A,stain",
    "2026-01-06,reported,2A,stain",
    "2026-01-10,repaired,stack-a,leak",
    "2026-01-12,reported,3A,stain",
  ]

  expect_briefing(
    rows,
    Briefing {
      on: "2026-01-12",
      watching: """
        leaking drain stack-a (1 problem, 100 points) in 3A
          or leaking supply pipe riser (1 problem, 100 points) in 3A
        """,
    },
    building: stack_and_riser,
    options: "--all",
  )
}

test "a watched rival rests if a repair explains it all, until that repair fails" {
  building = """
    floor 3: 3A 3B 3C
    floor 2: 2A 2B 2C
    floor 1: 1A 1B 1C
    drain stack-a: 3A 2A 1A
    supply riser-a: 3A 2A 1A
    drain stack-b: 3B 2B 1B
    supply riser-b: 3B 2B 1B
    drain stack-c: 3C 2C 1C
    supply riser-c: 3C 2C 1C
    """
  rows: List<Str> = [
    "2026-01-05,reported,1A,drip",
    "2026-01-06,reported,2A,drip",
    "2026-01-10,repaired,stack-a,leak",
    "2026-02-01,reported,1A,drip",
    "2026-01-05,reported,1B,drip",
    "2026-01-06,reported,2B,low-pressure",
    "2026-01-10,repaired,stack-b,leak",
    "2026-01-05,reported,1C,drip",
    "2026-01-06,reported,2C,drip",
    "2026-01-10,repaired,stack-c,leak",
  ]

  expect_briefing(
    rows,
    Briefing {
      on: "2026-02-01",
      open_cases: """
        Suspected: leaking drain stack-a (3 problems, 286 points)
          Opened 2026-02-01
          Inspect 3A first: it's over 2A, which has the highest water damage
          Could also be leaking supply pipe riser-a (3 problems, 286 points): try 3A
            points  where  what  seen        last job
                93  1A     drip  2026-01-05  stack-a repaired 2026-01-10
                93  2A     drip  2026-01-06  stack-a repaired 2026-01-10
               100  1A     drip  2026-02-01
        """,
      failed_repairs: "2026-02-01  1A  drip, 22 days after leaking drain stack-a was repaired",
      watching: "leaking supply pipe riser-b (2 problems, 140 points) in 1B, 2B",
    },
    building,
  )
}

test "a rival's repair that fails on day 180 reopens both cases" {
  rows: List<Str> = [
    "2026-01-05,reported,1A,drip",
    "2026-01-06,reported,2A,drip",
    "2026-01-07,reported,3A,drip",
    "2026-01-10,repaired,riser,leak",
    "2026-07-09,reported,2A,drip",
  ]

  expect_briefing(
    rows,
    Briefing {
      on: "2026-07-09",
      open_cases: """
        Suspected: leaking drain stack-a (4 problems, 250 points)
          Opened 2026-01-07, and reopened 2026-07-09 when a repair didn't last
          Inspect 4A first: it's over 3A, which has the highest water damage
          Could also be leaking supply pipe riser (4 problems, 250 points): try 4A
            points  where  what  seen        last job
                50  1A     drip  2026-01-05  riser repaired 2026-01-10
                50  2A     drip  2026-01-06  riser repaired 2026-01-10
                50  3A     drip  2026-01-07  riser repaired 2026-01-10
               100  2A     drip  2026-07-09
        """,
      failed_repairs: """
        2026-07-09  2A  drip, 180 days after leaking supply pipe riser was repaired
        """,
      closed_cases: """
        2026-01-10  leaking drain stack-a: explained by the repair of leaking supply pipe riser, but open again
        2026-01-10  leaking supply pipe riser: repaired, but open again
        """,
    },
    building: stack_and_riser,
    options: "--all",
  )
}

test "first stains that show months after a repair reopen its case" {
  rows: List<Str> = [
    "2026-01-05,reported,1A,drip",
    "2026-01-06,reported,2A,drip",
    "2026-01-07,reported,3A,drip",
    "2026-01-10,repaired,stack-a,leak",
    "2026-05-05,reported,1A,stain",
    "2026-05-06,reported,2A,stain",
    "2026-05-07,reported,3A,stain",
  ]

  expect_briefing(rows, Briefing {
    on: "2026-05-07",
    open_cases: """
      Suspected: leaking drain stack-a (6 problems, 502 points)
        Opened 2026-01-07, and reopened 2026-05-05 when a repair didn't last
        Inspect 4A first: it's over 3A, which has the highest water damage
          points  where  what   seen        last job
              67  1A     drip   2026-01-05  stack-a repaired 2026-01-10
              67  2A     drip   2026-01-06  stack-a repaired 2026-01-10
              68  3A     drip   2026-01-07  stack-a repaired 2026-01-10
             100  1A     stain  2026-05-05
             100  2A     stain  2026-05-06
             100  3A     stain  2026-05-07
      """,
    failed_repairs: """
      2026-05-07  3A  stain, 117 days after leaking drain stack-a was repaired
      2026-05-06  2A  stain, 116 days after leaking drain stack-a was repaired
      2026-05-05  1A  stain, 115 days after leaking drain stack-a was repaired
      """,
  })
}

test "a repair that's put down to an old stain is failed by a later drip" {
  rows: List<Str> = [
    "2024-01-05,reported,1A,stain",
    "2024-01-10,repaired,stack-a,leak",
    "2024-09-01,reported,1A,drip",
    "2024-09-02,fixed,1A,drip",
    "2026-10-01,repaired,stack-a,leak",
    "2026-11-10,reported,1A,drip",
  ]

  expect_briefing(
    rows,
    Briefing {
      on: "2026-11-10",
      failed_repairs: "2026-11-10  1A  drip, 40 days after leaking drain stack-a was repaired",
      watching: "leaking drain stack-a (1 problem, 100 points) in 1A",
    },
    options: "--all",
  )
}
