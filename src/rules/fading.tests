// How a case is shown as its problems fade.
import server/scenarios
import ../main { Briefing, expect_briefing, four_floors }

with scenarios

const slow_year: List<Str> = [
  "2025-03-10,reported,1A,backup",
  "2025-03-11,fixed,1A,backup",
  "2025-06-02,reported,2A,slow-drain",
  "2025-08-04,reported,3A,gurgling",
  "2026-02-02,reported,4A,slow-drain",
]

test "a problem is shown with its last point, and the next day only by --all" {
  expect_briefing(slow_year, Briefing {
    on: "2026-03-09",
    open_cases: """
      Suspected: blocked drain stack-a (4 problems, 157 points)
        Opened 2025-08-04
        Inspect 1A first: the lowest affected, so nearest the blockage
          points  where  what        seen        last job
               1  1A     backup      2025-03-10  backup fixed 2025-03-11
              24  2A     slow-drain  2025-06-02
              41  3A     gurgling    2025-08-04
              91  4A     slow-drain  2026-02-02
      """,
  })

  expect_briefing(slow_year, Briefing {
    on: "2026-03-10",
    open_cases: """
      Suspected: blocked drain stack-a (3 problems, 156 points)
        Opened 2025-08-04
        Inspect 2A first: the lowest affected, so nearest the blockage
          points  where  what        seen        last job
              24  2A     slow-drain  2025-06-02
              41  3A     gurgling    2025-08-04
              91  4A     slow-drain  2026-02-02
      """,
  })

  expect_briefing(
    slow_year,
    Briefing {
      on: "2026-03-10",
      open_cases: """
        Suspected: blocked drain stack-a (3 problems, 156 points)
          Opened 2025-08-04
          Inspect 2A first: the lowest affected, so nearest the blockage
            points  where  what        seen        last job
                 0  1A     backup      2025-03-10  backup fixed 2025-03-11
                24  2A     slow-drain  2025-06-02
                41  3A     gurgling    2025-08-04
                91  4A     slow-drain  2026-02-02
        """,
    },
    options: "--all",
  )
}

test "a faded stain is back in its old place after another call" {
  riser = "{four_floors}supply riser-a: 4A 3A 2A 1A\n"
  rows: List<Str> = [
    "2025-01-06,reported,3A,stain",
    "2025-04-07,reported,2A,drip",
    "2025-05-05,reported,1A,damp",
    "2025-12-01,reported,2A,mold",
    "2026-03-02,reported,3A,stain",
  ]

  expect_briefing(
    rows[..4],
    Briefing {
      on: "2026-02-02",
      open_cases: """
        Suspected: leaking supply pipe riser-a (3 problems, 86 points)
          Opened 2025-05-05
          Inspect 3A first: it's over 2A, which has the highest water damage
            points  where  what  seen        last job
                18  2A     drip  2025-04-07
                26  1A     damp  2025-05-05
                42  2A     mold  2025-12-01
        """,
    },
    building: riser,
  )

  expect_briefing(
    rows,
    Briefing {
      on: "2026-03-02",
      open_cases: """
        Suspected: leaking supply pipe riser-a (4 problems, 166 points)
          Opened 2025-05-05
          Inspect 4A first: it's over 3A, which has the highest water damage
            points  where  what   seen                      last job
               100  3A     stain  2025-01-06 to 2026-03-02
                10  2A     drip   2025-04-07
                18  1A     damp   2025-05-05
                38  2A     mold   2025-12-01
        """,
    },
    building: riser,
  )
}

test "two cases that differ only in faded problems are one item" {
  building = """
    floor 2: 2A 2B 2C
    floor 1: 1A 1B 1C
    drain stack-b: 2A 2B 1B 1C 2C
    supply riser-b: 2B 1B 2C 1A
    """
  rows: List<Str> = [
    "2025-01-06,reported,2A,drip",
    "2025-02-03,reported,1A,low-pressure",
    "2025-06-02,reported,1B,drip",
    "2025-06-09,reported,2B,damp",
    "2025-09-01,reported,2C,drip",
  ]

  expect_briefing(
    rows,
    Briefing {
      on: "2026-03-02",
      open_cases: """
        Suspected: leaking supply pipe riser-b (3 problems, 105 points)
          Opened 2025-06-09
          Inspect 2C first: it has the highest water damage
          Could also be leaking drain stack-b (3 problems, 105 points): try 2C
            points  where  what  seen        last job
                26  1B     drip  2025-06-02
                28  2B     damp  2025-06-09
                51  2C     drip  2025-09-01
        """,
    },
    building,
  )
}

test "an apartment with only a faded problem gets no Tried line" {
  rows = slow_year + [
    "2026-03-11,no-access,1A,",
    "2026-03-11,no-access,2A,",
    "2026-03-12,nothing-found,3A,stack-a",
  ]

  expect_briefing(rows, Briefing {
    on: "2026-03-13",
    open_cases: """
      Suspected: blocked drain stack-a (3 problems, 153 points)
        Opened 2025-08-04
        Inspect 4A first: next in line
        Tried 2A: no access 2026-03-11
        Tried 3A: nothing found 2026-03-12
          points  where  what        seen        last job
              23  2A     slow-drain  2025-06-02
              40  3A     gurgling    2025-08-04
              90  4A     slow-drain  2026-02-02
      """,
  })
}

test "a faded problem that comes back still fails its repair" {
  rows = slow_year + [
    "2026-03-16,repaired,stack-a,blockage",
    "2026-04-06,reported,1A,backup",
  ]

  expect_briefing(rows, Briefing {
    on: "2026-04-06",
    open_cases: """
      Suspected: blocked drain stack-a (4 problems, 232 points)
        Opened 2025-08-04, and reopened 2026-04-06 when a repair didn't last
        Inspect 1A first: the lowest affected, so nearest the blockage
          points  where  what        seen        last job
              16  2A     slow-drain  2025-06-02  stack-a repaired 2026-03-16
              33  3A     gurgling    2025-08-04  stack-a repaired 2026-03-16
              83  4A     slow-drain  2026-02-02  stack-a repaired 2026-03-16
             100  1A     backup      2026-04-06
      """,
    failed_repairs: "2026-04-06  1A  backup, 21 days after blocked drain stack-a was repaired",
    closed_cases: "2026-03-16  blocked drain stack-a: repaired, but open again",
  })
}

test "a case whose problems have all faded still shows three, and a visit" {
  rows: List<Str> = [
    "2025-01-01,reported,1A,backup",
    "2025-01-10,reported,2A,backup",
    "2025-01-10,reported,3A,backup",
  ]

  expect_briefing(rows, Briefing {
    on: "2026-01-10",
    open_cases: """
      Suspected: blocked drain stack-a (3 problems, 0 points)
        Opened 2025-01-10
        Inspect 1A first: the lowest affected, so nearest the blockage
          points  where  what    seen        last job
               0  1A     backup  2025-01-01
               0  2A     backup  2025-01-10
               0  3A     backup  2025-01-10
      """,
  })
}

test "the problems seen last make up three, but don't choose the visit" {
  rows: List<Str> = [
    "2025-01-01,reported,1A,backup",
    "2025-01-01,reported,2A,backup",
    "2025-01-02,fixed,1A,backup",
    "2025-01-10,reported,3A,backup",
    "2026-02-01,reported,4A,gurgling",
  ]

  expect_briefing(rows, Briefing {
    on: "2026-03-01",
    open_cases: """
      Suspected: blocked drain stack-a (3 problems, 93 points)
        Opened 2025-01-10
        Inspect 4A first: the lowest affected, so nearest the blockage
          points  where  what      seen        last job
               0  2A     backup    2025-01-01
               0  3A     backup    2025-01-10
              93  4A     gurgling  2026-02-01
      """,
  })
}
