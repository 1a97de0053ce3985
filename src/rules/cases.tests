// Which cases open, and who's watched when every suspect has been ruled out.
import server/scenarios
import ../main { Briefing, expect_briefing, stack_and_riser }

with scenarios

test "each fault of each part gets its own case, and its own first apartment" {
  building = """
    floor 3: 3A 3B T
    floor 2: 2A 2B T
    floor 1: 1A -  1C
    roof west: 3A 3B
    vent duct: T 2B 1C
    supply riser: 3A 2A 1A
    """
  rows: List<Str> = [
    "2026-01-05,reported,3B,stain",
    "2026-01-12,fixed,3B,stain",
    "2026-02-02,reported,3A,drip",
    "2026-03-02,reported,3B,stain",
    "2026-02-09,reported,1C,mold",
    "2026-02-16,reported,2B,stale-air",
    "2026-02-23,reported,T,condensation",
    "2026-03-01,reported,2A,other",
    "2026-01-19,reported,3A,rusty-water",
    "2026-01-26,reported,2A,low-pressure",
    "2026-02-02,reported,3A,low-pressure",
  ]

  expect_briefing(
    rows,
    Briefing {
      on: "2026-03-02",
      open_cases: """
        Suspected: blocked vent duct (3 problems, 291 points)
          Opened 2026-02-23
          Inspect T first: the highest affected, so nearest the blockage
            points  where  what          seen        last job
                95  1C     mold          2026-02-09
                97  2B     stale-air     2026-02-16
                99  T      condensation  2026-02-23

        Suspected: leaking roof section west (3 problems, 278 points)
          Opened 2026-03-02
          Inspect 3B first: it has the most evidence
            points  where  what   seen        last job
                85  3B     stain  2026-01-05  stain fixed 2026-01-12
                93  3A     drip   2026-02-02
               100  3B     stain  2026-03-02

        Suspected: corroded supply pipe riser (3 problems, 273 points)
          Opened 2026-02-02
          Inspect 2A first: the lowest affected, so first on the supply
            points  where  what          seen        last job
                89  3A     rusty-water   2026-01-19
                91  2A     low-pressure  2026-01-26
                93  3A     low-pressure  2026-02-02

        Suspected: leaking supply pipe riser (3 problems, 186 points)
          Opened 2026-02-02
          Inspect 3A first: it has the highest water damage
            points  where  what          seen        last job
                46  2A     low-pressure  2026-01-26
                93  3A     drip          2026-02-02
                47  3A     low-pressure  2026-02-02
        """,
      failed_repairs: "2026-03-02  3B  stain, 49 days after the stain was fixed",
    },
    building,
  )
}

test "jobs that nobody called for are problems, unless they follow up another" {
  rows: List<Str> = [
    "2026-01-05,fixed,1A,backup",
    "2026-01-26,fixed,1A,backup",
    "2026-02-16,fixed,1A,backup",
    "2026-02-20,fixed,2A,slow-drain",
  ]

  expect_briefing(rows, Briefing {
    on: "2026-02-20",
    open_cases: """
      Suspected: blocked drain stack-a (3 problems, 287 points)
        Opened 2026-02-20
        Inspect 1A first: the lowest affected, so nearest the blockage
          points  where  what        seen        last job
              88  1A     backup      2026-01-05  backup fixed 2026-01-26
              99  1A     backup      2026-02-16  backup fixed 2026-02-16
             100  2A     slow-drain  2026-02-20  slow-drain fixed 2026-02-20
      """,
    failed_repairs: """
      2026-02-16  1A  backup, 42 days after the backup was fixed
      2026-02-16  1A  backup, 21 days after the backup was fixed
      """,
  })
}

test "a floor with no apartments may be written in, and no leak passes through it" {
  expect_briefing(
    ["2026-02-02,reported,12A,stain"],
    Briefing { on: "2026-02-02" },
    building: "floor 14: 14A\nfloor 13: -\nfloor 12: 12A\ndrain branch: 14A\n",
    options: "--all",
  )
}

test "tenants who keep calling after their only suspect is ruled out are watched" {
  rows = [
    "2026-01-05,reported,2A,gurgling",
    "2026-01-09,reported,1A,gurgling",
    "2026-01-12,reported,3A,gurgling",
    "2026-01-20,ruled-out,stack-a,blockage",
    "2026-07-01,reported,1A,backup",
    "2026-07-02,reported,2A,backup",
    "2026-07-03,reported,3A,backup",
  ]

  expect_briefing(rows, Briefing {
    on: "2026-07-03",
    watching: """
      no suspect left for 2A: gurgling, backup (seen 2026-01-05 to 2026-07-02)
      no suspect left for 1A: gurgling, backup (seen 2026-01-09 to 2026-07-01)
      no suspect left for 3A: gurgling, backup (seen 2026-01-12 to 2026-07-03)
      """,
  })
}

test "a problem isn't listed if it has a suspect, a job or no call since" {
  rows = [
    "2026-01-05,reported,1A,drip",
    "2026-01-06,reported,2A,stain",
    "2026-01-07,reported,3A,drip",
    "2026-01-08,reported,4A,low-pressure",
    "2026-01-12,ruled-out,stack-a,leak",
    "2026-01-14,reported,3A,drip",
    "2026-01-14,ruled-out,riser,leak",
    "2026-01-20,reported,1A,drip",
    "2026-01-21,reported,2A,stain",
    "2026-01-22,reported,4A,low-pressure",
    "2026-01-26,fixed,2A,stain",
  ]

  expect_briefing(
    rows,
    Briefing {
      on: "2026-02-01",
      watching: """
        corroded supply pipe riser (1 problem, 98 points) in 4A
        no suspect left for 1A: drip (seen 2026-01-05 to 2026-01-20)
        """,
      closed_cases: """
        2026-01-14  leaking supply pipe riser: ruled out
        2026-01-12  leaking drain stack-a: ruled out
        """,
    },
    building: stack_and_riser,
    options: "--all",
  )
}
