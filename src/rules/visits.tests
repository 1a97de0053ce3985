// Where we're sent after a visit that came to nothing.
import server/scenarios
import ../main { Briefing, expect_briefing, stack_and_short_riser }

with scenarios

test "a new problem, or a week, puts an apartment back in line" {
  rows: List<Str> = [
    "2026-02-01,reported,1A,backup",
    "2026-02-02,fixed,1A,backup",
    "2026-02-10,reported,2A,backup",
    "2026-02-20,reported,3A,gurgling",
    "2026-02-23,nothing-found,3A,stack-a",
    "2026-03-01,reported,1A,backup",
    "2026-03-02,no-access,3A,",
    "2026-03-03,no-access,2A,",
    "2026-03-03,nothing-found,1A,stack-a",
  ]

  expect_briefing(rows, Briefing {
    on: "2026-03-09",
    open_cases: """
      Suspected: blocked drain stack-a (4 problems, 378 points)
        Opened 2026-02-20
        Inspect 3A first: next in line
        Tried 1A: nothing found 2026-03-03
        Tried 2A: no access 2026-03-03
          points  where  what      seen        last job
              91  1A     backup    2026-02-01  backup fixed 2026-02-02
              93  2A     backup    2026-02-10
              96  3A     gurgling  2026-02-20
              98  1A     backup    2026-03-01
      """,
    failed_repairs: "2026-03-01  1A  backup, 27 days after the backup was fixed",
  })
}

test "when every apartment has been tried, a rival may still have one left" {
  rows: List<Str> = [
    "2026-03-01,reported,3A,stain",
    "2026-03-01,reported,2A,damp",
    "2026-03-02,reported,1A,stain",
    "2026-03-02,nothing-found,2A,riser",
    "2026-03-03,no-access,4A,",
    "2026-03-04,nothing-found,3A,riser",
    "2026-03-05,no-access,3A,",
    "2026-03-08,reported,3A,stain",
  ]

  expect_briefing(
    rows,
    Briefing {
      on: "2026-03-09",
      open_cases: """
        Suspected: leaking supply pipe riser (3 problems, 297 points)
          Opened 2026-03-02
          No apartment left to try
          Tried 4A: no access 2026-03-03
          Tried 3A: nothing found 2026-03-04
          Tried 2A: nothing found 2026-03-02
          Could also be leaking drain stack-a (3 problems, 297 points): try 2A
            points  where  what   seen                      last job
                98  2A     damp   2026-03-01
               100  3A     stain  2026-03-01 to 2026-03-08
                99  1A     stain  2026-03-02
        """,
    },
    building: stack_and_short_riser,
  )
}
