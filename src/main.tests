// These tests run the real main on a simulated machine.
import server/scenarios { CommandResult, run_command, write_file }
import ./helpers { alder_house_text, log_text }

const example_logs = embed "../example/logs/"
const example_briefing: Str = embed "../example/briefing.txt"

fn with_example(scene: fn()) {
  scenarios.run(main, autostart: false, files: [("building.txt", alder_house_text)], () => {
    for (name, contents) in example_logs { write_file("logs/{name}", contents) }
    scene()
  })
}

fn refusal(exit_code: u8, message: Str) -> CommandResult {
  CommandResult { exit_code, stderr: "leak-upstairs: {message}\n" }
}

test "the example's briefing, however its logs are named" with scenarios {
  with_example(() => {
    write_file("logs/readme.txt", "not a log")
    write_file("logs/.hidden.csv", "not a log")
    write_file("logs/old.csv/2020.txt", "not a log")
    for logs in [
      "logs",
      "logs/ logs/2026-fall.csv",
      "logs/2026-summer.csv logs/2026-11-16.csv logs/2026-fall.csv",
    ] {
      expect run_command("building.txt {logs} --on 2026-11-16")
        == CommandResult { stdout: example_briefing }
    }
  })
}

test "--on looks back, and --all shows more" with scenarios {
  with_example(() => {
    expect not run_command("building.txt logs --on 2026-06-02").stdout.contains("branch-3")
    expect run_command("building.txt logs --on 2026-06-02 --all").stdout.contains("branch-3")
  })
}

test "the briefing is for today, and says that it left out a row from the future" with scenarios {
  with_example(() => {
    write_file("typo.csv", "date,event,place,what\n9026-01-01,reported,2A,stain\n")
    today = time.date(Clock.now())
    outcome = run_command("building.txt typo.csv")
    expect outcome.exit_code == 0 and outcome.stdout.starts_with("Briefing for {today}\n")
    expect outcome.stderr == "leak-upstairs: left out 1 row dated after {today}\n"
    expect run_command("building.txt typo.csv typo.csv") == outcome
  })
}

test "today is the day where the user is" with scenarios {
  with_example(() => {
    yesterday = time.date(Clock.now() - 24h)
    expect run_command("TZ=WEST+12 building.txt logs").stdout
      .starts_with("Briefing for {yesterday}")
    expect run_command("TZ=Nowhere/Land building.txt logs").exit_code == 2
  })
}

test "a mistake in a file is located, and no briefing is given" with scenarios {
  with_example(() => {
    write_file("logs/bad.csv", log_text(["0 reported 9Z stain"]))
    write_file("bad.txt", "floor 1: A\nroof top: B")
    write_file("photos/a.jpg", "")
    write_file("photos/2025/b.jpg", "")
    write_file("photos/2025/.trash/old.csv", log_text([]))
    expect run_command("building.txt logs")
      == refusal(1, `logs/bad.csv:2: the building has no apartment "9Z"`)
    write_file("filed/2025/bad.csv", log_text(["0 reported 9Z stain"]))
    expect run_command("building.txt filed")
      == refusal(1, `filed/2025/bad.csv:2: the building has no apartment "9Z"`)
    expect run_command("bad.txt logs") == refusal(1, "bad.txt:2: no floor has an apartment B")
    expect run_command("building.txt photos") == refusal(1, "photos: the folder has no .csv files")
  })
}

test "a wrong command line or a missing file exits with 2" with scenarios {
  with_example(() => {
    expect run_command("building.txt x") == refusal(2, `"x": no such file or folder`)
    expect run_command("building.txt missing.csv --on 2026-03-03")
      == refusal(2, `"missing.csv": no such file or folder`)
    expect run_command("building.txt").exit_code == 2
    expect run_command("building.txt logs --on soon").exit_code == 2
  })
}

const four_floors = "floor 4: 4A\nfloor 3: 3A\nfloor 2: 2A\nfloor 1: 1A\n"
const stack_a = "{four_floors}drain stack-a: 4A 3A 2A 1A\n"
const stack_and_riser = "{stack_a}supply riser: 4A 3A 2A 1A\n"
const stack_and_short_riser = "{stack_a}supply riser: 4A 3A 2A\n"

fn log_of(rows: [Str]) -> Text { "date,event,place,what\n{rows.join("\n")}\n" }

// A whole briefing, in which each section that's left out is empty.
data Briefing {
  on: Str,
  open_cases: Str = "None.",
  failed_repairs: Str = "None.",
  watching: Str = "None.",
  closed_cases: Str = "None.",
}

fn Briefing.printed(self) -> CommandResult {
  var stdout = "Briefing for {@on}\n"
  for (title, body) in [
    ("OPEN CASES", @open_cases),
    ("REPAIRS THAT DIDN'T LAST", @failed_repairs),
    ("WATCHING", @watching),
    ("CLOSED CASES", @closed_cases),
  ] {
    stdout += "\n{title}\n"
    for line in body.lines() {
      stdout += if line.is_empty() { "\n" } else { "  {line}\n" }
    }
  }

  CommandResult { stdout }
}

fn expect_briefing(rows: [Str], expected: Briefing, building: Str = stack_a, options: Str = "") {
  scenarios.run(main, autostart: false, files: [("building.txt", building)], () => {
    write_file("log.csv", log_of(rows))
    expect run_command("building.txt log.csv --on {expected.on} {options}") == expected.printed()
  })
}

const mended_stack: List<Str> = [
  "2026-01-05,reported,1A,stain",
  "2026-01-10,fixed,1A,stain",
  "2026-02-02,reported,2A,stain",
  "2026-02-06,fixed,2A,stain",
  "2026-03-02,reported,3A,stain",
  "2026-04-01,repaired,stack-a,leak",
]

test "stains that show just after a repair wait for paint, and don't fail it" with scenarios {
  rows = mended_stack + [
    "2026-04-02,reported,1A,stain",
    "2026-05-01,reported,2A,peeling-paint",
    "2026-06-15,reported,1A,stain",
  ]

  expect_briefing(rows, Briefing {
    on: "2026-06-15",
    closed_cases: "2026-04-01  leaking drain stack-a: repaired",
  })
}

test "a stain is excused on day 30 after a repair, and not on day 31" with scenarios {
  rows = mended_stack + [
    "2026-05-01,reported,1A,stain",
    "2026-05-02,reported,2A,stain",
  ]

  expect_briefing(rows, Briefing {
    on: "2026-05-02",
    open_cases: """
      Suspected: leaking drain stack-a (4 problems, 360 points)
        Opened 2026-03-02, and reopened 2026-05-02 when a repair didn't last
        Inspect 4A first: it's over 3A, which has the highest water damage
          points  where  what   seen                      last job
             100  1A     stain  2026-01-05 to 2026-05-01  stack-a repaired 2026-04-01
              76  2A     stain  2026-02-02                stack-a repaired 2026-04-01
              84  3A     stain  2026-03-02                stack-a repaired 2026-04-01
             100  2A     stain  2026-05-02
      """,
    failed_repairs: """
      2026-05-02  2A  stain, 85 days after the stain was fixed
      2026-05-02  2A  stain, 31 days after leaking drain stack-a was repaired
      """,
    closed_cases: "2026-04-01  leaking drain stack-a: repaired, but open again",
  })
}

test "a stain that was excused fails the repair if it's back after its fix" with scenarios {
  rows = mended_stack + [
    "2026-04-02,reported,1A,stain",
    "2026-05-11,fixed,1A,stain",
    "2026-06-15,reported,1A,stain",
  ]

  expect_briefing(rows, Briefing {
    on: "2026-06-15",
    open_cases: """
      Suspected: leaking drain stack-a (4 problems, 316 points)
        Opened 2026-03-02, and reopened 2026-06-15 when a repair didn't last
        Inspect 4A first: it's over 3A, which has the highest water damage
          points  where  what   seen                      last job
              80  1A     stain  2026-01-05 to 2026-04-02  stain fixed 2026-05-11
              64  2A     stain  2026-02-02                stack-a repaired 2026-04-01
              72  3A     stain  2026-03-02                stack-a repaired 2026-04-01
             100  1A     stain  2026-06-15
      """,
    failed_repairs: """
      2026-06-15  1A  stain, 156 days after the stain was fixed
      2026-06-15  1A  stain, 75 days after leaking drain stack-a was repaired
      2026-06-15  1A  stain, 35 days after the stain was fixed
      """,
    closed_cases: "2026-04-01  leaking drain stack-a: repaired, but open again",
  })
}

test "tenants who keep calling after their only suspect is ruled out are watched" with scenarios {
  rows = [
    "2026-01-05,reported,2A,gurgling",
    "2026-01-09,reported,1A,gurgling",
    "2026-01-12,reported,3A,gurgling",
    "2026-01-20,ruled-out,stack-a,blockage",
    "2026-07-01,reported,1A,backup",
    "2026-07-02,reported,2A,backup",
    "2026-07-03,reported,3A,backup",
  ]

  expect_briefing(rows, Briefing {
    on: "2026-07-03",
    watching: """
      no suspect left for 2A: gurgling, backup (seen 2026-01-05 to 2026-07-02)
      no suspect left for 1A: gurgling, backup (seen 2026-01-09 to 2026-07-01)
      no suspect left for 3A: gurgling, backup (seen 2026-01-12 to 2026-07-03)
      """,
  })
}

test "a problem isn't listed if it has a suspect, a job or no call since" with scenarios {
  rows = [
    "2026-01-05,reported,1A,drip",
    "2026-01-06,reported,2A,stain",
    "2026-01-07,reported,3A,drip",
    "2026-01-08,reported,4A,low-pressure",
    "2026-01-12,ruled-out,stack-a,leak",
    "2026-01-14,reported,3A,drip",
    "2026-01-14,ruled-out,riser,leak",
    "2026-01-20,reported,1A,drip",
    "2026-01-21,reported,2A,stain",
    "2026-01-22,reported,4A,low-pressure",
    "2026-01-26,fixed,2A,stain",
  ]

  expect_briefing(
    rows,
    Briefing {
      on: "2026-02-01",
      watching: """
        corroded supply pipe riser (1 problem, 98 points) in 4A
        no suspect left for 1A: drip (seen 2026-01-05 to 2026-01-20)
        """,
      closed_cases: """
        2026-01-14  leaking supply pipe riser: ruled out
        2026-01-12  leaking drain stack-a: ruled out
        """,
    },
    building: stack_and_riser,
    options: "--all",
  )
}

test "logs that are filed away in subfolders still count, unless they're hidden" with scenarios {
  scenarios.run(main, autostart: false, files: [("building.txt", stack_a)], () => {
    write_file("logs/2025/december.csv", log_of(["2025-12-15,reported,1A,stain"]))
    write_file("logs/2026/january/05.csv", log_of(["2026-01-05,reported,2A,stain"]))
    write_file("logs/today.csv", log_of(["2026-02-02,reported,3A,stain"]))
    write_file("logs/.trash/old.csv", log_of(["2026-01-20,ruled-out,stack-a,leak"]))
    expect run_command("building.txt logs --on 2026-02-02")
      == Briefing {
        on: "2026-02-02",
        open_cases: """
          Suspected: leaking drain stack-a (3 problems, 280 points)
            Opened 2026-02-02
            Inspect 4A first: it's over 3A, which has the highest water damage
              points  where  what   seen        last job
                  87  1A     stain  2025-12-15
                  93  2A     stain  2026-01-05
                 100  3A     stain  2026-02-02
          """,
      }.printed()
  })
}

table FolderName | text: Str {
  year           | "2025"
  like_a_log     | "old.csv"
  spaced         | "Site office (copy)"
  dotted         | "2025.."
  odd            | "-é\\:*"
}

type Nesting = List<FolderName> where it.size <= 8

test "filing logs in any subfolders leaves the briefing as it was" (nestings: [Nesting; 3])
    with scenarios {
  scenarios.run(main, autostart: false, files: [("building.txt", alder_house_text)], () => {
    for i, (name, contents) in example_logs {
      folder = "logs/{nestings[i].map(level => "{level.text}/").join("")}"
      write_file("{folder}{name}", contents)
      for ignored in ["notes.txt", ".hidden.csv", ".trash/old.csv", ".trash/2025/old.csv"] {
        write_file("{folder}{ignored}", "not a log")
      }
    }

    expect run_command("building.txt logs --on 2026-11-16")
      == CommandResult { stdout: example_briefing }
  })
}

test "a building that skips a floor's number is refused" with scenarios {
  with_example(() => {
    write_file("skips.txt", "floor 14: 14A\nfloor 12: 12A\ndrain branch: 14A\n")
    write_file("log.csv", log_of(["2026-02-02,reported,12A,stain"]))
    advice = `number the floors in a row, or write "floor 13: -" if it has no apartments`
    expect run_command("skips.txt log.csv --on 2026-02-02")
      == refusal(1, "skips.txt:1: floor 13 is missing: {advice}")
  })
}

test "a floor with no apartments may be written in, and no leak passes through it" with scenarios {
  expect_briefing(
    ["2026-02-02,reported,12A,stain"],
    Briefing { on: "2026-02-02" },
    building: "floor 14: 14A\nfloor 13: -\nfloor 12: 12A\ndrain branch: 14A\n",
    options: "--all",
  )
}

test "when every apartment has been tried, a rival may still have one left" with scenarios {
  rows: List<Str> = [
    "2026-03-01,reported,3A,stain",
    "2026-03-01,reported,2A,damp",
    "2026-03-02,reported,1A,stain",
    "2026-03-02,nothing-found,2A,riser",
    "2026-03-03,no-access,4A,",
    "2026-03-04,nothing-found,3A,riser",
    "2026-03-05,no-access,3A,",
    "2026-03-08,reported,3A,stain",
  ]

  expect_briefing(
    rows,
    Briefing {
      on: "2026-03-09",
      open_cases: """
        Suspected: leaking supply pipe riser (3 problems, 297 points)
          Opened 2026-03-02
          No apartment left to try
          Tried 4A: no access 2026-03-03
          Tried 3A: nothing found 2026-03-04
          Tried 2A: nothing found 2026-03-02
          Could also be leaking drain stack-a (3 problems, 297 points): try 2A
            points  where  what   seen                      last job
                98  2A     damp   2026-03-01
               100  3A     stain  2026-03-01 to 2026-03-08
                99  1A     stain  2026-03-02
        """,
    },
    building: stack_and_short_riser,
  )
}

test "a new problem, or a week, puts an apartment back in line" with scenarios {
  rows: List<Str> = [
    "2026-02-01,reported,1A,backup",
    "2026-02-02,fixed,1A,backup",
    "2026-02-10,reported,2A,backup",
    "2026-02-20,reported,3A,gurgling",
    "2026-02-23,nothing-found,3A,stack-a",
    "2026-03-01,reported,1A,backup",
    "2026-03-02,no-access,3A,",
    "2026-03-03,no-access,2A,",
    "2026-03-03,nothing-found,1A,stack-a",
  ]

  expect_briefing(rows, Briefing {
    on: "2026-03-09",
    open_cases: """
      Suspected: blocked drain stack-a (4 problems, 378 points)
        Opened 2026-02-20
        Inspect 3A first: next in line
        Tried 1A: nothing found 2026-03-03
        Tried 2A: no access 2026-03-03
          points  where  what      seen        last job
              91  1A     backup    2026-02-01  backup fixed 2026-02-02
              93  2A     backup    2026-02-10
              96  3A     gurgling  2026-02-20
              98  1A     backup    2026-03-01
      """,
    failed_repairs: "2026-03-01  1A  backup, 27 days after the backup was fixed",
  })
}

test "nothing can be found of a part from an apartment that it doesn't serve" with scenarios {
  scenarios.run(main, autostart: false, files: [("building.txt", stack_and_short_riser)], () => {
    rows: List<Str> = ["2026-03-01,reported,1A,stain", "2026-03-02,nothing-found,1A,riser"]
    write_file("log.csv", log_of(rows))
    expect run_command("building.txt log.csv --on 2026-03-09")
      == refusal(1, "log.csv:3: riser doesn't serve 1A")
  })
}

test "a case is withdrawn when a cause in an apartment leaves it two problems" with scenarios {
  rows: List<Str> = [
    "2026-03-01,reported,1A,slow-drain",
    "2026-03-02,reported,2A,backup",
    "2026-03-03,reported,3A,gurgling",
    "2026-03-09,own-cause,2A,slow-drain",
    "2026-03-09,own-cause,4A,backup",
    "2026-03-09,own-cause,1A,drip",
  ]

  expect_briefing(rows, Briefing {
    on: "2026-03-10",
    watching: "blocked drain stack-a (2 problems, 197 points) in 1A, 3A",
    closed_cases: """
      2026-03-09  blocked drain stack-a: withdrawn, as the cause in 2A was its own
      """,
  })
}

test "a case that's left with three problems stays open, whatever its points" with scenarios {
  rows: List<Str> = [
    "2026-01-05,reported,4A,slow-drain",
    "2026-01-06,fixed,4A,slow-drain",
    "2026-02-05,reported,4A,slow-drain",
    "2026-03-01,reported,1A,slow-drain",
    "2026-03-02,reported,2A,backup",
    "2026-03-03,reported,3A,gurgling",
    "2026-11-02,own-cause,4A,slow-drain",
  ]

  expect_briefing(rows, Briefing {
    on: "2026-11-03",
    open_cases: """
      Suspected: blocked drain stack-a (3 problems, 99 points)
        Opened 2026-03-01
        Inspect 1A first: the lowest affected, so nearest the blockage
          points  where  what        seen        last job
              33  1A     slow-drain  2026-03-01
              33  2A     backup      2026-03-02
              33  3A     gurgling    2026-03-03
      """,
  })
}

test "damage that shows after its own cause was mended stays aside" with scenarios {
  rows: List<Str> = [
    "2026-01-05,reported,2A,stain",
    "2026-01-12,fixed,2A,stain",
    "2026-02-01,reported,1A,damp",
    "2026-02-02,own-cause,2A,stain",
    "2026-03-04,reported,2A,stain",
    "2026-04-20,reported,2A,peeling-paint",
  ]

  expect_briefing(
    rows,
    Briefing { on: "2026-04-21", watching: "leaking drain stack-a (1 problem, 79 points) in 1A" },
    options: "--all",
  )
}

test "a failed repair doesn't reopen a case that would have two problems" with scenarios {
  rows: List<Str> = [
    "2026-03-01,reported,1A,slow-drain",
    "2026-03-02,reported,2A,backup",
    "2026-03-03,reported,3A,gurgling",
    "2026-03-05,repaired,stack-a,blockage",
    "2026-03-09,own-cause,2A,backup",
    "2026-03-09,own-cause,3A,gurgling",
    "2026-04-01,reported,1A,backup",
  ]

  expect_briefing(rows, Briefing {
    on: "2026-04-02",
    failed_repairs: "2026-04-01  1A  backup, 27 days after blocked drain stack-a was repaired",
    watching: "blocked drain stack-a (2 problems, 192 points) in 1A",
    closed_cases: "2026-03-05  blocked drain stack-a: repaired",
  })
}

test "an own cause that didn't last isn't believed the next time" with scenarios {
  rows: List<Str> = [
    "2026-03-01,reported,1A,slow-drain",
    "2026-03-02,reported,2A,backup",
    "2026-03-03,reported,3A,gurgling",
    "2026-03-09,own-cause,2A,backup",
    "2026-03-09,own-cause,2A,gurgling",
    "2026-05-01,reported,2A,backup",
    "2026-05-04,own-cause,2A,backup",
  ]

  expect_briefing(rows, Briefing {
    on: "2026-05-05",
    open_cases: """
      Suspected: blocked drain stack-a (4 problems, 348 points)
        Opened 2026-05-01
        Inspect 1A first: the lowest affected, so nearest the blockage
          points  where  what        seen        last job
              83  1A     slow-drain  2026-03-01
              83  2A     backup      2026-03-02  own cause mended 2026-05-04
              83  3A     gurgling    2026-03-03
              99  2A     backup      2026-05-01  own cause mended 2026-05-04
      """,
    failed_repairs: "2026-05-01  2A  backup, 53 days after its own cause was mended",
    closed_cases: """
      2026-03-09  blocked drain stack-a: withdrawn, as the cause in 2A was its own, but open again
      """,
  })
}

const slow_year: List<Str> = [
  "2025-03-10,reported,1A,backup",
  "2025-03-11,fixed,1A,backup",
  "2025-06-02,reported,2A,slow-drain",
  "2025-08-04,reported,3A,gurgling",
  "2026-02-02,reported,4A,slow-drain",
]

test "a problem is shown with its last point, and the next day only by --all" with scenarios {
  expect_briefing(slow_year, Briefing {
    on: "2026-03-09",
    open_cases: """
      Suspected: blocked drain stack-a (4 problems, 157 points)
        Opened 2025-08-04
        Inspect 1A first: the lowest affected, so nearest the blockage
          points  where  what        seen        last job
               1  1A     backup      2025-03-10  backup fixed 2025-03-11
              24  2A     slow-drain  2025-06-02
              41  3A     gurgling    2025-08-04
              91  4A     slow-drain  2026-02-02
      """,
  })

  expect_briefing(slow_year, Briefing {
    on: "2026-03-10",
    open_cases: """
      Suspected: blocked drain stack-a (3 problems, 156 points)
        Opened 2025-08-04
        Inspect 2A first: the lowest affected, so nearest the blockage
          points  where  what        seen        last job
              24  2A     slow-drain  2025-06-02
              41  3A     gurgling    2025-08-04
              91  4A     slow-drain  2026-02-02
      """,
  })

  expect_briefing(
    slow_year,
    Briefing {
      on: "2026-03-10",
      open_cases: """
        Suspected: blocked drain stack-a (3 problems, 156 points)
          Opened 2025-08-04
          Inspect 2A first: the lowest affected, so nearest the blockage
            points  where  what        seen        last job
                 0  1A     backup      2025-03-10  backup fixed 2025-03-11
                24  2A     slow-drain  2025-06-02
                41  3A     gurgling    2025-08-04
                91  4A     slow-drain  2026-02-02
        """,
    },
    options: "--all",
  )
}

test "a faded stain is back in its old place after another call" with scenarios {
  riser = "{four_floors}supply riser-a: 4A 3A 2A 1A\n"
  rows: List<Str> = [
    "2025-01-06,reported,3A,stain",
    "2025-04-07,reported,2A,drip",
    "2025-05-05,reported,1A,damp",
    "2025-12-01,reported,2A,mold",
    "2026-03-02,reported,3A,stain",
  ]

  expect_briefing(
    rows[..4],
    Briefing {
      on: "2026-02-02",
      open_cases: """
        Suspected: leaking supply pipe riser-a (3 problems, 86 points)
          Opened 2025-05-05
          Inspect 3A first: it's over 2A, which has the highest water damage
            points  where  what  seen        last job
                18  2A     drip  2025-04-07
                26  1A     damp  2025-05-05
                42  2A     mold  2025-12-01
        """,
    },
    building: riser,
  )

  expect_briefing(
    rows,
    Briefing {
      on: "2026-03-02",
      open_cases: """
        Suspected: leaking supply pipe riser-a (4 problems, 166 points)
          Opened 2025-05-05
          Inspect 4A first: it's over 3A, which has the highest water damage
            points  where  what   seen                      last job
               100  3A     stain  2025-01-06 to 2026-03-02
                10  2A     drip   2025-04-07
                18  1A     damp   2025-05-05
                38  2A     mold   2025-12-01
        """,
    },
    building: riser,
  )
}

test "two cases that differ only in faded problems are one item" with scenarios {
  building = """
    floor 2: 2A 2B 2C
    floor 1: 1A 1B 1C
    drain stack-b: 2A 2B 1B 1C 2C
    supply riser-b: 2B 1B 2C 1A
    """
  rows: List<Str> = [
    "2025-01-06,reported,2A,drip",
    "2025-02-03,reported,1A,low-pressure",
    "2025-06-02,reported,1B,drip",
    "2025-06-09,reported,2B,damp",
    "2025-09-01,reported,2C,drip",
  ]

  expect_briefing(
    rows,
    Briefing {
      on: "2026-03-02",
      open_cases: """
        Suspected: leaking supply pipe riser-b (3 problems, 105 points)
          Opened 2025-06-09
          Inspect 2C first: it has the highest water damage
          Could also be leaking drain stack-b (3 problems, 105 points): try 2C
            points  where  what  seen        last job
                26  1B     drip  2025-06-02
                28  2B     damp  2025-06-09
                51  2C     drip  2025-09-01
        """,
    },
    building,
  )
}

test "an apartment with only a faded problem gets no Tried line" with scenarios {
  rows = slow_year + [
    "2026-03-11,no-access,1A,",
    "2026-03-11,no-access,2A,",
    "2026-03-12,nothing-found,3A,stack-a",
  ]

  expect_briefing(rows, Briefing {
    on: "2026-03-13",
    open_cases: """
      Suspected: blocked drain stack-a (3 problems, 153 points)
        Opened 2025-08-04
        Inspect 4A first: next in line
        Tried 2A: no access 2026-03-11
        Tried 3A: nothing found 2026-03-12
          points  where  what        seen        last job
              23  2A     slow-drain  2025-06-02
              40  3A     gurgling    2025-08-04
              90  4A     slow-drain  2026-02-02
      """,
  })
}

test "a faded problem that comes back still fails its repair" with scenarios {
  rows = slow_year + [
    "2026-03-16,repaired,stack-a,blockage",
    "2026-04-06,reported,1A,backup",
  ]

  expect_briefing(rows, Briefing {
    on: "2026-04-06",
    open_cases: """
      Suspected: blocked drain stack-a (4 problems, 232 points)
        Opened 2025-08-04, and reopened 2026-04-06 when a repair didn't last
        Inspect 1A first: the lowest affected, so nearest the blockage
          points  where  what        seen        last job
              16  2A     slow-drain  2025-06-02  stack-a repaired 2026-03-16
              33  3A     gurgling    2025-08-04  stack-a repaired 2026-03-16
              83  4A     slow-drain  2026-02-02  stack-a repaired 2026-03-16
             100  1A     backup      2026-04-06
      """,
    failed_repairs: "2026-04-06  1A  backup, 21 days after blocked drain stack-a was repaired",
    closed_cases: "2026-03-16  blocked drain stack-a: repaired, but open again",
  })
}

test "a case whose problems have all faded still shows three, and a visit" with scenarios {
  rows: List<Str> = [
    "2025-01-01,reported,1A,backup",
    "2025-01-10,reported,2A,backup",
    "2025-01-10,reported,3A,backup",
  ]

  expect_briefing(rows, Briefing {
    on: "2026-01-10",
    open_cases: """
      Suspected: blocked drain stack-a (3 problems, 0 points)
        Opened 2025-01-10
        Inspect 1A first: the lowest affected, so nearest the blockage
          points  where  what    seen        last job
               0  1A     backup  2025-01-01
               0  2A     backup  2025-01-10
               0  3A     backup  2025-01-10
      """,
  })
}

test "the problems seen last make up three, but don't choose the visit" with scenarios {
  rows: List<Str> = [
    "2025-01-01,reported,1A,backup",
    "2025-01-01,reported,2A,backup",
    "2025-01-02,fixed,1A,backup",
    "2025-01-10,reported,3A,backup",
    "2026-02-01,reported,4A,gurgling",
  ]

  expect_briefing(rows, Briefing {
    on: "2026-03-01",
    open_cases: """
      Suspected: blocked drain stack-a (3 problems, 93 points)
        Opened 2025-01-10
        Inspect 4A first: the lowest affected, so nearest the blockage
          points  where  what      seen        last job
               0  2A     backup    2025-01-01
               0  3A     backup    2025-01-10
              93  4A     gurgling  2026-02-01
      """,
  })
}

test "first stains that show months after a repair reopen its case" with scenarios {
  rows: List<Str> = [
    "2026-01-05,reported,1A,drip",
    "2026-01-06,reported,2A,drip",
    "2026-01-07,reported,3A,drip",
    "2026-01-10,repaired,stack-a,leak",
    "2026-05-05,reported,1A,stain",
    "2026-05-06,reported,2A,stain",
    "2026-05-07,reported,3A,stain",
  ]

  expect_briefing(rows, Briefing {
    on: "2026-05-07",
    open_cases: """
      Suspected: leaking drain stack-a (6 problems, 502 points)
        Opened 2026-01-07, and reopened 2026-05-05 when a repair didn't last
        Inspect 4A first: it's over 3A, which has the highest water damage
          points  where  what   seen        last job
              67  1A     drip   2026-01-05  stack-a repaired 2026-01-10
              67  2A     drip   2026-01-06  stack-a repaired 2026-01-10
              68  3A     drip   2026-01-07  stack-a repaired 2026-01-10
             100  1A     stain  2026-05-05
             100  2A     stain  2026-05-06
             100  3A     stain  2026-05-07
      """,
    failed_repairs: """
      2026-05-07  3A  stain, 117 days after leaking drain stack-a was repaired
      2026-05-06  2A  stain, 116 days after leaking drain stack-a was repaired
      2026-05-05  1A  stain, 115 days after leaking drain stack-a was repaired
      """,
  })
}

test "a first stain fails an own-cause job on day 31, and a repaint with no call fails none"
    with scenarios {
  rows: List<Str> = [
    "2026-01-05,reported,1A,drip",
    "2026-01-06,reported,2A,drip",
    "2026-01-07,reported,3A,drip",
    "2026-01-10,repaired,stack-a,leak",
    "2026-01-20,reported,4A,drip",
    "2026-01-21,own-cause,4A,drip",
    "2026-02-09,reported,1A,stain",
    "2026-02-21,reported,4A,peeling-paint",
    "2026-03-01,reported,1A,stain",
    "2026-03-10,fixed,2A,stain",
  ]

  expect_briefing(rows, Briefing {
    on: "2026-03-10",
    failed_repairs: "2026-02-21  4A  peeling-paint, 31 days after its own cause was mended",
    watching: "leaking drain stack-a (2 problems, 183 points) in 4A",
    closed_cases: "2026-01-10  leaking drain stack-a: repaired",
  })
}

test "stains that a repair explained open no case against another pipe" with scenarios {
  rows: List<Str> = [
    "2026-01-05,reported,1A,stain",
    "2026-01-06,reported,2A,stain",
    "2026-01-10,repaired,stack-a,leak",
    "2026-01-12,reported,3A,stain",
  ]

  expect_briefing(
    rows,
    Briefing {
      on: "2026-01-12",
      watching: """
        leaking drain stack-a (1 problem, 100 points) in 3A
          or leaking supply pipe riser (1 problem, 100 points) in 3A
        """,
    },
    building: stack_and_riser,
    options: "--all",
  )
}

test "a watched rival rests if a repair explains it all, until that repair fails" with scenarios {
  building = """
    floor 3: 3A 3B 3C
    floor 2: 2A 2B 2C
    floor 1: 1A 1B 1C
    drain stack-a: 3A 2A 1A
    supply riser-a: 3A 2A 1A
    drain stack-b: 3B 2B 1B
    supply riser-b: 3B 2B 1B
    drain stack-c: 3C 2C 1C
    supply riser-c: 3C 2C 1C
    """
  rows: List<Str> = [
    "2026-01-05,reported,1A,drip",
    "2026-01-06,reported,2A,drip",
    "2026-01-10,repaired,stack-a,leak",
    "2026-02-01,reported,1A,drip",
    "2026-01-05,reported,1B,drip",
    "2026-01-06,reported,2B,low-pressure",
    "2026-01-10,repaired,stack-b,leak",
    "2026-01-05,reported,1C,drip",
    "2026-01-06,reported,2C,drip",
    "2026-01-10,repaired,stack-c,leak",
  ]

  expect_briefing(
    rows,
    Briefing {
      on: "2026-02-01",
      open_cases: """
        Suspected: leaking drain stack-a (3 problems, 286 points)
          Opened 2026-02-01
          Inspect 3A first: it's over 2A, which has the highest water damage
          Could also be leaking supply pipe riser-a (3 problems, 286 points): try 3A
            points  where  what  seen        last job
                93  1A     drip  2026-01-05  stack-a repaired 2026-01-10
                93  2A     drip  2026-01-06  stack-a repaired 2026-01-10
               100  1A     drip  2026-02-01
        """,
      failed_repairs: "2026-02-01  1A  drip, 22 days after leaking drain stack-a was repaired",
      watching: "leaking supply pipe riser-b (2 problems, 140 points) in 1B, 2B",
    },
    building,
  )
}

test "a call about an old stain doesn't revive a later drip" with scenarios {
  rows: List<Str> = [
    "2024-01-05,reported,1A,stain",
    "2024-01-10,repaired,stack-a,leak",
    "2024-09-01,reported,1A,drip",
    "2024-09-02,fixed,1A,drip",
    "2026-11-01,reported,2A,drip",
    "2026-11-02,reported,3A,drip",
    "2026-11-03,reported,1A,stain",
  ]

  expect_briefing(rows, Briefing {
    on: "2026-11-03",
    watching: "leaking drain stack-a (2 problems, 200 points) in 2A, 3A",
  })
}

test "finishing the painting, or asking for the painter, fails no job" with scenarios {
  rows: List<Str> = [
    "2026-03-20,reported,1A,stain",
    "2026-03-21,reported,2A,stain",
    "2026-03-22,reported,3A,stain",
    "2026-03-25,reported,2A,peeling-paint",
    "2026-04-01,repaired,stack-a,leak",
    "2026-04-10,reported,1A,peeling-paint",
    "2026-04-15,fixed,1A,stain",
    "2026-04-15,fixed,2A,stain",
    "2026-06-01,fixed,1A,peeling-paint",
    "2026-06-01,reported,2A,peeling-paint",
  ]

  expect_briefing(rows, Briefing {
    on: "2026-06-01",
    closed_cases: "2026-04-01  leaking drain stack-a: repaired",
  })
}

test "each fault of each part gets its own case, and its own first apartment" with scenarios {
  building = """
    floor 3: 3A 3B T
    floor 2: 2A 2B T
    floor 1: 1A -  1C
    roof west: 3A 3B
    vent duct: T 2B 1C
    supply riser: 3A 2A 1A
    """
  rows: List<Str> = [
    "2026-01-05,reported,3B,stain",
    "2026-01-12,fixed,3B,stain",
    "2026-02-02,reported,3A,drip",
    "2026-03-02,reported,3B,stain",
    "2026-02-09,reported,1C,mold",
    "2026-02-16,reported,2B,stale-air",
    "2026-02-23,reported,T,condensation",
    "2026-03-01,reported,2A,other",
    "2026-01-19,reported,3A,rusty-water",
    "2026-01-26,reported,2A,low-pressure",
    "2026-02-02,reported,3A,low-pressure",
  ]

  expect_briefing(
    rows,
    Briefing {
      on: "2026-03-02",
      open_cases: """
        Suspected: blocked vent duct (3 problems, 291 points)
          Opened 2026-02-23
          Inspect T first: the highest affected, so nearest the blockage
            points  where  what          seen        last job
                95  1C     mold          2026-02-09
                97  2B     stale-air     2026-02-16
                99  T      condensation  2026-02-23

        Suspected: leaking roof section west (3 problems, 278 points)
          Opened 2026-03-02
          Inspect 3B first: it has the most evidence
            points  where  what   seen        last job
                85  3B     stain  2026-01-05  stain fixed 2026-01-12
                93  3A     drip   2026-02-02
               100  3B     stain  2026-03-02

        Suspected: corroded supply pipe riser (3 problems, 273 points)
          Opened 2026-02-02
          Inspect 2A first: the lowest affected, so first on the supply
            points  where  what          seen        last job
                89  3A     rusty-water   2026-01-19
                91  2A     low-pressure  2026-01-26
                93  3A     low-pressure  2026-02-02

        Suspected: leaking supply pipe riser (3 problems, 186 points)
          Opened 2026-02-02
          Inspect 3A first: it has the highest water damage
            points  where  what          seen        last job
                46  2A     low-pressure  2026-01-26
                93  3A     drip          2026-02-02
                47  3A     low-pressure  2026-02-02
        """,
      failed_repairs: "2026-03-02  3B  stain, 49 days after the stain was fixed",
    },
    building,
  )
}

test "a rival's repair that fails on day 180 reopens both cases" with scenarios {
  rows: List<Str> = [
    "2026-01-05,reported,1A,drip",
    "2026-01-06,reported,2A,drip",
    "2026-01-07,reported,3A,drip",
    "2026-01-10,repaired,riser,leak",
    "2026-07-09,reported,2A,drip",
  ]

  expect_briefing(
    rows,
    Briefing {
      on: "2026-07-09",
      open_cases: """
        Suspected: leaking drain stack-a (4 problems, 250 points)
          Opened 2026-01-07, and reopened 2026-07-09 when a repair didn't last
          Inspect 4A first: it's over 3A, which has the highest water damage
          Could also be leaking supply pipe riser (4 problems, 250 points): try 4A
            points  where  what  seen        last job
                50  1A     drip  2026-01-05  riser repaired 2026-01-10
                50  2A     drip  2026-01-06  riser repaired 2026-01-10
                50  3A     drip  2026-01-07  riser repaired 2026-01-10
               100  2A     drip  2026-07-09
        """,
      failed_repairs: """
        2026-07-09  2A  drip, 180 days after leaking supply pipe riser was repaired
        """,
      closed_cases: """
        2026-01-10  leaking drain stack-a: explained by the repair of leaking supply pipe riser, but open again
        2026-01-10  leaking supply pipe riser: repaired, but open again
        """,
    },
    building: stack_and_riser,
    options: "--all",
  )
}

test "jobs that nobody called for are problems, unless they follow up another" with scenarios {
  rows: List<Str> = [
    "2026-01-05,fixed,1A,backup",
    "2026-01-26,fixed,1A,backup",
    "2026-02-16,fixed,1A,backup",
    "2026-02-20,fixed,2A,slow-drain",
  ]

  expect_briefing(rows, Briefing {
    on: "2026-02-20",
    open_cases: """
      Suspected: blocked drain stack-a (3 problems, 287 points)
        Opened 2026-02-20
        Inspect 1A first: the lowest affected, so nearest the blockage
          points  where  what        seen        last job
              88  1A     backup      2026-01-05  backup fixed 2026-01-26
              99  1A     backup      2026-02-16  backup fixed 2026-02-16
             100  2A     slow-drain  2026-02-20  slow-drain fixed 2026-02-20
      """,
    failed_repairs: """
      2026-02-16  1A  backup, 42 days after the backup was fixed
      2026-02-16  1A  backup, 21 days after the backup was fixed
      """,
  })
}

test "first peeling paint is taken for a waiting stain, but damp fails the repair" with scenarios {
  rows: List<Str> = [
    "2026-01-05,reported,1A,stain",
    "2026-01-06,reported,2A,stain",
    "2026-01-07,reported,3A,stain",
    "2026-01-10,repaired,stack-a,leak",
    "2026-05-01,reported,1A,peeling-paint",
    "2026-05-04,reported,2A,damp",
  ]

  expect_briefing(rows, Briefing {
    on: "2026-05-04",
    open_cases: """
      Suspected: leaking drain stack-a (4 problems, 336 points)
        Opened 2026-01-07, and reopened 2026-05-04 when a repair didn't last
        Inspect 4A first: it's over 3A, which has the highest water damage
          points  where  what                  seen                      last job
             100  1A     stain, peeling-paint  2026-01-05 to 2026-05-01  stack-a repaired 2026-01-10
              68  2A     stain                 2026-01-06                stack-a repaired 2026-01-10
              68  3A     stain                 2026-01-07                stack-a repaired 2026-01-10
             100  2A     damp                  2026-05-04
      """,
    failed_repairs: "2026-05-04  2A  damp, 114 days after leaking drain stack-a was repaired",
  })
}

test "a repair that's put down to an old stain is failed by a later drip" with scenarios {
  rows: List<Str> = [
    "2024-01-05,reported,1A,stain",
    "2024-01-10,repaired,stack-a,leak",
    "2024-09-01,reported,1A,drip",
    "2024-09-02,fixed,1A,drip",
    "2026-10-01,repaired,stack-a,leak",
    "2026-11-10,reported,1A,drip",
  ]

  expect_briefing(
    rows,
    Briefing {
      on: "2026-11-10",
      failed_repairs: "2026-11-10  1A  drip, 40 days after leaking drain stack-a was repaired",
      watching: "leaking drain stack-a (1 problem, 100 points) in 1A",
    },
    options: "--all",
  )
}

test "painting an old stain that was rung about is a job on the later drip too" with scenarios {
  rows: List<Str> = [
    "2025-01-06,reported,1A,stain",
    "2026-02-09,reported,1A,drip",
    "2026-03-02,reported,1A,stain",
    "2026-03-09,fixed,1A,stain",
    "2026-03-16,reported,2A,damp",
  ]

  expect_briefing(rows, Briefing {
    on: "2026-03-16",
    open_cases: """
      Suspected: leaking drain stack-a (3 problems, 288 points)
        Opened 2026-03-16
        Inspect 3A first: it's over 2A, which has the highest water damage
          points  where  what   seen                      last job
              97  1A     stain  2025-01-06 to 2026-03-02  stain fixed 2026-03-09
              91  1A     drip   2026-02-09                stain fixed 2026-03-09
             100  2A     damp   2026-03-16
      """,
  })
}

test "a spreadsheet's export that's given twice counts once" with scenarios {
  scenarios.run(main, autostart: false, files: [("building.txt", stack_a)], () => {
    write_file(
      "log.csv",
      "Note;What;Place;Event;Date\r\n"
        + "\"Sink; again\";Slow drain;2a;Reported;2026-03-02\r\n"
        + "Lock;other;lobby;fixed;2026-03-02\r\n"
        + ";backup;1A;reported;2026-03-03\r\n",
    )

    expect run_command("building.txt log.csv log.csv --on 2026-03-03")
      == Briefing {
        on: "2026-03-03",
        watching: "blocked drain stack-a (2 problems, 200 points) in 1A, 2A",
      }.printed()
  })
}
