// Runs the real main on a simulated machine, to test its command line, files and exit codes. The
// tests in rules/ use `expect_briefing` from here, and have a file for each kind of rule.
import server/scenarios { CommandResult, run_command, write_file }
import ./helpers { alder_house_text, log_text }

const example_logs = embed "../example/logs/"
const example_briefing: Str = embed "../example/briefing.txt"

fn with_example(scene: fn()) {
  scenarios.run(main, autostart: false, files: [("building.txt", alder_house_text)], () => {
    for (name, contents) in example_logs { write_file("logs/{name}", contents) }
    scene()
  })
}

fn refusal(exit_code: u8, message: Str) -> CommandResult {
  CommandResult { exit_code, stderr: "leak-upstairs: {message}\n" }
}

pub const four_floors = "floor 4: 4A\nfloor 3: 3A\nfloor 2: 2A\nfloor 1: 1A\n"
pub const stack_a = "{four_floors}drain stack-a: 4A 3A 2A 1A\n"
pub const stack_and_riser = "{stack_a}supply riser: 4A 3A 2A 1A\n"
pub const stack_and_short_riser = "{stack_a}supply riser: 4A 3A 2A\n"

fn log_of(rows: [Str]) -> Text { "date,event,place,what\n{rows.join("\n")}\n" }

// A whole briefing, in which each section that's left out is empty.
pub data Briefing {
  on: Str,
  open_cases: Str = "None.",
  failed_repairs: Str = "None.",
  watching: Str = "None.",
  closed_cases: Str = "None.",
}

fn Briefing.printed(self) -> CommandResult {
  var stdout = "Briefing for {@on}\n"
  for (title, body) in [
    ("OPEN CASES", @open_cases),
    ("REPAIRS THAT DIDN'T LAST", @failed_repairs),
    ("WATCHING", @watching),
    ("CLOSED CASES", @closed_cases),
  ] {
    stdout += "\n{title}\n"
    for line in body.lines() {
      stdout += if line.is_empty() { "\n" } else { "  {line}\n" }
    }
  }

  CommandResult { stdout }
}

pub fn expect_briefing(
  rows: [Str],
  expected: Briefing,
  building: Str = stack_a,
  options: Str = "",
) {
  scenarios.run(main, autostart: false, files: [("building.txt", building)], () => {
    write_file("log.csv", log_of(rows))
    expect run_command("building.txt log.csv --on {expected.on} {options}") == expected.printed()
  })
}

test "the example's briefing, however its logs are named" with scenarios {
  with_example(() => {
    write_file("logs/readme.txt", "not a log")
    write_file("logs/.hidden.csv", "not a log")
    write_file("logs/old.csv/2020.txt", "not a log")
    for logs in [
      "logs",
      "logs/ logs/2026-fall.csv",
      "logs/2026-summer.csv logs/2026-11-16.csv logs/2026-fall.csv",
    ] {
      expect run_command("building.txt {logs} --on 2026-11-16")
        == CommandResult { stdout: example_briefing }
    }
  })
}

test "--on looks back, and --all shows more" with scenarios {
  with_example(() => {
    expect not run_command("building.txt logs --on 2026-06-02").stdout.contains("branch-3")
    expect run_command("building.txt logs --on 2026-06-02 --all").stdout.contains("branch-3")
  })
}

test "the briefing is for today, and says that it left out a row from the future" with scenarios {
  with_example(() => {
    write_file("typo.csv", "date,event,place,what\n9026-01-01,reported,2A,stain\n")
    today = time.date(Clock.now())
    outcome = run_command("building.txt typo.csv")
    expect outcome.exit_code == 0 and outcome.stdout.starts_with("Briefing for {today}\n")
    expect outcome.stderr == "leak-upstairs: left out 1 row dated after {today}\n"
    expect run_command("building.txt typo.csv typo.csv") == outcome
  })
}

test "today is the day where the user is" with scenarios {
  with_example(() => {
    yesterday = time.date(Clock.now() - 24h)
    expect run_command("TZ=WEST+12 building.txt logs").stdout
      .starts_with("Briefing for {yesterday}")
    expect run_command("TZ=Nowhere/Land building.txt logs").exit_code == 2
  })
}

test "a spreadsheet's export that's given twice counts once" with scenarios {
  scenarios.run(main, autostart: false, files: [("building.txt", stack_a)], () => {
    write_file(
      "log.csv",
      "Note;What;Place;Event;Date\r\n"
        + "\"Sink; again\";Slow drain;2a;Reported;2026-03-02\r\n"
        + "Lock;other;lobby;fixed;2026-03-02\r\n"
        + ";backup;1A;reported;2026-03-03\r\n",
    )

    expect run_command("building.txt log.csv log.csv --on 2026-03-03")
      == Briefing {
        on: "2026-03-03",
        watching: "blocked drain stack-a (2 problems, 200 points) in 1A, 2A",
      }.printed()
  })
}

test "logs that are filed away in subfolders still count, unless they're hidden" with scenarios {
  scenarios.run(main, autostart: false, files: [("building.txt", stack_a)], () => {
    write_file("logs/2025/december.csv", log_of(["2025-12-15,reported,1A,stain"]))
    write_file("logs/2026/january/05.csv", log_of(["2026-01-05,reported,2A,stain"]))
    write_file("logs/today.csv", log_of(["2026-02-02,reported,3A,stain"]))
    write_file("logs/.trash/old.csv", log_of(["2026-01-20,ruled-out,stack-a,leak"]))
    expect run_command("building.txt logs --on 2026-02-02")
      == Briefing {
        on: "2026-02-02",
        open_cases: """
          Suspected: leaking drain stack-a (3 problems, 280 points)
            Opened 2026-02-02
            Inspect 4A first: it's over 3A, which has the highest water damage
              points  where  what   seen        last job
                  87  1A     stain  2025-12-15
                  93  2A     stain  2026-01-05
                 100  3A     stain  2026-02-02
          """,
      }.printed()
  })
}

table FolderName | text: Str {
  year           | "2025"
  like_a_log     | "old.csv"
  spaced         | "Site office (copy)"
  dotted         | "2025.."
  odd            | "-é\\:*"
}

type Nesting = List<FolderName> where it.size <= 8

test "filing logs in any subfolders leaves the briefing as it was" (nestings: [Nesting; 3])
    with scenarios {
  scenarios.run(main, autostart: false, files: [("building.txt", alder_house_text)], () => {
    for i, (name, contents) in example_logs {
      folder = "logs/{nestings[i].map(level => "{level.text}/").join("")}"
      write_file("{folder}{name}", contents)
      for ignored in ["notes.txt", ".hidden.csv", ".trash/old.csv", ".trash/2025/old.csv"] {
        write_file("{folder}{ignored}", "not a log")
      }
    }

    expect run_command("building.txt logs --on 2026-11-16")
      == CommandResult { stdout: example_briefing }
  })
}

test "a mistake in a file is located, and no briefing is given" with scenarios {
  with_example(() => {
    write_file("logs/bad.csv", log_text(["0 reported 9Z stain"]))
    write_file("bad.txt", "floor 1: A\nroof top: B")
    write_file("photos/a.jpg", "")
    write_file("photos/2025/b.jpg", "")
    write_file("photos/2025/.trash/old.csv", log_text([]))
    expect run_command("building.txt logs")
      == refusal(1, `logs/bad.csv:2: the building has no apartment "9Z"`)
    write_file("filed/2025/bad.csv", log_text(["0 reported 9Z stain"]))
    expect run_command("building.txt filed")
      == refusal(1, `filed/2025/bad.csv:2: the building has no apartment "9Z"`)
    expect run_command("bad.txt logs") == refusal(1, "bad.txt:2: no floor has an apartment B")
    expect run_command("building.txt photos") == refusal(1, "photos: the folder has no .csv files")
  })
}

test "a building that skips a floor's number is refused" with scenarios {
  with_example(() => {
    write_file("skips.txt", "floor 14: 14A\nfloor 12: 12A\ndrain branch: 14A\n")
    write_file("log.csv", log_of(["2026-02-02,reported,12A,stain"]))
    advice = `number the floors in a row, or write "floor 13: -" if it has no apartments`
    expect run_command("skips.txt log.csv --on 2026-02-02")
      == refusal(1, "skips.txt:1: floor 13 is missing: {advice}")
  })
}

test "nothing can be found of a part from an apartment that it doesn't serve" with scenarios {
  scenarios.run(main, autostart: false, files: [("building.txt", stack_and_short_riser)], () => {
    rows: List<Str> = ["2026-03-01,reported,1A,stain", "2026-03-02,nothing-found,1A,riser"]
    write_file("log.csv", log_of(rows))
    expect run_command("building.txt log.csv --on 2026-03-09")
      == refusal(1, "log.csv:3: riser doesn't serve 1A")
  })
}

test "a wrong command line or a missing file exits with 2" with scenarios {
  with_example(() => {
    expect run_command("building.txt x") == refusal(2, `"x": no such file or folder`)
    expect run_command("building.txt missing.csv --on 2026-03-03")
      == refusal(2, `"missing.csv": no such file or folder`)
    expect run_command("building.txt").exit_code == 2
    expect run_command("building.txt logs --on soon").exit_code == 2
  })
}
