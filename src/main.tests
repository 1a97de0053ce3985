// These tests run the real main on a simulated machine.
import server/scenarios { CommandResult, run_command, write_file }
import ./helpers { alder_house_text, log_text }

const example_logs = embed "../example/logs/"
const example_briefing: Str = embed "../example/briefing.txt"

fn with_example(scene: fn()) {
  scenarios.run(main, autostart: false, files: [("building.txt", alder_house_text)], () => {
    for (name, contents) in example_logs { write_file("logs/{name}", contents) }
    scene()
  })
}

fn refusal(exit_code: u8, message: Str) -> CommandResult {
  CommandResult { exit_code, stderr: "leak-upstairs: {message}\n" }
}

test "the example's briefing, however its logs are named" with scenarios {
  with_example(() => {
    write_file("logs/readme.txt", "not a log")
    write_file("logs/.hidden.csv", "not a log")
    write_file("logs/old.csv/2020.csv", "not read")
    for logs in [
      "logs",
      "logs/ logs/2026-fall.csv",
      "logs/2026-summer.csv logs/2026-11-16.csv logs/2026-fall.csv",
    ] {
      expect run_command("building.txt {logs} --on 2026-11-16")
        == CommandResult { stdout: example_briefing }
    }
  })
}

test "--on looks back, and --all shows more" with scenarios {
  with_example(() => {
    expect not run_command("building.txt logs --on 2026-06-02").stdout.contains("branch-3")
    expect run_command("building.txt logs --on 2026-06-02 --all").stdout.contains("branch-3")
  })
}

test "the briefing is for today, and says that it left out a row from the future" with scenarios {
  with_example(() => {
    write_file("typo.csv", "date,event,place,what\n9026-01-01,reported,2A,stain\n")
    today = time.date(Clock.now())
    outcome = run_command("building.txt typo.csv")
    expect outcome.exit_code == 0 and outcome.stdout.starts_with("Briefing for {today}\n")
    expect outcome.stderr == "leak-upstairs: left out 1 row dated after {today}\n"
    expect run_command("building.txt typo.csv typo.csv") == outcome
  })
}

test "today is the day where the user is" with scenarios {
  with_example(() => {
    yesterday = time.date(Clock.now() - 24h)
    expect run_command("TZ=WEST+12 building.txt logs").stdout
      .starts_with("Briefing for {yesterday}")
    expect run_command("TZ=Nowhere/Land building.txt logs").exit_code == 2
  })
}

test "a mistake in a file is located, and no briefing is given" with scenarios {
  with_example(() => {
    write_file("logs/bad.csv", log_text(["0 reported 9Z stain"]))
    write_file("bad.txt", "floor 1: A\nroof top: B")
    write_file("photos/a.jpg", "")
    expect run_command("building.txt logs")
      == refusal(1, `logs/bad.csv:2: the building has no apartment "9Z"`)
    expect run_command("bad.txt logs") == refusal(1, "bad.txt:2: no floor has an apartment B")
    expect run_command("building.txt photos") == refusal(1, "photos: the folder has no .csv files")
  })
}

test "a wrong command line or a missing file exits with 2" with scenarios {
  with_example(() => {
    expect run_command("building.txt x") == refusal(2, `"x": no such file or folder`)
    expect run_command("building.txt").exit_code == 2
    expect run_command("building.txt logs --on soon").exit_code == 2
  })
}
