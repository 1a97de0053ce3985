// leak-upstairs BUILDING LOG... [--on DATE] [--all]
//
// This module reads the files and the clock, and prints. The others use no ports.
import cli
import io
import system
import time { Date }
import zone
import ./briefing
import ./building { Building }
import ./building_file
import ./casebook
import ./events { Event }
import ./log_file
import ./mistake { Mistake }

// Finds the hidden faults behind a building's repair reports.
data Options {
  building: cli.File,  // the apartments, and the parts that they share
  logs: Logs,          // a CSV file of reports and jobs, or a folder of them
  on: Date?,           // give the briefing for this day instead of today
  all: Bool,           // also show weak suspects, faded problems, and older failures and closures
}

type Logs = List<cli.File> where it.size > 0

Options is cli.Cli { building as "BUILDING", logs as "LOG", on as "--on DATE" }

data BadInput { message: Text }

fn main() -> u8 {
  options = cli.read<Options>("leak-upstairs") catch e { return cli.report(e) }
  text = prepare_briefing(options) catch e {
    return match e {
      BadInput(bad) => report(1, bad.message)
      io.Error(unreadable) => report(2, "{unreadable}")
      zone.UnknownZone(unknown) => report(2, "{unknown}")
    }
  }

  io.with_stdout(add => add(text)) catch e { return report(3, "the output is incomplete: {e}") }
  0
}

fn prepare_briefing(options: Options) -> Text {
  today = options.on else zone.local(system.time_zone()).to_local(Clock.now()).date
  building = read_building(options.building.path())
  var log = List<Event>()
  for named in options.logs {
    for path in log_files(named.path()) { log.append(read_log(path, building)) }
  }

  later = events.in_order(log.filter(event => event.date > today)).size
  if later > 0 and options.on is none {
    io.print_error("leak-upstairs: left out {later.with_noun("row", "rows")} dated after {today}")
  }

  briefing.write(casebook.replay(building, log, today), briefing.Scope {
    today,
    shows_all: options.all,
  })
}

fn read_building(path: Path) -> Building {
  building_file.parse(io.read_text(path)) catch Mistake(mistake) { fail located(path, mistake) }
}

fn read_log(path: Path, building: Building) -> List<Event> {
  log_file.parse(io.read_text(path), building) catch Mistake(mistake) {
    fail located(path, mistake)
  }
}

// A folder with no logs is refused, since the wrong folder would look like a healthy building.
fn log_files(path: Path) -> List<Path> {
  if io.stat(path)?.kind != :folder { return [path] }
  var files = List<Path>()
  for entry in io.walk(path, enter: below => not is_hidden(below)) {
    if not entry.name.lower_ascii().ends_with(".csv") or is_hidden(entry.name) { continue }

    // Unlike the entry's own stat, this tells a link to a log from a link to a folder.
    if io.stat(entry.path)?.kind != :folder { files.push(entry.path) }
  }

  if files.is_empty() {
    fail BadInput { message: "{path}: the folder has no .csv files" }
  }

  files
}

fn is_hidden(relative_path: Str) -> Bool {
  relative_path.split('/').any(name => name.starts_with("."))
}

fn located(path: Path, mistake: Mistake) -> BadInput {
  BadInput { message: "{path}:{mistake.line}: {mistake.message}" }
}

fn report(exit_code: u8, message: Str) -> u8 {
  io.report(exit_code, "leak-upstairs: {system.unquoted_line(message)}")
}
