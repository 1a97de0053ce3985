// Writes what a supervisor reads.
import time { Date, days_between }
import unicode
import ./attempts { Attempts }
import ./casebook { Casebook }
import ./dossier { Case, Closure, Dossier }
import ./exhibits { Exhibit }
import ./inspection { Route }
import ./leads { Group, Lead }
import ./problems { Job, Problem }

// How long a failed repair or a closed case stays in the briefing.
const recent_days = 90

// `shows_all` adds weak suspects, old news and the rows of all faded problems.
pub data Scope { today: Date, shows_all: Bool = false }

pub fn write(book: Casebook, scope: Scope) -> Text {
  groups = scope.groups(book)
  [
    "Briefing for {scope.today}\n",
    section("OPEN CASES", open_cases(groups, book.attempts, scope)),
    section("REPAIRS THAT DIDN'T LAST", failed_repairs(book.history.problems, scope)),
    section("WATCHING", watched(groups, scope) + unexplained(book, scope.today)),
    section("CLOSED CASES", closed_cases(book.dossiers, scope)),
  ].join("\n")
}

fn Scope.shows_date(self, date: Date) -> Bool {
  @shows_all or days_between(date, @today) <= recent_days
}

// The groups, with just the rivals that are worth naming: those that have a case of their own, or
// show all that the likeliest does.
fn Scope.groups(self, book: Casebook) -> List<Group> {
  // No open case is left out, or put among the suspects that are only watched.
  claim every dossier in book.dossiers {
    if dossier.open_case is not none { leads.is_among_cases(result, dossier, book.history, @today) }
  }

  claim every group in result { group.is_fair() }

  // An open case is never shown with fewer than three problems, even as a rival.
  claim every group in result { group.shows_grounds() }

  var groups = leads.groups(book, @today)
  for edit group in groups {
    problems = group.likeliest.problem_count()
    group.rivals.retain(
      rival => @shows_all or rival.case is not none or rival.problem_count() == problems
    )
  }

  groups
}

// The problems that get a row in the table of the lead's case.
fn Scope.rows(self, lead: Lead) -> List<Exhibit> {
  // Each problem that's counted has a row, and no other has, unless it's asked for.
  claim every exhibit in lead.exhibits {
    (any row in result { identical(row, exhibit) }) == (exhibit.is_shown or @shows_all)
  }

  claim result.size >= lead.exhibits.count(exhibit => exhibit.is_shown)

  // Leaving out problems that have no points changes no suspect's points.
  claim if every exhibit in lead.exhibits { exhibit.is_shown or exhibit.points == 0 } {
    result.sum(row => row.points) == lead.exhibits.sum(exhibit => exhibit.points)
  }

  if @shows_all { lead.exhibits } else { exhibits.shown(lead.exhibits) }
}

fn open_cases(groups: [Group], attempts: Attempts, scope: Scope) -> Text {
  groups
    .filter_map(group => group.likeliest.case.map(case => open_case(group, case, attempts, scope)))
    .join("\n")
}

fn open_case(group: Group, case: Case, attempts: Attempts, scope: Scope) -> Text {
  lead = group.likeliest
  var details = "Opened {case.opened}"
  if case.reopened is some(date) { details += ", and reopened {date} when a repair didn't last" }
  details += "\n{directions(lead.route(attempts, scope.today))}"
  for rival in group.rivals {
    advice = rival.route(attempts, scope.today).visit.map(visit => "try {visit.apartment}")
      else "no apartment left to try"
    details += "Could also be {rival.suspect} ({strength(rival)}): {advice}\n"
  }

  details += indented(evidence_table(scope.rows(lead)))
  "Suspected: {lead.suspect} ({strength(lead)})\n{indented(details)}"
}

fn directions(route: Route) -> Text {
  var text: Text = match route.visit {
    some(visit) => "Inspect {visit.apartment} first: {visit.reason}\n"
    none => "No apartment left to try\n"
  }

  for attempt in route.skipped {
    text += "Tried {attempt.apartment}: {attempt.setback.words} {attempt.date}\n"
  }

  text
}

fn strength(lead: Lead) -> Text {
  "{lead.problem_count().with_noun("problem", "problems")}, {lead.points().with_noun("point", "points")}"
}

fn evidence_table(exhibits: [Exhibit]) -> Text {
  var rows: List<List<Text>> = [["points", "where", "what", "seen", "last job"]]
  rows += exhibits.map(exhibit_row)
  unicode.format_table(rows, [:right])
}

fn exhibit_row(exhibit: Exhibit) -> List<Text> {
  problem = exhibit.problem
  var row: List<Text> = ["{exhibit.points}", problem.apartment.name, what(problem), seen(problem)]
  if problem.jobs.last() is some(job) {
    row.push(match job.work {
      :fix(symptom) => "{symptom.word} fixed {job.date}"
      :repair(suspect) => "{suspect.part.name} repaired {job.date}"
      :own_cause => "own cause mended {job.date}"
    })
  }

  row
}

fn what(problem: Problem) -> Text { problem.symptoms.map(symptom => symptom.word).join(", ") }

fn seen(problem: Problem) -> Text {
  var days = "{problem.first_seen}"
  if problem.last_seen != problem.first_seen { days += " to {problem.last_seen}" }
  days
}

fn failed_repairs(problems: [Problem], scope: Scope) -> Text {
  var rows = List<List<Text>>()
  for problem in reverse problems {
    if not scope.shows_date(problem.first_seen) { break }
    for job in problem.undid { rows.push(failure_row(problem, job)) }
  }

  unicode.format_table(rows, [])
}

fn failure_row(problem: Problem, job: Job) -> List<Text> {
  days = days_between(job.date, problem.first_seen).with_noun("day", "days")
  work = match job.work {
    :fix(symptom) => "the {symptom.word} was fixed"
    :repair(suspect) => "{suspect} was repaired"
    :own_cause => "its own cause was mended"
  }

  [
    "{problem.first_seen}",
    problem.apartment.name,
    "{problem.symptoms[0].word}, {days} after {work}",
  ]
}

// A lone problem points to no part in particular, so it's normally left out.
fn watched(groups: [Group], scope: Scope) -> Text {
  var text = ""
  for group in groups {
    lead = group.likeliest
    if lead.case is not none or (lead.problem_count() == 1 and not scope.shows_all) { continue }
    text += watched_line(lead)
    for rival in group.rivals { text += "  or {watched_line(rival)}" }
  }

  text
}

fn watched_line(lead: Lead) -> Text {
  apartments = Set.of(lead.exhibits.map(exhibit => exhibit.problem.apartment.name))
  "{lead.suspect} ({strength(lead)}) in {apartments.keys().sorted().join(", ")}\n"
}

fn unexplained(book: Casebook, today: Date) -> Text {
  var text = ""
  for problem in book.history.problems {
    if not book.has_no_suspect_left(problem, today) { continue }
    text += "no suspect left for {problem.apartment.name}: {what(problem)} (seen {seen(problem)})\n"
  }

  text
}

fn closed_cases(dossiers: [Dossier], scope: Scope) -> Text {
  var lines = List<(Date, Text)>()
  for dossier in dossiers {
    for closure in dossier.closures {
      if scope.shows_date(closure.date) {
        lines.push((closure.date, closed_line(dossier, closure)))
      }
    }
  }

  lines.sorted_by(((date, _)) => days_between(date, scope.today)).map(((_, line)) => line).join("")
}

fn closed_line(dossier: Dossier, closure: Closure) -> Text {
  outcome = match closure.outcome {
    :ruled_out => "ruled out"
    :repaired(suspect) if suspect == dossier.suspect => "repaired"
    :repaired(other) => "explained by the repair of {other}"
    :withdrawn(apartment) => "withdrawn, as the cause in {apartment} was its own"
  }

  since = if dossier.open_case is none { "" } else { ", but open again" }
  "{closure.date}  {dossier.suspect}: {outcome}{since}\n"
}

fn section(title: Str, body: Str) -> Text {
  "{title}\n{indented(if body.is_empty() { "None." } else { body })}"
}

fn indented(text: Str) -> Text {
  text.lines().map(line => if line.is_empty() { "\n" } else { "  {line}\n" }).join("")
}
