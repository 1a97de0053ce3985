// Runs a story through the program, from its files' text on, and compares what the program makes of
// it with the model, or with another run.
import random
import time { Date, days_between }
import ./briefing
import ./building { Suspect }
import ./building_file
import ./casebook { Casebook }
import ./helpers { day, log_text }
import ./leads
import ./log_file
import ./model { Model, Row }
import ./model_briefing { expected_briefing }
import ./problems { Job, Problem }
import ./stories { Story }

pub fn book_of(story: Story) -> Casebook {
  building = building_file.parse(story.plan.text())
  steps = story.rows.map(row => row.step())
  log = log_file.parse(log_text(steps.map(step => step[..])), building)
  casebook.replay(building, log, day(story.today))
}

pub fn briefing_of(story: Story, book: Casebook, shows_all: Bool) -> Text {
  briefing.write(book, briefing.Scope { today: day(story.today), shows_all })
}

pub fn plain_lines(text: Str) -> List<Text> {
  text.lines().filter(line => not line.is_blank()).map(line => line.words().list().join(" "))
}

// The briefing, less all that says where to go.
pub fn findings(story: Story) -> List<Text> {
  plain_lines(briefing_of(story, book_of(story), shows_all: true))
    .filter(line => not ["Inspect ", "Tried ", "No apartment "].any(word => line.starts_with(word)))
    .map(line => if line.starts_with("Could also be") { "{line.cut_last(':').0}" } else { line })
}

pub fn expect_match(story: Story) {
  book = book_of(story)
  model = story.model()
  expect_same_problems(book, model)
  expect_same_cases(book, model, story.today)
  for shows_all in [false, true] {
    expect plain_lines(briefing_of(story, book, shows_all))
      == expected_briefing(model, story.today, shows_all)
  }
}

fn expect_same_problems(book: Casebook, model: Model) {
  expect book.history.problems.size == model.spells.size
  for i, problem in book.history.problems {
    spell = model.spells[i]
    expect problem.apartment.name == spell.flat
    expect problem.is_aside == spell.is_aside
    expect problem.symptoms.map(symptom => symptom.name) == spell.signs.map(sign => sign.name)
    expect (problem.first_seen, problem.last_seen) == (day(spell.first), day(spell.last))
    expect problem.jobs.map(job => step_of(job, problem)) == kept(spell.jobs).map(brief_step)
    expect problem.undid.map(job => step_of(job, problem)) == spell.undid.map(brief_step)
  }
}

fn expect_same_cases(book: Casebook, model: Model, today: Int) {
  ranked = leads.groups(book, day(today)).flat_map(group => [group.likeliest] + group.rivals)
  expect ranked.size
    == model.verdicts.count(verdict => not verdict.held(model.spells, today).is_empty())
  for i, verdict in model.verdicts {
    dossier = book.dossiers[i]
    lead = ranked.first_where(found => found.suspect == dossier.suspect)
    expect lead?.case?.opened == verdict.opened.map(day)
    expect lead?.case?.reopened == verdict.reopened.map(day)
    expect (lead?.points() else 0) == verdict.points(model.spells, today)
    held = verdict.held(model.spells, today)
    expect dossier.evidence(book.history, day(today)).map(id => Int(id)) == held
    expect (lead?.exhibits.map(exhibit => Int(exhibit.points)) else [])
      == held.map(at => verdict.points_of(at, model.spells, today))
    expect verdict.closed_by.map(brief_step) == dossier.closures.map(closure => {
      match closure.outcome {
        :ruled_out => "{number_of(closure.date)} ruled-out {name_of(dossier.suspect)}"
        :repaired(suspect) => "{number_of(closure.date)} repaired {name_of(suspect)}"
        :withdrawn(flat) => "{number_of(closure.date)} own-cause {flat}"
      }
    })
  }
}

fn number_of(date: Date) -> Int { days_between(day(0), date) }

fn name_of(suspect: Suspect) -> Text { "{suspect.part.name} {suspect.fault.word}" }

// The row that told of the job.
fn step_of(job: Job, problem: Problem) -> Text {
  match job.work {
    :fix(symptom) => "{number_of(job.date)} fixed {problem.apartment.name} {symptom.word}"
    :repair(suspect) => "{number_of(job.date)} repaired {name_of(suspect)}"
    :own_cause => "{number_of(job.date)} own-cause {problem.apartment.name}"
  }
}

// The program doesn't keep which of its trouble's symptoms an own-cause row named.
fn brief_step(row: Row) -> Text {
  if row.deed is :own_cause(flat, _) { "{row.on} own-cause {flat}" } else { row.step() }
}

// The model keeps every job, but the program drops a repair 180 days before the latest one, unless
// it's from the problem's first day of work.
fn kept(jobs: [Row]) -> List<Row> {
  latest = jobs.last_where(job => job.is_repair())?.on else 0
  jobs.filter(job => job.deed is :fix(_, _) or job.on == jobs[0].on or job.on + 180 >= latest)
}

pub fn expect_order_is_irrelevant(story: Story, seed: u32) {
  var jumbled = Story { ..story, rows: story.rows + story.rows }, rng = random.new(seed)
  rng.shuffle(edit jumbled.rows)
  expect briefing_of(jumbled, book_of(jumbled), shows_all: true)
    == briefing_of(story, book_of(story), shows_all: true)
}
