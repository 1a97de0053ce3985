// Runs generated histories through the program, from its files' text on, and compares what it
// makes of them with the model.
import random { Rng }
import time { Date, days_between }
import ./briefing
import ./building { Suspect }
import ./building_file
import ./casebook { Casebook }
import ./helpers { day, log_text }
import ./leads
import ./log_file
import ./model { Deed, Model, Row, model_on }
import ./model_briefing { expected_briefing, has_no_suspect_left }
import ./plan { Cause, Plan, Shared, Sign, pick, random_plan }
import ./problems { Job, Problem }

data Story { plan: Plan, rows: List<Row>, today: Int }

fn Story.book(self) -> Casebook {
  building = building_file.parse(@plan.text())
  steps = @rows.map(row => row.step())
  log = log_file.parse(log_text(steps.map(step => step[..])), building)
  casebook.replay(building, log, day(@today))
}

fn number_of(date: Date) -> Int { days_between(day(0), date) }

fn name_of(suspect: Suspect) -> Text { "{suspect.part.name} {suspect.fault.word}" }

// The row that told of the job.
fn step_of(job: Job, problem: Problem) -> Text {
  match job.work {
    :fix(symptom) => "{number_of(job.date)} fixed {problem.apartment.name} {symptom.word}"
    :repair(suspect) => "{number_of(job.date)} repaired {name_of(suspect)}"
    :own_cause => "{number_of(job.date)} own-cause {problem.apartment.name}"
  }
}

// The program doesn't keep which of its trouble's symptoms an own-cause row named.
fn brief_step(row: Row) -> Text {
  if row.deed is :own_cause(flat, _) { "{row.on} own-cause {flat}" } else { row.step() }
}

// The model keeps every job, but the program drops a repair 180 days before the latest one, unless
// it's from the problem's first day of work.
fn kept(jobs: [Row]) -> List<Row> {
  latest = jobs.last_where(job => job.is_repair())?.on else 0
  jobs.filter(job => job.deed is :fix(_, _) or job.on == jobs[0].on or job.on + 180 >= latest)
}

fn expect_same_problems(book: Casebook, model: Model) {
  expect book.history.problems.size == model.spells.size
  for i, problem in book.history.problems {
    spell = model.spells[i]
    expect problem.apartment.name == spell.flat
    expect problem.is_aside == spell.is_aside
    expect problem.symptoms.map(symptom => symptom.name) == spell.signs.map(sign => sign.name)
    expect (problem.first_seen, problem.last_seen) == (day(spell.first), day(spell.last))
    expect problem.jobs.map(job => step_of(job, problem)) == kept(spell.jobs).map(brief_step)
    expect problem.undid.map(job => step_of(job, problem)) == spell.undid.map(brief_step)
  }
}

fn expect_same_cases(book: Casebook, model: Model, today: Int) {
  ranked = leads.groups(book, day(today)).flat_map(group => [group.likeliest] + group.rivals)
  expect ranked.size
    == model.verdicts.count(verdict => not verdict.held(model.spells, today).is_empty())
  for i, verdict in model.verdicts {
    dossier = book.dossiers[i]
    lead = ranked.first_where(found => found.suspect == dossier.suspect)
    expect lead?.case?.opened == verdict.opened.map(day)
    expect lead?.case?.reopened == verdict.reopened.map(day)
    expect (lead?.points() else 0) == verdict.points(model.spells, today)
    held = verdict.held(model.spells, today)
    expect dossier.evidence(book.history, day(today)).map(id => Int(id)) == held
    expect (lead?.exhibits.map(exhibit => Int(exhibit.points)) else [])
      == held.map(at => verdict.points_of(at, model.spells, today))
    expect verdict.closed_by.map(brief_step) == dossier.closures.map(closure => {
      match closure.outcome {
        :ruled_out => "{number_of(closure.date)} ruled-out {name_of(dossier.suspect)}"
        :repaired(suspect) => "{number_of(closure.date)} repaired {name_of(suspect)}"
        :withdrawn(flat) => "{number_of(closure.date)} own-cause {flat}"
      }
    })
  }
}

fn Story.briefing(self, book: Casebook, shows_all: Bool) -> Text {
  briefing.write(book, briefing.Scope { today: day(@today), shows_all })
}

fn plain_lines(text: Str) -> List<Text> {
  text.lines().filter(line => not line.is_blank()).map(line => line.words().list().join(" "))
}

fn Story.expect_match(self) {
  book = @book()
  model = model_on(@today, @plan, @rows)
  expect_same_problems(book, model)
  expect_same_cases(book, model, @today)
  for shows_all in [false, true] {
    expect plain_lines(@briefing(book, shows_all)) == expected_briefing(model, @today, shows_all)
  }
}

// Few enough apartments that steps often meet.
table Flat  | text: Str {
  ground    | "1A"
  middle    | "2A"
  next_door | "2B"
}

fn corner() -> Plan {
  Plan {
    floors: [["1A", "-"], ["2A", "2B"], ["3A", "3B"]],
    parts: [
      Shared { kind: "drain", name: "stack-a", serves: ["3A", "2A", "1A"] },
      Shared { kind: "drain", name: "stack-c", serves: ["3B", "2B"] },
      Shared { kind: "supply", name: "riser", serves: ["3A", "2A", "1A"] },
      Shared { kind: "supply", name: "branch-3", serves: ["3A", "3B"] },
      Shared { kind: "vent", name: "bath-duct", serves: ["3B", "2B"] },
      Shared { kind: "roof", name: "annex", serves: ["2B"] },
    ],
  }
}

type CauseNumber = Int where 0 <= it < 10

type Move =
  | call(Flat, Sign)
  | fix(Flat, Sign)
  | own_cause(Flat, Sign)
  | visit(CauseNumber, is_repaired: Bool)

type Gap = Int where 0 <= it <= 400
data Step { days_later: Gap, move: Move }

fn corner_story(steps: [Step], wait: Int) -> Story {
  var story = Story { plan: corner(), rows: [], today: 0 }
  causes = story.plan.causes()
  for step in steps {
    deed: Deed = match step.move {
      :call(flat, sign) => :call(flat.text, sign)
      :fix(flat, sign) => :fix(flat.text, sign)
      :own_cause(flat, sign) => :own_cause(flat.text, sign)
      :visit(number, false) => :rule_out(causes[number])
      :visit(number, true) => :repair(causes[number])
    }

    story.today += step.days_later
    story.rows.push(Row { on: story.today, deed })
  }

  story.today += wait
  story
}

// The days between rows, which are often on either side of one of the rules' limits.
const short_gaps = [0, 0, 0, 1, 1, 2, 3, 9, 20]
const long_gaps = [0, 30, 31, 60, 90, 91, 150, 180, 181, 364, 365]

type RowKind = call | fix | rule_out | repair(Cause) | repair_any

// What a story is drawn from. Each "one in" is the odds for a row.
data Recipe {
  plan: Plan,
  signs: List<Sign>,
  any_sign_one_in: Int? = none,
  long_gap_one_in: Int,
  max_rows: Int,
  shares: List<(RowKind, Size)>,
  last_waits: List<Int>,  // From the last row to the day in question, which may be before it.
}

fn Recipe.draw(self, edit rng: Rng) -> Story {
  var story = Story { plan: @plan, rows: [], today: 0 }
  flats = @plan.flats()
  causes = @plan.causes()
  kinds = @shares.flat_map(((kind, share)) => List.filled(share, kind))
  for _ in 0..rng.between(1, @max_rows) {
    story.today += random_gap(edit rng, @long_gap_one_in)
    flat = pick(edit rng, flats)
    is_stray = @any_sign_one_in is some(odds) and rng.below(odds) == 0
    sign = pick(edit rng, if is_stray { Sign.all[..] } else { @signs[..] })
    deed: Deed = match pick(edit rng, kinds) {
      :call => :call(flat, sign)
      :fix => :fix(flat, sign)
      :rule_out => :rule_out(pick(edit rng, causes))
      :repair(cause) => :repair(cause)
      :repair_any => :repair(pick(edit rng, causes))
    }

    story.rows.push(Row { on: story.today, deed })
  }

  story.today += pick(edit rng, @last_waits)
  story
}

fn random_gap(edit rng: Rng, long_one_in: Int) -> Int {
  pick(edit rng, if rng.below(long_one_in) == 0 { long_gaps[..] } else { short_gaps[..] })
}

// Most of its rows are about one fault that keeps coming back, so that cases open, close and
// reopen.
fn random_story(edit rng: Rng) -> Story {
  plan = random_plan(edit rng)
  flats = plan.flats()
  culprit = pick(edit rng, plan.causes())
  recipe = Recipe {
    plan,
    signs: Sign.all.filter(sign => flats.any(flat => plan.weight(culprit, flat, sign.trouble) > 0)),
    any_sign_one_in: 6,
    long_gap_one_in: rng.between(3, 20),
    max_rows: 50,
    shares: [(:rule_out, 1), (:repair_any, 1), (:repair(culprit), 3), (:fix, 5), (:call, 10)],
    last_waits: [-9, 0, 0, 0, 1, 90, 91, 364, 365, 800],
  }

  recipe.draw(edit rng)
}

// Tenants ring about a few things again and again, while suspects are ruled out and little is done.
fn fruitless_story(edit rng: Rng) -> Story {
  plan = random_plan(edit rng)
  cause = plan.causes()[0]
  likely = Sign.all.filter(sign => plan.weight(cause, cause.part.serves[0], sign.trouble) > 0)
  recipe = Recipe {
    plan,
    signs: [pick(edit rng, likely), pick(edit rng, likely), pick(edit rng, Sign.all)],
    long_gap_one_in: 15,
    max_rows: 40,
    shares: [(:fix, 1), (:repair_any, 1), (:rule_out, 6), (:call, 12)],
    last_waits: [-9, 0, 0, 91, 364, 365],
  }

  recipe.draw(edit rng)
}

// Draws so many stories from each seed.
fn drawn(seeds: [u32], count: Int, draw: fn(edit Rng) -> Story) -> List<Story> {
  var stories = List<Story>()
  for seed in seeds {
    var rng = random.new(seed)
    for _ in 0..count { stories.push(draw(edit rng)) }
  }

  stories
}

// A failure here shrinks to a few steps. The next test goes deeper.
test "a corner of a building matches the model" (steps: List<Step>, wait: Gap) {
  corner_story(steps, wait).expect_match()
}

test "a fault that keeps coming back, in any building, matches the model" (seed: u32) {
  set_time_limit(120s)
  for story in drawn([seed], 10, random_story) { story.expect_match() }
}

test "a failed repair that answered nothing still brings back what a later one answered" {
  leak = corner().causes()[0]
  rows: List<Row> = [
    Row { on: 1, deed: :fix("1A", :stain) },
    Row { on: 191, deed: :rule_out(leak) },
    Row { on: 303, deed: :repair(leak) },
    Row { on: 323, deed: :call("2A", :damp) },
    Row { on: 422, deed: :repair(leak) },
    Row { on: 446, deed: :call("1A", :stain) },
  ]

  story = Story { plan: corner(), rows, today: 446 }
  book = story.book()
  expect book.dossiers[0].evidence(book.history, day(446)).size == 2
  story.expect_match()
}

test "the random stories do reach a case that's reopened twice, and one closed by a rival" {
  verdicts = drawn([1, 2, 3, 4, 5], 10, random_story)
    .flat_map(story => model_on(story.today, story.plan, story.rows).verdicts)
  expect verdicts.any(verdict => verdict.reopened is not none and verdict.closed_by.size >= 2)
  expect verdicts.any(verdict => {
    verdict.closed_by.any(row => row.deed is :repair(cause) and cause != verdict.cause)
  })
}

test "calls that outlast the search for their cause match the model" (seed: u32) {
  set_time_limit(120s)
  for story in drawn([seed], 3, fruitless_story) {
    story.expect_match()

    // Nobody is told that there's no suspect while one is still accused of the problem.
    model = model_on(story.today, story.plan, story.rows)
    for verdict in model.verdicts {
      expect not verdict.held(model.spells, story.today)
        .any(i => has_no_suspect_left(model, model.spells[i], story.today))
    }
  }
}

test "the fruitless stories do reach several problems with no suspect left" {
  var most = 0
  for story in drawn([1], 50, fruitless_story) {
    model = model_on(story.today, story.plan, story.rows)
    most = max(most, model.spells.count(spell => has_no_suspect_left(model, spell, story.today)))
  }

  expect most >= 2
}

fn Story.expect_order_is_irrelevant(self, seed: u32) {
  var jumbled = Story { ..self, rows: @rows + @rows }, rng = random.new(seed)
  rng.shuffle(edit jumbled.rows)
  expect @briefing(jumbled.book(), shows_all: true) == @briefing(@book(), shows_all: true)
}

test "neither the order of the rows nor their repeats change the briefing" (
  moves: List<(Move, Bool)>,
  seed: u32,
) {
  steps = moves.map(((move, is_next_week)) => Step { days_later: 7 * Int(is_next_week), move })
  corner_story(steps, 0).expect_order_is_irrelevant(seed)
  var rng = random.new(seed)
  random_story(edit rng).expect_order_is_irrelevant(seed)
}

// The first call about each stain, peeling paint or mold that no `fixed` row has answered. A row
// answers the one that it names, or else another of the same trouble.
fn Story.unanswered_damage(self) -> List<Row> {
  var waiting = List<Row>()
  for row in model_on(@today, @plan, @rows).rows {
    match row.deed {
      :call(_, sign) if sign.clears_after is none => if not waiting.any(
        called => called.deed == row.deed
      ) {
        waiting.push(row)
      }
      :fix(flat, sign) if sign.clears_after is none => {
        answered = waiting.find_where(called => called.deed == :call(flat, sign))
          else waiting.find_where(called => is_call_about(called, flat, sign.trouble))
        if answered is some(at) { _ = waiting.remove(at) }
      }
      else => {}
    }
  }

  waiting
}

fn is_call_about(row: Row, flat: Str, trouble: Str) -> Bool {
  row.deed is :call(place, sign) and place == flat and sign.trouble == trouble
}

test "ringing again about damage that nobody has fixed adds no problem, however late" (seed: u32) {
  var rng = random.new(seed)
  story = random_story(edit rng)
  rows = story.rows.filter(row => row.on <= story.today)
  today = story.today + pick(edit rng, [1, 31, 364, 365, 3000])
  calls = story.unanswered_damage().map(row => Row { ..row, on: today })
  expect Story { ..story, rows: rows + calls, today }.book().history.problems.size
    == story.book().history.problems.size
}

// The story as far as its day in question, and then one more row.
fn Story.then(self, days_later: Int, deed: Deed) -> Story {
  today = @today + days_later
  Story { ..self, rows: @rows.filter(row => row.on <= @today) + [Row { on: today, deed }], today }
}

test "a call about waiting damage freshens just the problem that had it, and fails no job" (
  seed: u32,
) {
  set_time_limit(120s)
  var rng = random.new(seed)
  story = own_cause_story(edit rng)
  before = story.book().history.problems
  for reported in story.unanswered_damage().first_items(4) {
    rung = story.then(pick(edit rng, [1, 31, 365, 3000]), reported.deed)
    after = rung.book().history.problems
    expect after.size == before.size
    expect after.count(problem => problem.last_seen == day(rung.today)) == 1
    for i, problem in before {
      if after[i] == problem { continue }
      expect after[i] == Problem { ..problem, last_seen: day(rung.today) }
      expect problem.first_seen <= day(reported.on) <= problem.last_seen
    }
  }
}

test "all the damage that was reported can be fixed, in any order, with no new problem" (
  seed: u32,
) {
  set_time_limit(120s)
  var rng = random.new(seed)
  var story = random_story(edit rng)
  flat = pick(edit rng, story.plan.flats())
  for sign in [Sign.stain, :peeling_paint] { story = story.then(rng.below(9), :call(flat, sign)) }
  problems = story.book().history.problems.size
  var waiting = story.unanswered_damage()
  rng.shuffle(edit waiting)
  for row in waiting {
    :call(place, sign) = row.deed else panic("it's a call")
    if rng.below(2) == 0 { story = story.then(pick(edit rng, [1, 31, 400]), row.deed) }
    story = story.then(pick(edit rng, [1, 31, 400]), :fix(place, sign))
  }

  expect story.book().history.problems.size == problems
}

// Whether a call about this sign could be about damage that's still there. It can't if that damage
// has been fixed since the rest was reported.
fn Story.could_be_old_damage(self, flat: Str, sign: Sign) -> Bool {
  sign.clears_after is none and @unanswered_damage().any(called => {
    is_fixed_since =
      @rows.any(row => row.deed == :fix(flat, sign) and called.on <= row.on <= @today)
    called.deed == :call(flat, sign)
      or (is_call_about(called, flat, sign.trouble) and not is_fixed_since)
  })
}

// After some history, a repair is put down to some problems, and then one of their tenants rings.
fn Story.expect_relapse_is_noticed(self, edit rng: Rng) {
  repair: Deed = :repair(pick(edit rng, @plan.causes()))
  mended = @then(1, repair)
  cured =
    mended.book().history.problems.filter(problem => problem.jobs.last()?.date == day(mended.today))
  for problem in rng.sample(cured, min(cured.size, 3)) {
    flat = problem.apartment.name
    trouble = Sign.from_name(problem.symptoms[0].name)?.trouble
    sign = pick(edit rng, Sign.all.filter(other => other.trouble == trouble))
    if @could_be_old_damage(flat, sign) { continue }
    book = mended.then(pick(edit rng, [31, 100, 180]), :call(flat, sign)).book()
    expect book.history.problems.last()?.undid.last()?.date == day(mended.today)
  }
}

test "a repair that doesn't last is noticed, whatever came before it" (seed: u32) {
  set_time_limit(120s)
  var rng = random.new(seed)
  for _ in 0..3 { random_story(edit rng).expect_relapse_is_noticed(edit rng) }
}

// Visits that came to nothing, most of them near the day in question.
fn Story.with_wasted_visits(self, edit rng: Rng) -> Story {
  var story = copy self
  flats = @plan.flats()
  for _ in 0..rng.between(1, 2 * flats.size) {
    on = @today - rng.between(-1, 9)
    story.rows.push(Row { on, deed: :knock(pick(edit rng, flats)) })
  }

  for _ in 0..rng.between(1, 2 * flats.size) {
    part = pick(edit rng, @plan.parts)
    on = pick(edit rng, @rows.last_items(12)).on + rng.between(-1, 1)
    story.rows.push(Row { on, deed: :look(pick(edit rng, part.serves), part.name) })
  }

  story
}

// The briefing, less all that says where to go.
fn Story.findings(self) -> List<Text> {
  plain_lines(@briefing(@book(), shows_all: true))
    .filter(line => not ["Inspect ", "Tried ", "No apartment "].any(word => line.starts_with(word)))
    .map(line => if line.starts_with("Could also be") { "{line.cut_last(':').0}" } else { line })
}

test "wasted visits match the model, and change only where we're sent" (seed: u32) {
  set_time_limit(120s)
  var rng = random.new(seed)
  for _ in 0..3 {
    story = random_story(edit rng)
    visited = story.with_wasted_visits(edit rng)
    visited.expect_match()
    expect visited.findings() == story.findings()
    visited.expect_order_is_irrelevant(seed)
  }
}

// Some of its calls are put down to a cause in the apartment itself, at once or much later.
fn Story.with_own_causes(self, edit rng: Rng) -> Story {
  var story = copy self
  rarity = rng.between(2, 6)
  for row in @rows {
    if row.deed is :call(flat, sign) and rng.below(rarity) == 0 {
      wait = random_gap(edit rng, long_one_in: 8)
      story.rows.push(Row { on: row.on + wait, deed: :own_cause(flat, sign) })
    }
  }

  story
}

fn own_cause_story(edit rng: Rng) -> Story { random_story(edit rng).with_own_causes(edit rng) }

test "causes in the apartments themselves match the model" (seed: u32) {
  set_time_limit(120s)
  stories = drawn([seed], 5, own_cause_story)
  for story in stories { story.expect_match() }
  stories[0].expect_order_is_irrelevant(seed)
}

test "those stories do reach withdrawn and reopened cases, and own causes that are doubted" {
  models = drawn([1, 2, 3, 4, 5, 6, 7, 8], 5, own_cause_story)
    .map(story => model_on(story.today, story.plan, story.rows))
  verdicts = models.flat_map(model => model.verdicts)
  expect verdicts.any(verdict => verdict.closed_by.any(row => row.deed is :own_cause(_, _)))
  expect verdicts.any(verdict => verdict.reopened is not none)
  expect models.flat_map(model => model.spells).any(spell => {
    spell.undid_own_cause() and spell.jobs.any(job => job.deed is :own_cause(_, _))
  })
}

// The day in question is on either side of the one on which some row's problem may fade.
fn fading_story(edit rng: Rng) -> Story {
  story = own_cause_story(edit rng)
  today = pick(edit rng, story.rows).on + rng.between(364, 365)
  Story { ..story, today }.with_wasted_visits(edit rng)
}

test "cases whose problems are fading match the model" (seed: u32) {
  set_time_limit(120s)
  for story in drawn([seed], 3, fading_story) { story.expect_match() }
}

test "every open case has three rows, and names an apartment to try or that was tried" (seed: u32) {
  set_time_limit(120s)
  for story in drawn([seed], 3, fading_story) {
    lines = plain_lines(story.briefing(story.book(), shows_all: false))
      .split_where(line => line == "REPAIRS THAT DIDN'T LAST")[0]
    for case in lines.split_where(line => line.starts_with("Opened "))[1..] {
      expect case.count(line => line[0].is_digit()) >= 3
      expect case.any(line => line.starts_with("Inspect ") or line.starts_with("Tried "))
    }
  }
}

// It also names weaker rivals, so those lines aren't compared.
test "--all changes a case's table only by rows at 0 points" (seed: u32) {
  set_time_limit(120s)
  for story in drawn([seed], 3, fading_story) {
    book = story.book()
    [usual, full] = [false, true].map(shows_all => {
      plain_lines(story.briefing(book, shows_all))
        .split_where(line => line == "REPAIRS THAT DIDN'T LAST")[0]
        .filter(line => not line.starts_with("Could also be"))
    }) else panic("there are two")

    var rest = full[..]
    for line in usual {
      at = rest.find(line) else panic("--all has every line")
      expect rest[..at].all(added => added.starts_with("0 "))
      rest = rest[at + 1..]
    }

    expect rest.all(added => added.starts_with("0 "))
  }
}

test "the fading stories do reach rivals that differ in faded problems, and cases with no other" {
  groups = drawn([1, 2, 3, 4, 5, 6, 7, 8, 9, 10], 3, fading_story).flat_map(story => {
    book = story.book()
    leads.groups(book, day(story.today)).map(group => {
      lead = group.likeliest
      (
        lead.exhibits.count(exhibit => exhibit.points > 0),
        lead.exhibits.size > lead.problem_count(),
        group.rivals.any(rival => rival.exhibits.any(exhibit => {
          not lead.exhibits.any(other => other.problem == exhibit.problem)
        })),
      )
    })
  })

  expect groups.any(((unfaded, _, differs)) => unfaded > 0 and differs)
  expect groups.any(((unfaded, _, _)) => unfaded == 0)
  expect groups.any(((unfaded, has_hidden, _)) => unfaded is 1..=2 and has_hidden)
}
