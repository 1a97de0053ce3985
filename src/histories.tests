// Tests the program on generated histories, which stories.tests draws. First come the comparisons
// with the model, then the rules that must always hold, and last what the stories have to reach.
import random { Rng }
import ./comparisons {
  book_of, briefing_of, expect_match, expect_order_is_irrelevant, findings, plain_lines,
}
import ./helpers { day }
import ./leads
import ./model { Deed, Row }
import ./model_briefing { has_no_suspect_left }
import ./plan { Sign, pick }
import ./problems { Problem }
import ./stories {
  Gap, Move, Step, Story, corner, corner_story, drawn, fading_story, fruitless_story,
  own_cause_story, random_story,
}

// A failure here shrinks to a few steps. The next test goes deeper.
test "a corner of a building matches the model" (steps: List<Step>, wait: Gap) {
  expect_match(corner_story(steps, wait))
}

test "a fault that keeps coming back, in any building, matches the model" (seed: u32) {
  set_time_limit(120s)
  for story in drawn([seed], 10, random_story) { expect_match(story) }
}

test "a failed repair that answered nothing still brings back what a later one answered" {
  leak = corner().causes()[0]
  rows: List<Row> = [
    Row { on: 1, deed: :fix("1A", :stain) },
    Row { on: 191, deed: :rule_out(leak) },
    Row { on: 303, deed: :repair(leak) },
    Row { on: 323, deed: :call("2A", :damp) },
    Row { on: 422, deed: :repair(leak) },
    Row { on: 446, deed: :call("1A", :stain) },
  ]

  story = Story { plan: corner(), rows, today: 446 }
  book = book_of(story)
  expect book.dossiers[0].evidence(book.history, day(446)).size == 2
  expect_match(story)
}

test "calls that outlast the search for their cause match the model" (seed: u32) {
  set_time_limit(120s)
  for story in drawn([seed], 3, fruitless_story) {
    expect_match(story)

    // Nobody is told that there's no suspect while one is still accused of the problem.
    model = story.model()
    for verdict in model.verdicts {
      expect not verdict.held(model.spells, story.today)
        .any(i => has_no_suspect_left(model, model.spells[i], story.today))
    }
  }
}

test "wasted visits match the model, and change only where we're sent" (seed: u32) {
  set_time_limit(120s)
  var rng = random.new(seed)
  for _ in 0..3 {
    story = random_story(edit rng)
    visited = story.with_wasted_visits(edit rng)
    expect_match(visited)
    expect findings(visited) == findings(story)
    expect_order_is_irrelevant(visited, seed)
  }
}

test "causes in the apartments themselves match the model" (seed: u32) {
  set_time_limit(120s)
  stories = drawn([seed], 5, own_cause_story)
  for story in stories { expect_match(story) }
  expect_order_is_irrelevant(stories[0], seed)
}

test "cases whose problems are fading match the model" (seed: u32) {
  set_time_limit(120s)
  for story in drawn([seed], 3, fading_story) { expect_match(story) }
}

test "neither the order of the rows nor their repeats change the briefing" (
  moves: List<(Move, Bool)>,
  seed: u32,
) {
  steps = moves.map(((move, is_next_week)) => Step { days_later: 7 * Int(is_next_week), move })
  expect_order_is_irrelevant(corner_story(steps, 0), seed)
  var rng = random.new(seed)
  expect_order_is_irrelevant(random_story(edit rng), seed)
}

test "ringing again about damage that nobody has fixed adds no problem, however late" (seed: u32) {
  var rng = random.new(seed)
  story = random_story(edit rng)
  rows = story.rows.filter(row => row.on <= story.today)
  today = story.today + pick(edit rng, [1, 31, 364, 365, 3000])
  calls = story.unanswered_damage().map(row => Row { ..row, on: today })
  expect book_of(Story { ..story, rows: rows + calls, today }).history.problems.size
    == book_of(story).history.problems.size
}

test "a call about waiting damage freshens just the problem that had it, and fails no job" (
  seed: u32,
) {
  set_time_limit(120s)
  var rng = random.new(seed)
  story = own_cause_story(edit rng)
  before = book_of(story).history.problems
  for reported in story.unanswered_damage().first_items(4) {
    rung = story.then(pick(edit rng, [1, 31, 365, 3000]), reported.deed)
    after = book_of(rung).history.problems
    expect after.size == before.size
    expect after.count(problem => problem.last_seen == day(rung.today)) == 1
    for i, problem in before {
      if after[i] == problem { continue }
      expect after[i] == Problem { ..problem, last_seen: day(rung.today) }
      expect problem.first_seen <= day(reported.on) <= problem.last_seen
    }
  }
}

test "all the damage that was reported can be fixed, in any order, with no new problem" (
  seed: u32,
) {
  set_time_limit(120s)
  var rng = random.new(seed)
  var story = random_story(edit rng)
  flat = pick(edit rng, story.plan.flats())
  for sign in [Sign.stain, :peeling_paint] { story = story.then(rng.below(9), :call(flat, sign)) }
  problems = book_of(story).history.problems.size
  var waiting = story.unanswered_damage()
  rng.shuffle(edit waiting)
  for row in waiting {
    :call(place, sign) = row.deed else panic("it's a call")
    if rng.below(2) == 0 { story = story.then(pick(edit rng, [1, 31, 400]), row.deed) }
    story = story.then(pick(edit rng, [1, 31, 400]), :fix(place, sign))
  }

  expect book_of(story).history.problems.size == problems
}

// After some history, a repair is put down to some problems, and then one of their tenants rings.
fn Story.expect_relapse_is_noticed(self, edit rng: Rng) {
  repair: Deed = :repair(pick(edit rng, @plan.causes()))
  mended = @then(1, repair)
  cured = book_of(mended).history.problems
    .filter(problem => problem.jobs.last()?.date == day(mended.today))
  for problem in rng.sample(cured, min(cured.size, 3)) {
    flat = problem.apartment.name
    trouble = Sign.from_name(problem.symptoms[0].name)?.trouble
    sign = pick(edit rng, Sign.all.filter(other => other.trouble == trouble))
    if @could_be_old_damage(flat, sign) { continue }
    book = book_of(mended.then(pick(edit rng, [31, 100, 180]), :call(flat, sign)))
    expect book.history.problems.last()?.undid.last()?.date == day(mended.today)
  }
}

test "a repair that doesn't last is noticed, whatever came before it" (seed: u32) {
  set_time_limit(120s)
  var rng = random.new(seed)
  for _ in 0..3 { random_story(edit rng).expect_relapse_is_noticed(edit rng) }
}

test "every open case has three rows, and names an apartment to try or that was tried" (seed: u32) {
  set_time_limit(120s)
  for story in drawn([seed], 3, fading_story) {
    lines = plain_lines(briefing_of(story, book_of(story), shows_all: false))
      .split_where(line => line == "REPAIRS THAT DIDN'T LAST")[0]
    for case in lines.split_where(line => line.starts_with("Opened "))[1..] {
      expect case.count(line => line[0].is_digit()) >= 3
      expect case.any(line => line.starts_with("Inspect ") or line.starts_with("Tried "))
    }
  }
}

// It also names weaker rivals, so those lines aren't compared.
test "--all changes a case's table only by rows at 0 points" (seed: u32) {
  set_time_limit(120s)
  for story in drawn([seed], 3, fading_story) {
    book = book_of(story)
    [usual, full] = [false, true].map(shows_all => {
      plain_lines(briefing_of(story, book, shows_all))
        .split_where(line => line == "REPAIRS THAT DIDN'T LAST")[0]
        .filter(line => not line.starts_with("Could also be"))
    }) else panic("there are two")

    var rest = full[..]
    for line in usual {
      at = rest.find(line) else panic("--all has every line")
      expect rest[..at].all(added => added.starts_with("0 "))
      rest = rest[at + 1..]
    }

    expect rest.all(added => added.starts_with("0 "))
  }
}

test "the random stories do reach a case that's reopened twice, and one closed by a rival" {
  verdicts = drawn([1, 2, 3, 4, 5], 10, random_story).flat_map(story => story.model().verdicts)
  expect verdicts.any(verdict => verdict.reopened is not none and verdict.closed_by.size >= 2)
  expect verdicts.any(verdict => {
    verdict.closed_by.any(row => row.deed is :repair(cause) and cause != verdict.cause)
  })
}

test "the fruitless stories do reach several problems with no suspect left" {
  var most = 0
  for story in drawn([1], 50, fruitless_story) {
    model = story.model()
    most = max(most, model.spells.count(spell => has_no_suspect_left(model, spell, story.today)))
  }

  expect most >= 2
}

test "the own-cause stories do reach withdrawn and reopened cases, and doubted causes" {
  models = drawn([1, 2, 3, 4, 5, 6, 7, 8], 5, own_cause_story).map(story => story.model())
  verdicts = models.flat_map(model => model.verdicts)
  expect verdicts.any(verdict => verdict.closed_by.any(row => row.deed is :own_cause(_, _)))
  expect verdicts.any(verdict => verdict.reopened is not none)
  expect models.flat_map(model => model.spells).any(spell => {
    spell.undid_own_cause() and spell.jobs.any(job => job.deed is :own_cause(_, _))
  })
}

test "the fading stories do reach rivals that differ in faded problems, and cases with no other" {
  groups = drawn([1, 2, 3, 4, 5, 6, 7, 8, 9, 10], 3, fading_story).flat_map(story => {
    book = book_of(story)
    leads.groups(book, day(story.today)).map(group => {
      lead = group.likeliest
      (
        lead.exhibits.count(exhibit => exhibit.points > 0),
        lead.exhibits.size > lead.problem_count(),
        group.rivals.any(rival => rival.exhibits.any(exhibit => {
          not lead.exhibits.any(other => other.problem == exhibit.problem)
        })),
      )
    })
  })

  expect groups.any(((unfaded, _, differs)) => unfaded > 0 and differs)
  expect groups.any(((unfaded, _, _)) => unfaded == 0)
  expect groups.any(((unfaded, has_hidden, _)) => unfaded is 1..=2 and has_hidden)
}
