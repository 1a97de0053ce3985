// Generates histories for the tests. A story is a building, its log and the day in question.
import random { Rng }
import ./model { Deed, Model, Row, model_on }
import ./plan { Cause, Plan, Shared, Sign, pick, random_plan }

pub data Story { plan: Plan, rows: List<Row>, today: Int }

pub fn Story.model(self) -> Model { model_on(@today, @plan, @rows) }

// The first call about each stain, peeling paint or mold that no `fixed` row has answered. A row
// answers the one that it names, or else another of the same trouble.
pub fn Story.unanswered_damage(self) -> List<Row> {
  var waiting = List<Row>()
  for row in @model().rows {
    match row.deed {
      :call(_, sign) if sign.clears_after is none => if not waiting.any(
        called => called.deed == row.deed
      ) {
        waiting.push(row)
      }
      :fix(flat, sign) if sign.clears_after is none => {
        answered = waiting.find_where(called => called.deed == :call(flat, sign))
          else waiting.find_where(called => is_call_about(called, flat, sign.trouble))
        if answered is some(at) { _ = waiting.remove(at) }
      }
      else => {}
    }
  }

  waiting
}

// Whether a call about this sign could be about damage that's still there. It can't if that damage
// has been fixed since the rest was reported.
pub fn Story.could_be_old_damage(self, flat: Str, sign: Sign) -> Bool {
  sign.clears_after is none and @unanswered_damage().any(called => {
    is_fixed_since =
      @rows.any(row => row.deed == :fix(flat, sign) and called.on <= row.on <= @today)
    called.deed == :call(flat, sign)
      or (is_call_about(called, flat, sign.trouble) and not is_fixed_since)
  })
}

fn is_call_about(row: Row, flat: Str, trouble: Str) -> Bool {
  row.deed is :call(place, sign) and place == flat and sign.trouble == trouble
}

// The story as far as its day in question, and then one more row.
pub fn Story.then(self, days_later: Int, deed: Deed) -> Story {
  today = @today + days_later
  Story { ..self, rows: @rows.filter(row => row.on <= @today) + [Row { on: today, deed }], today }
}

// Few enough apartments that steps often meet.
table Flat  | text: Str {
  ground    | "1A"
  middle    | "2A"
  next_door | "2B"
}

pub fn corner() -> Plan {
  Plan {
    floors: [["1A", "-"], ["2A", "2B"], ["3A", "3B"]],
    parts: [
      Shared { kind: "drain", name: "stack-a", serves: ["3A", "2A", "1A"] },
      Shared { kind: "drain", name: "stack-c", serves: ["3B", "2B"] },
      Shared { kind: "supply", name: "riser", serves: ["3A", "2A", "1A"] },
      Shared { kind: "supply", name: "branch-3", serves: ["3A", "3B"] },
      Shared { kind: "vent", name: "bath-duct", serves: ["3B", "2B"] },
      Shared { kind: "roof", name: "annex", serves: ["2B"] },
    ],
  }
}

type CauseNumber = Int where 0 <= it < 10

pub type Move =
  | call(Flat, Sign)
  | fix(Flat, Sign)
  | own_cause(Flat, Sign)
  | visit(CauseNumber, is_repaired: Bool)

pub type Gap = Int where 0 <= it <= 400
pub data Step { days_later: Gap, move: Move }

pub fn corner_story(steps: [Step], wait: Int) -> Story {
  var story = Story { plan: corner(), rows: [], today: 0 }
  causes = story.plan.causes()
  for step in steps {
    deed: Deed = match step.move {
      :call(flat, sign) => :call(flat.text, sign)
      :fix(flat, sign) => :fix(flat.text, sign)
      :own_cause(flat, sign) => :own_cause(flat.text, sign)
      :visit(number, false) => :rule_out(causes[number])
      :visit(number, true) => :repair(causes[number])
    }

    story.today += step.days_later
    story.rows.push(Row { on: story.today, deed })
  }

  story.today += wait
  story
}

// The days between rows, which are often on either side of one of the rules' limits.
const short_gaps = [0, 0, 0, 1, 1, 2, 3, 9, 20]
const long_gaps = [0, 30, 31, 60, 90, 91, 150, 180, 181, 364, 365]

fn random_gap(edit rng: Rng, long_one_in: Int) -> Int {
  pick(edit rng, if rng.below(long_one_in) == 0 { long_gaps[..] } else { short_gaps[..] })
}

type RowKind = call | fix | rule_out | repair(Cause) | repair_any

// What a story is drawn from. Each "one in" is the odds for a row.
data Recipe {
  plan: Plan,
  signs: List<Sign>,
  any_sign_one_in: Int? = none,
  long_gap_one_in: Int,
  max_rows: Int,
  shares: List<(RowKind, Size)>,
  last_waits: List<Int>,  // From the last row to the day in question, which may be before it.
}

fn Recipe.draw(self, edit rng: Rng) -> Story {
  var story = Story { plan: @plan, rows: [], today: 0 }
  flats = @plan.flats()
  causes = @plan.causes()
  kinds = @shares.flat_map(((kind, share)) => List.filled(share, kind))
  for _ in 0..rng.between(1, @max_rows) {
    story.today += random_gap(edit rng, @long_gap_one_in)
    flat = pick(edit rng, flats)
    is_stray = @any_sign_one_in is some(odds) and rng.below(odds) == 0
    sign = pick(edit rng, if is_stray { Sign.all[..] } else { @signs[..] })
    deed: Deed = match pick(edit rng, kinds) {
      :call => :call(flat, sign)
      :fix => :fix(flat, sign)
      :rule_out => :rule_out(pick(edit rng, causes))
      :repair(cause) => :repair(cause)
      :repair_any => :repair(pick(edit rng, causes))
    }

    story.rows.push(Row { on: story.today, deed })
  }

  story.today += pick(edit rng, @last_waits)
  story
}

// Most of its rows are about one fault that keeps coming back, so that cases open, close and
// reopen.
pub fn random_story(edit rng: Rng) -> Story {
  plan = random_plan(edit rng)
  flats = plan.flats()
  culprit = pick(edit rng, plan.causes())
  recipe = Recipe {
    plan,
    signs: Sign.all.filter(sign => flats.any(flat => plan.weight(culprit, flat, sign.trouble) > 0)),
    any_sign_one_in: 6,
    long_gap_one_in: rng.between(3, 20),
    max_rows: 50,
    shares: [(:rule_out, 1), (:repair_any, 1), (:repair(culprit), 3), (:fix, 5), (:call, 10)],
    last_waits: [-9, 0, 0, 0, 1, 90, 91, 364, 365, 800],
  }

  recipe.draw(edit rng)
}

// Tenants ring about a few things again and again, while suspects are ruled out and little is done.
pub fn fruitless_story(edit rng: Rng) -> Story {
  plan = random_plan(edit rng)
  cause = plan.causes()[0]
  likely = Sign.all.filter(sign => plan.weight(cause, cause.part.serves[0], sign.trouble) > 0)
  recipe = Recipe {
    plan,
    signs: [pick(edit rng, likely), pick(edit rng, likely), pick(edit rng, Sign.all)],
    long_gap_one_in: 15,
    max_rows: 40,
    shares: [(:fix, 1), (:repair_any, 1), (:rule_out, 6), (:call, 12)],
    last_waits: [-9, 0, 0, 91, 364, 365],
  }

  recipe.draw(edit rng)
}

// Some of its calls are put down to a cause in the apartment itself, at once or much later.
fn Story.with_own_causes(self, edit rng: Rng) -> Story {
  var story = copy self
  rarity = rng.between(2, 6)
  for row in @rows {
    if row.deed is :call(flat, sign) and rng.below(rarity) == 0 {
      wait = random_gap(edit rng, long_one_in: 8)
      story.rows.push(Row { on: row.on + wait, deed: :own_cause(flat, sign) })
    }
  }

  story
}

pub fn own_cause_story(edit rng: Rng) -> Story { random_story(edit rng).with_own_causes(edit rng) }

// Visits that came to nothing, most of them near the day in question.
pub fn Story.with_wasted_visits(self, edit rng: Rng) -> Story {
  var story = copy self
  flats = @plan.flats()
  for _ in 0..rng.between(1, 2 * flats.size) {
    on = @today - rng.between(-1, 9)
    story.rows.push(Row { on, deed: :knock(pick(edit rng, flats)) })
  }

  for _ in 0..rng.between(1, 2 * flats.size) {
    part = pick(edit rng, @plan.parts)
    on = pick(edit rng, @rows.last_items(12)).on + rng.between(-1, 1)
    story.rows.push(Row { on, deed: :look(pick(edit rng, part.serves), part.name) })
  }

  story
}

// The day in question is on either side of the one on which some row's problem may fade.
pub fn fading_story(edit rng: Rng) -> Story {
  story = own_cause_story(edit rng)
  today = pick(edit rng, story.rows).on + rng.between(364, 365)
  Story { ..story, today }.with_wasted_visits(edit rng)
}

// Draws so many stories from each seed.
pub fn drawn(seeds: [u32], count: Int, draw: fn(edit Rng) -> Story) -> List<Story> {
  var stories = List<Story>()
  for seed in seeds {
    var rng = random.new(seed)
    for _ in 0..count { stories.push(draw(edit rng)) }
  }

  stories
}
