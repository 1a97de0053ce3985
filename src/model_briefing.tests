// What the model says that a supervisor should read: the ranking, the apartment to inspect and the
// rest of the briefing. It calls none of the program's code, and doesn't line up its columns.
import ./helpers { day }
import ./model { Model, Row, Spell, Verdict }
import ./plan { Cause, Plan }

data Mark { spell: Spell, points: Int, is_shown: Bool }
data Entry { verdict: Verdict, shown: List<Int>, marks: List<Mark> }

fn Entry.points(self) -> Int { @marks.sum(mark => mark.points) }

// Those that choose the visit.
fn Entry.leading_marks(self) -> List<Mark> {
  @marks.filter(mark => if @points() > 0 { mark.points != 0 } else { mark.is_shown })
}

fn Entry.has_case(self) -> Bool { @verdict.opened is not none }

fn counted(number: Int, noun: Str) -> Text {
  if number == 1 { "1 {noun}" } else { "{number.with_commas()} {noun}s" }
}

fn title(cause: Cause) -> Text {
  words = match cause.defect {
    :burst_drain => "leaking drain"
    :blocked_drain => "blocked drain"
    :burst_supply => "leaking supply pipe"
    :corroded => "corroded supply pipe"
    :blocked_vent => "blocked vent"
    :holed_roof => "leaking roof section"
  }

  "{words} {cause.part.name}"
}

fn Entry.heading(self) -> Text {
  "{title(@verdict.cause)} ({counted(@shown.size, "problem")}, {counted(@points(), "point")})"
}

fn Entry.beats(self, other: Entry) -> Bool {
  if @has_case() != other.has_case() { return @has_case() }
  if @points() != other.points() { return @points() > other.points() }
  if @shown.size != other.shown.size { return @shown.size > other.shown.size }
  @verdict.cause.part.serves.size < other.verdict.cause.part.serves.size
}

fn Entry.goes_under(self, first: Entry) -> Bool { @shown.all(i => first.shown.has(i)) }

// Each group has its likeliest suspect first.
fn grouped(model: Model, today: Int) -> List<List<Entry>> {
  var ranking = List<Entry>(), groups = List<List<Entry>>()
  for verdict in model.verdicts {
    held = verdict.held(model.spells, today)
    if held.is_empty() and verdict.opened is none { continue }
    fresh = held.filter(i => verdict.points_of(i, model.spells, today) != 0)
    faded = held.filter(i => not fresh.has(i)).sorted_by(i => (model.spells[i].last, i))
    shown = (fresh + faded.last_items(max(3 - fresh.size, 0))).sorted()
    marks = held.map(i => {
      points = verdict.points_of(i, model.spells, today)
      Mark { spell: model.spells[i], points, is_shown: shown.has(i) }
    })

    entry = Entry { verdict, shown, marks }
    ranking.insert(ranking.count(other => not entry.beats(other)), entry)
  }

  for entry in ranking {
    match groups.find_where(group => entry.goes_under(group[0])) {
      some(at) => groups[at].push(entry)
      none => groups.push([entry])
    }
  }

  groups
}

// The apartment that's least by `order`, then has the most points, and then has the first name.
fn best_flat(marks: [Mark], order: fn(Str) -> Int) -> Text {
  keys = marks.map(mark => {
    flat = mark.spell.flat
    (
      order(flat),
      -marks.sum(other => if other.spell.flat == flat { other.points } else { 0 }),
      flat,
    )
  })

  keys.sorted()[0].2
}

// Returns the apartment and the reason, if none is passed over.
fn Entry.visit(self, plan: Plan) -> (Text, Text) {
  cause = @verdict.cause
  marks = @leading_marks()
  damage = marks.filter(mark => mark.spell.trouble() is "wet" | "mold")
  if cause.defect.is_pipe_leak() and not damage.is_empty() {
    top = best_flat(damage, flat => -plan.floors_of(flat).reversed()[0])
    over = plan.over(top).filter(flat => cause.part.serves.has(flat))
    if over.is_empty() { return (top, "it has the highest water damage") }
    return (over[0], "it's over {top}, which has the highest water damage")
  }

  lowest = best_flat(marks, flat => plan.floors_of(flat)[0])
  highest = best_flat(marks, flat => -plan.floors_of(flat).reversed()[0])
  match cause.defect {
    :blocked_drain => (lowest, "the lowest affected, so nearest the blockage")
    :corroded => (lowest, "the lowest affected, so first on the supply")
    :blocked_vent => (highest, "the highest affected, so nearest the blockage")
    else => (best_flat(marks, _ => 0), "it has the most evidence")
  }
}

// Picks the best of the apartments that are left, until none is.
fn flats_by(marks: [Mark], order: fn(Str) -> Int) -> List<Text> {
  var flats = List<Text>(), left = copy marks
  while not left.is_empty() {
    best = best_flat(left, order)
    left.retain(mark => mark.spell.flat != best)
    flats.push(best)
  }

  flats
}

fn Entry.queue(self, plan: Plan) -> List<Text> {
  cause = @verdict.cause
  marks = @leading_marks()
  if not cause.defect.is_pipe_leak() {
    return flats_by(marks, flat => match cause.defect {
      :blocked_drain | :corroded => plan.floors_of(flat)[0]
      :blocked_vent => -plan.floors_of(flat).reversed()[0]
      else => 0
    })
  }

  damage = marks.filter(mark => mark.spell.trouble() is "wet" | "mold")
  var listed = List<Text>(), queue = List<Text>()
  for wet in flats_by(damage, flat => -plan.floors_of(flat).reversed()[0]) {
    listed += plan.over(wet)
    listed.push(wet)
  }

  for flat in listed + flats_by(marks, _ => 0) {
    if cause.part.serves.has(flat) and not queue.has(flat) { queue.push(flat) }
  }

  queue
}

// Why the apartment is passed over, if it is.
fn Entry.excuse(self, flat: Text, model: Model, today: Int) -> Text? {
  look = model.rows.last_where(row => {
    row.deed == :look(flat, @verdict.cause.part.name)
      and not @marks.any(mark => mark.spell.first > row.on)
  })

  if look is some(found) { return "nothing found {day(found.on)}" }
  model.rows
    .last_where(row => row.deed == :knock(flat) and today <= row.on + 6)
    .map(row => "no access {day(row.on)}")
}

fn Entry.next_flat(self, model: Model, today: Int) -> Text? {
  @queue(model.plan).first_where(flat => @excuse(flat, model, today) is none)
}

fn Entry.visit_lines(self, model: Model, today: Int) -> List<Text> {
  var tried = List<Text>()
  for flat in @queue(model.plan) {
    why = @excuse(flat, model, today) else break
    tried.push("Tried {flat}: {why}")
  }

  tried.insert(0, match @next_flat(model, today) {
    none => "No apartment left to try"
    some(_) if tried.is_empty() => {
      (first, reason) = @visit(model.plan)
      "Inspect {first} first: {reason}"
    }
    some(flat) => "Inspect {flat} first: next in line"
  })

  tried
}

fn named_rivals(group: [Entry], shows_all: Bool) -> List<Entry> {
  group[1..].filter(rival => shows_all or rival.has_case() or rival.shown == group[0].shown)
}

fn Mark.line(self) -> Text {
  var line = "{@points} {@spell.flat} {@spell.signs.map(sign => sign.word()).join(", ")}"
  line += " {day(@spell.first)}"
  if @spell.last > @spell.first { line += " to {day(@spell.last)}" }
  job = @spell.jobs.last() else return line
  match job.deed {
    :fix(_, sign) => "{line} {sign.word()} fixed {day(job.on)}"
    :repair(cause) => "{line} {cause.part.name} repaired {day(job.on)}"
    :own_cause(_, _) => "{line} own cause mended {day(job.on)}"
    else => panic("no other row is a job")
  }
}

fn case_lines(group: [Entry], model: Model, today: Int, shows_all: Bool) -> List<Text> {
  verdict = group[0].verdict
  opened = verdict.opened else return []
  again = verdict.reopened.map(on => ", and reopened {day(on)} when a repair didn't last") else ""
  var lines: List<Text> = ["Suspected: {group[0].heading()}", "Opened {day(opened)}{again}"]
  lines += group[0].visit_lines(model, today)
  for rival in named_rivals(group, shows_all) {
    advice = rival.next_flat(model, today).map(flat => "try {flat}") else "no apartment left to try"
    lines.push("Could also be {rival.heading()}: {advice}")
  }

  lines.push("points where what seen last job")
  lines + group[0].marks.filter(mark => shows_all or mark.is_shown).map(mark => mark.line())
}

fn Entry.watched_line(self) -> Text {
  "{@heading()} in {Set.of(@marks.map(mark => mark.spell.flat)).keys().sorted().join(", ")}"
}

fn watched_lines(group: [Entry], shows_all: Bool) -> List<Text> {
  if group[0].has_case() or (group[0].shown.size < 2 and not shows_all) { return [] }
  [group[0].watched_line()]
    + named_rivals(group, shows_all).map(rival => "or {rival.watched_line()}")
}

pub fn has_no_suspect_left(model: Model, spell: Spell, today: Int) -> Bool {
  causes =
    model.plan.causes().filter(cause => model.plan.weight(cause, spell.flat, spell.trouble()) > 0)
  spell.jobs.is_empty()
    and today < spell.last + 365
    and not causes.is_empty()
    and causes.all(cause => {
      model.rows.last_where(row => row.deed == :rule_out(cause)) is some(ruling)
        and spell.first <= ruling.on < spell.last
    })
}

fn unexplained_line(spell: Spell) -> Text {
  words = spell.signs.map(sign => sign.word()).join(", ")
  "no suspect left for {spell.flat}: {words} (seen {day(spell.first)} to {day(spell.last)})"
}

fn failure_line(spell: Spell, job: Row) -> Text {
  work = match job.deed {
    :fix(_, sign) => "the {sign.word()} was fixed"
    :repair(cause) => "{title(cause)} was repaired"
    :own_cause(_, _) => "its own cause was mended"
    else => panic("no other row is a job")
  }

  days = counted(spell.first - job.on, "day")
  "{day(spell.first)} {spell.flat} {spell.signs[0].word()}, {days} after {work}"
}

fn closed_line(verdict: Verdict, row: Row) -> Text {
  outcome: Text = match row.deed {
    :repair(cause) if cause != verdict.cause => "explained by the repair of {title(cause)}"
    :repair(_) => "repaired"
    :own_cause(flat, _) => "withdrawn, as the cause in {flat} was its own"
    else => "ruled out"
  }

  since = if verdict.opened is none { "" } else { ", but open again" }
  "{day(row.on)} {title(verdict.cause)}: {outcome}{since}"
}

fn section(heading: Text, lines: List<Text>) -> List<Text> {
  var all: List<Text> = [heading]
  if lines.is_empty() { all.push("None.") }
  all + lines
}

// The lines that aren't blank, with one space between words.
pub fn expected_briefing(model: Model, today: Int, shows_all: Bool) -> List<Text> {
  groups = grouped(model, today)
  var failures = List<Text>(), closures = List<(Int, Text)>()
  for spell in reverse model.spells {
    if shows_all or spell.first + 90 >= today {
      failures += spell.undid.map(job => failure_line(spell, job))
    }
  }

  for verdict in model.verdicts {
    for row in verdict.closed_by {
      if shows_all or row.on + 90 >= today { closures.push((row.on, closed_line(verdict, row))) }
    }
  }

  watching = groups.flat_map(group => watched_lines(group, shows_all))
    + model.spells.filter(spell => has_no_suspect_left(model, spell, today)).map(unexplained_line)
  var lines: List<Text> = ["Briefing for {day(today)}"]
  lines += section(
    "OPEN CASES",
    groups.flat_map(group => case_lines(group, model, today, shows_all)),
  )
  lines += section("REPAIRS THAT DIDN'T LAST", failures)
  lines += section("WATCHING", watching)
  lines + section("CLOSED CASES", closures.sorted_by(((on, _)) => -on).map(((_, line)) => line))
}
