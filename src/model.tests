// Compares the casebook with a slow model of README.md's rules, on generated histories. The model
// calls none of the program's code.
import random
import ./briefing
import ./casebook
import ./helpers { alder_house, day, log_text }
import ./leads
import ./log_file

// Only a corner of the building and a few symptoms are used, so that steps often meet.
table Flat  | text: Str {
  ground    | "1A"
  middle    | "2A"
  next_door | "2B"
}

table Sign | trouble: Str | clears_after: Int? {
  stain    | "wet"        | none
  drip     | "wet"        | 2
  damp     | "wet"        | 30
  mold     | "mold"       | none
  backup   | "drainage"   | 0
}

// Every fault that could cause those there, with its reach read from the building's plan by hand.
table Cause  | text: Str            | reach: Str | typical: Str | possible: Str {
  duct       | "bath-duct blockage" | "2B"       | "mold"       | ""
  branch     | "branch-3 leak"      | "2A 2B"    | "wet"        | "mold"
  riser      | "riser leak"         | "1A 2A"    | "wet"        | "mold"
  a_leak     | "stack-a leak"       | "1A 2A"    | "wet"        | "mold"
  a_blockage | "stack-a blockage"   | "1A 2A"    | "drainage"   | ""
  c_leak     | "stack-c leak"       | "2B"       | "wet"        | "mold"
  c_blockage | "stack-c blockage"   | "2B"       | "drainage"   | ""
}

type Deed = call(Flat, Sign) | fix(Flat, Sign) | visit(Cause, is_repaired: Bool)
type Gap = Int where 0 <= it <= 400
data Step { days_later: Gap, deed: Deed }

data Done { on: Int, sign: Sign?, cause: Cause? }
data Spell { flat: Flat, trouble: Text, last: Int, jobs: List<Done> = [] }

// `rested` has the spells that `rested_by` put to rest, and `dismissed` those that never come back.
data Verdict {
  opened: Int? = none,
  dismissed: Set<Int> = Set(),
  rested: Set<Int> = Set(),
  rested_by: Done? = none,
  rested_case: Int? = none,
}

data Model { spells: List<Spell> = [], verdicts: Map<Cause, Verdict>, failed_jobs: Int = 0 }

fn Cause.weight(self, spell: Spell) -> Int {
  if not @reach.contains(spell.flat.text) { return 0 }
  if spell.trouble == @typical { 100 } else if spell.trouble == @possible { 50 } else { 0 }
}

fn Model.verdict(self, cause: Cause) -> edit Verdict {
  @verdicts.get(cause) else panic("each has one")
}

fn Model.explained_by(self, cause: Cause, today: Int) -> List<Int> {
  since = @verdict(cause).opened else today
  List
    .filled_by(@spells.size, i => Int(i))
    .filter(i => cause.weight(@spells[i]) > 0 and @spells[i].last + 365 > since)
}

fn Model.held(self, cause: Cause, today: Int) -> List<Int> {
  verdict = @verdict(cause)
  @explained_by(cause, today)
    .filter(i => not verdict.dismissed.has(i) and not verdict.rested.has(i))
}

fn Model.points(self, cause: Cause, today: Int) -> Int {
  @held(cause, today)
    .sum(i => (cause.weight(@spells[i]) * max(@spells[i].last + 365 - today, 0) + 364) / 365)
}

fn Spell.is_over(self, sign: Sign, today: Int) -> Bool {
  days = sign.clears_after else return @jobs.any(job => job.sign == sign)
  @jobs.any(job => today > job.on + days)
}

// Returns the position of the spell that the news is about.
fn Model.place(edit self, flat: Flat, sign: Sign, is_call: Bool, today: Int) -> Int {
  fresh = Spell { flat, trouble: sign.trouble, last: today }
  if @spells.find_last_where(spell => spell.flat == flat and spell.trouble == sign.trouble)
      is some(at) {
    spell = copy @spells[at]
    if spell.is_over(sign, today) {
      if not is_call and spell.jobs.any(job => today <= job.on + 30) { return at }
      for job in spell.jobs {
        if today <= job.on + 180 { @undo(job, fresh) }
      }
    } else if not is_call or today < spell.last + 365 {
      return at
    }
  }

  @spells.push(fresh)
  @spells.size - 1
}

fn Model.undo(edit self, job: Done, relapse: Spell) {
  @failed_jobs += 1
  for cause in Cause.all {
    edit verdict = @verdict(cause)
    if verdict.rested_by == job and cause.weight(relapse) > 0 {
      verdict = Verdict {
        opened: verdict.opened else verdict.rested_case,
        dismissed: verdict.dismissed,
      }
    }
  }
}

fn Model.see(edit self, flat: Flat, sign: Sign, is_call: Bool, today: Int) {
  at = @place(flat, sign, is_call, today)
  if is_call {
    @spells[at].last = today
  } else if not @spells[at].is_over(sign, today) {
    @spells[at].jobs.push(Done { on: today, sign, cause: none })
  }
}

fn Model.rule_out(edit self, cause: Cause) {
  @verdicts[cause] = Verdict { dismissed: Set.of(List.filled_by(@spells.size, i => Int(i))) }
}

fn Model.repair(edit self, cause: Cause, today: Int) {
  job = Done { on: today, sign: none, cause }
  cured = @explained_by(cause, today)
  for i in cured { @spells[i].jobs.push(job) }
  for other in Cause.all {
    is_explained = @verdict(other).opened is not none
      and @held(other, today)
        .all(i => cured.has(i) and cause.weight(@spells[i]) >= other.weight(@spells[i]))
    if other == cause or is_explained { @rest(other, job) }
  }
}

fn Model.rest(edit self, cause: Cause, job: Done) {
  held = Set.of(@held(cause, job.on))
  edit verdict = @verdict(cause)
  if not held.is_empty() {
    verdict = Verdict {
      dismissed: verdict.dismissed.union(verdict.rested),
      rested: held,
      rested_case: verdict.opened,
    }
  }

  verdict.rested_by = job
}

fn Model.apply(edit self, deed: Deed, today: Int) {
  match deed {
    :call(flat, sign) => @see(flat, sign, true, today)
    :fix(flat, sign) => @see(flat, sign, false, today)
    :visit(cause, false) => @rule_out(cause)
    :visit(cause, true) => @repair(cause, today)
  }

  for cause in Cause.all {
    if @verdict(cause).opened is none
        and @held(cause, today).size >= 3
        and @points(cause, today) >= 200 {
      @verdict(cause).opened = today
    }
  }
}

fn Deed.row(self) -> Text {
  match self {
    :call(flat, sign) => "reported {flat.text} {sign.name}"
    :fix(flat, sign) => "fixed {flat.text} {sign.name}"
    :visit(cause, false) => "ruled-out {cause.text}"
    :visit(cause, true) => "repaired {cause.text}"
  }
}

fn book_from(rows: [Text], today: Int) -> casebook.Casebook {
  log = log_file.parse(log_text(rows.map(row => row[..])), alder_house())
  casebook.replay(alder_house(), log, day(today))
}

// Each step has a day to itself. The next test is about steps that share one.
test "the cases, the evidence and the failed jobs match the model" (steps: List<Step>, wait: Gap) {
  var model = Model { verdicts: Map.of(Cause.all, cause => (cause, Verdict {})) }
  var rows = List<Text>(), today = 0
  for step in steps {
    today += step.days_later + 1
    model.apply(step.deed, today)
    rows.push("{today} {step.deed.row()}")
  }

  today += wait
  expected = Cause.all.filter(cause => not model.held(cause, today).is_empty()).map(cause => {
    (
      copy cause.text,
      model.verdict(cause).opened.map(day),
      model.held(cause, today).size,
      model.points(cause, today),
    )
  })

  book = book_from(rows, today)
  found = leads.groups(book, day(today))
    .flat_map(group => [group.likeliest] + group.rivals)
    .map(lead => {
      (
        "{lead.suspect.part.name} {lead.suspect.fault.word}",
        lead.case?.opened,
        lead.ids.size,
        lead.points(),
      )
    })

  expect found.sorted_by(lead => lead.0[..]) == expected.sorted_by(lead => lead.0[..])
  expect book.history.problems.sum(problem => problem.undid.size) == model.failed_jobs
}

test "neither the order of the rows nor their repeats change the briefing" (
  deeds: List<(Deed, Bool)>,
  seed: u32,
) {
  var rows = List<Text>(), today = 0
  for (deed, is_next_week) in deeds {
    if is_next_week { today += 7 }
    rows.push("{today} {deed.row()}")
  }

  var jumbled = rows + rows, rng = random.new(seed)
  rng.shuffle(edit jumbled)
  scope = briefing.Scope { today: day(today), shows_all: true }
  expect briefing.write(book_from(jumbled, today), scope)
    == briefing.write(book_from(rows, today), scope)
}
