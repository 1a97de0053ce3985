// A slow model of README.md's and NOTES.md's rules about problems and cases. It calls none of the
// program's code. A day is a number, and a spell is what the program calls a problem.
import ./plan { Cause, Plan, Sign }

pub type Deed =
  | call(Text, Sign)
  | fix(Text, Sign)
  | own_cause(Text, Sign)
  | knock(Text)
  | look(Text, part: Text)
  | rule_out(Cause)
  | repair(Cause)

pub data Row { on: Int, deed: Deed }

// As `helpers.log_text` takes it.
pub fn Row.step(self) -> Text {
  match @deed {
    :call(flat, sign) => "{@on} reported {flat} {sign.word()}"
    :fix(flat, sign) => "{@on} fixed {flat} {sign.word()}"
    :own_cause(flat, sign) => "{@on} own-cause {flat} {sign.word()}"
    :knock(flat) => "{@on} no-access {flat} "
    :look(flat, part) => "{@on} nothing-found {flat} {part}"
    :rule_out(cause) => "{@on} ruled-out {cause.text()}"
    :repair(cause) => "{@on} repaired {cause.text()}"
  }
}

fn Row.turn(self) -> (Int, Int, Text, Int) {
  match @deed {
    :call(flat, sign) => (@on, 0, flat, Int(sign))
    :fix(flat, sign) => (@on, 1, flat, Int(sign))
    :own_cause(flat, sign) => (@on, 2, flat, Int(sign))
    :knock(flat) | :look(flat, _) => (@on, 2, flat, 0)
    :rule_out(cause) => (@on, 3, cause.part.name, Int(cause.defect))
    :repair(cause) => (@on, 4, cause.part.name, Int(cause.defect))
  }
}

pub fn Row.is_repair(self) -> Bool { @deed is :repair(_) | :own_cause(_, _) }

pub data Spell {
  flat: Text,
  signs: List<Sign>,
  first: Int,
  last: Int,
  jobs: List<Row> = [],
  undid: List<Row> = [],
  is_aside: Bool = false,
  follow_ups: List<Row> = [],  // They're among the jobs too.
}

pub fn Spell.trouble(self) -> Str { @signs[0].trouble }

fn Spell.is_over(self, sign: Sign, today: Int) -> Bool {
  days = sign.clears_after
    else return @jobs.any(job => job.deed is :fix(_, fixed) and fixed.clears_after is none)
  awaited = @jobs.last_where(job => job.is_repair()) else @jobs.first()
  awaited is some(job) and today > job.on + days
}

pub fn Spell.undid_own_cause(self) -> Bool { @undid.any(job => job.deed is :own_cause(_, _)) }

fn Spell.latest_news(self) -> Int { max(@last, @jobs.last()?.on else @last) }

// Whether a call about this sign belongs to it, if no damage is waiting for a fix.
fn Spell.goes_on(self, sign: Sign, today: Int) -> Bool {
  if sign.clears_after is none and @jobs.last_where(job => job.is_repair()) is some(mended) {
    return today <= mended.on + 30
  }

  not @is_over(sign, today) and today < @latest_news() + 365
}

// The spells that some repairs put to rest, and the opening day of the case that they closed.
pub data Rest { by: List<Row>, spells: List<Int>, opened: Int? }

pub data Verdict {
  cause: Cause,
  weights: List<Int> = [],  // One for each spell.
  opened: Int? = none,
  reopened: Int? = none,
  dismissed: List<Int> = [],  // The spells that never come back.
  rests: List<Rest> = [],
  closed_by: List<Row> = [],
}

fn Verdict.unanswered(self) -> List<Int> {
  @caused().filter(i => not @dismissed.has(i) and not @rests.any(rest => rest.spells.has(i)))
}

fn Verdict.caused(self) -> List<Int> {
  List.filled_by(@weights.size, i => Int(i)).filter(i => @weights[i] > 0)
}

fn Verdict.is_live(self, spell: Spell, today: Int) -> Bool {
  spell.last + 365 > (@opened else today)
}

pub fn Verdict.held(self, spells: [Spell], today: Int) -> List<Int> {
  @unanswered().filter(i => not spells[i].is_aside and @is_live(spells[i], today))
}

pub fn Verdict.points_of(self, i: Int, spells: [Spell], today: Int) -> Int {
  (@weights[i] * max(spells[i].last + 365 - today, 0) + 364) / 365
}

pub fn Verdict.points(self, spells: [Spell], today: Int) -> Int {
  @held(spells, today).sum(i => @points_of(i, spells, today))
}

fn Verdict.close(edit self, row: Row) {
  if @opened is not none { @closed_by.push(row) }
  (@opened, @reopened) = (none, none)
}

fn Verdict.rule_out(edit self, row: Row) {
  @dismissed = @caused()
  @rests = []
  @close(row)
}

fn Verdict.put_to_rest(edit self, repair: Row) {
  spells = @unanswered()
  if not spells.is_empty() or @rests.is_empty() {
    @rests.push(Rest { by: [], spells, opened: @opened })
  }

  @rests[@rests.size - 1].by.push(repair)
  @close(repair)
}

fn Verdict.wake(edit self, failed: [Row], spells: [Spell], today: Int) {
  was_open = @opened is not none
  while @rests.any(rest => failed.any(job => rest.by.has(job))) {
    if @rests.pop()?.opened is some(on) and not was_open { (@opened, @reopened) = (on, today) }
  }

  if not was_open and @held(spells, today).size < 3 { (@opened, @reopened) = (none, none) }
}

// Some damage, the spell in which it was first reported, and what has been fixed there since.
pub data Damage { flat: Text, sign: Sign, spell: Int, fixed_since: List<Sign> = [] }

pub data Model {
  plan: Plan,
  rows: List<Row> = [],  // Those that have taken effect, in order.
  spells: List<Spell> = [],
  verdicts: List<Verdict>,
  unfixed: List<Damage> = [],  // The damage that nobody has fixed.
}

// What's known at the end of a day. The rows may be in any order, with repeats.
pub fn model_on(today: Int, plan: Plan, rows: [Row]) -> Model {
  var model = Model { plan, verdicts: plan.causes().map(cause => Verdict { cause }) }
  var distinct = List<Row>()
  for row in rows {
    if row.on <= today { _ = distinct.push_unique(row) }
  }

  for row in distinct.sorted_by(row => row.turn()) { model.apply(row) }
  model
}

fn Model.apply(edit self, row: Row) {
  @rows.push(row)
  match row.deed {
    :call(flat, sign) => @call(flat, sign, row.on)
    :fix(flat, sign) => @fix(flat, sign, row)
    :own_cause(flat, sign) => @own_cause(flat, sign, row)
    :knock(_) | :look(_, _) => {}
    :rule_out(cause) => @verdict(cause).rule_out(row)
    :repair(cause) => @repair(cause, row)
  }

  for edit verdict in @verdicts {
    if verdict.opened is none
        and verdict.held(@spells, row.on).size >= 3
        and verdict.points(@spells, row.on) >= 200 {
      verdict.opened = row.on
    }
  }
}

fn Model.verdict(self, cause: Cause) -> edit Verdict {
  @verdicts.first_where(verdict => verdict.cause == cause) else panic("each has one")
}

fn Model.latest(self, flat: Str, sign: Sign) -> Size? {
  @spells.find_last_where(spell => spell.flat == flat and spell.trouble() == sign.trouble)
}

fn Model.has_unfixed_damage(self, at: Int) -> Bool { @unfixed.any(damage => damage.spell == at) }

// The waiting damage that a row could mean, with the very one that it names first.
fn Model.unfixed_like(self, flat: Str, sign: Sign) -> List<Damage> {
  @unfixed
    .filter(
      damage => sign.clears_after is none
        and damage.flat == flat
        and damage.sign.trouble == sign.trouble
    )
    .sorted_by(damage => damage.sign != sign)
}

fn Model.call(edit self, flat: Str, sign: Sign, today: Int) {
  like = @unfixed_like(flat, sign).filter(damage => not damage.fixed_since.has(sign))
  is_waiting = like.any(damage => damage.sign == sign)
  var at: Int = like.first()?.spell else @spells.size
  if not is_waiting
      and @latest(flat, sign) is some(latest)
      and @spells[latest].goes_on(sign, today)
      and (like.is_empty() or today < @spells[latest].last + 365) {
    at = latest
  }

  if at == @spells.size { @begin(flat, sign, today) }
  @spells[at].last = today
  _ = @spells[at].signs.push_unique(sign)
  if sign.clears_after is none and not is_waiting {
    @unfixed.push(Damage { flat, sign, spell: at })
  }
}

fn Model.fix(edit self, flat: Str, sign: Sign, row: Row) {
  if @latest(flat, sign) is some(at) {
    like = @unfixed_like(flat, sign)
    if like.first() is some(ended) {
      @unfixed.retain(damage => damage != ended)
      for edit damage in @unfixed {
        if damage.flat == flat { damage.fixed_since.push(sign) }
      }

      has_rung_since = @spells[ended.spell].last > @spells[at].first
      if ended.spell < at and has_rung_since { @spells[ended.spell].jobs.push(row) }
      return @spells[at].jobs.push(row)
    }

    spell = copy @spells[at]
    is_forgotten = spell.signs.all(seen => spell.is_over(seen, row.on))
      and spell.jobs.all(job => row.on >= max(job.on, spell.last) + 365)
    if not spell.is_over(sign, row.on) and not is_forgotten { return @spells[at].jobs.push(row) }
    if spell.jobs.any(job => row.on <= job.on + 30 and not spell.follow_ups.has(job)) {
      @spells[at].follow_ups.push(row)
      return @spells[at].jobs.push(row)
    }
  }

  @begin(flat, sign, row.on)
  @spells[@spells.size - 1].jobs.push(row)
}

fn Model.begin(edit self, flat: Str, sign: Sign, today: Int) {
  var spell = Spell { flat, signs: [sign], first: today, last: today }
  if @latest(flat, sign) is some(at) {
    spell.undid =
      @spells[at].jobs.filter(job => (sign.clears_after else -1) < today - job.on <= 180)
  }

  if spell.undid_own_cause() {
    for i in @spells_of(flat, sign) { @spells[i].is_aside = false }
  }

  @spells.push(spell)
  for edit verdict in @verdicts {
    weight = @plan.weight(verdict.cause, flat, sign.trouble)
    verdict.weights.push(weight)
    if weight > 0 { verdict.wake(spell.undid, @spells, today) }
  }
}

fn Model.spells_of(self, flat: Str, sign: Sign) -> List<Int> {
  List
    .filled_by(@spells.size, i => Int(i))
    .filter(i => @spells[i].flat == flat and @spells[i].trouble() == sign.trouble)
}

fn Model.own_cause(edit self, flat: Str, sign: Sign, row: Row) {
  is_repeat = @rows[..@rows.size - 1].any(other => {
    other.on == row.on
      and other.deed is :own_cause(place, named)
      and (place, named.trouble) == (flat, sign.trouble)
  })

  if is_repeat { return }
  is_doubted = @latest(flat, sign) is some(at) and @spells[at].undid_own_cause()
  for i in @spells_of(flat, sign) {
    @spells[i].jobs.push(row)
    if not is_doubted { @spells[i].is_aside = true }
  }

  for edit verdict in @verdicts {
    if verdict.held(@spells, row.on).size < 3 { verdict.close(row) }
  }
}

fn Model.repair(edit self, cause: Cause, row: Row) {
  own = copy @verdict(cause)
  damaged = List.filled_by(@spells.size, i => Int(i)).filter(i => @has_unfixed_damage(i))
  var cured = own.caused().filter(i => own.is_live(@spells[i], row.on) or damaged.has(i))
  for edit verdict in @verdicts {
    held = verdict.held(@spells, row.on)
    is_explained =
      verdict.opened is not none and held.all(i => own.weights[i] >= verdict.weights[i])
    if is_explained { cured += held }
    watched =
      verdict.unanswered().filter(i => not @spells[i].is_aside and (held.has(i) or damaged.has(i)))
    is_cleared = verdict.opened is none
      and not watched.is_empty()
      and watched.all(i => own.weights[i] >= verdict.weights[i])
    if verdict.cause == cause or is_explained or is_cleared { verdict.put_to_rest(row) }
  }

  cured.retain(i => not @spells[i].is_aside)
  cured += cured.flat_map(i => copy @spells_of(@spells[i].flat, @spells[i].signs[0]).last_items(1))
  for i in Set.of(cured) { @spells[i].jobs.push(row) }
}
