// Gathers calls and jobs into problems. A problem is one spell of one trouble in one apartment, and
// is one piece of evidence however often somebody calls about it.
import time { Date, days_between }
import ./building { Apartment, Suspect }
import ./symptoms { Symptom, Trouble }

// A problem with no news for this long is no longer evidence of anything.
pub const days_to_fade = 365

// A job that nobody called for is more of the same work, if it's this soon after another.
const days_to_follow_up = 30

// Damage that's reported this soon after a repair is taken to have come through before it.
const days_to_show = 30

// A job didn't last if its problem is back within this time.
const days_to_last = 180

pub data Job { date: Date, work: Work, is_follow_up: Bool = false }
pub type Work = fix(Symptom) | repair(Suspect) | own_cause

// Whether it mended a cause, in a shared part or in the apartment itself.
fn Job.is_repair(self) -> Bool { @work is :repair(_) | :own_cause }

// Whether the symptom should be gone by this date. Mending a pipe doesn't take away a stain.
fn Job.has_cleared(self, symptom: Symptom, date: Date) -> Bool {
  claim result == @should_have_ended(symptom, date)

  match symptom.days_to_clear {
    some(days) => days_between(@date, date) > days
    none => @work is :fix(fixed) and fixed.is_damage()
  }
}

// Whether it's too soon to tell from this symptom if the job has worked.
fn Job.is_pending(self, symptom: Symptom, date: Date) -> Bool {
  claim result == @needs_more_time(symptom, date)

  not symptom.is_damage() and not @has_cleared(symptom, date)
}

pub type ProblemId = index of History.problems

pub data Problem {
  apartment: Apartment,
  trouble: Trouble,
  symptoms: List<Symptom>,
  first_seen: Date,
  last_seen: Date,
  jobs: List<Job> = [],
  undid: List<Job> = [],   // The jobs on the previous spell that this one shows didn't last.
  has_damage: Bool,        // Damage is waiting for a fix. It passes from each spell to the next.
  is_aside: Bool = false,  // Its cause was found in the apartment, so it counts against no part.
}

fn Problem.place(self) -> (Text, Trouble) { (@apartment.name, @trouble) }

pub fn Problem.has_faded(self, date: Date) -> Bool {
  days_between(@last_seen, date) >= days_to_fade
}

// A repair gets its time to work, whatever was tried before it. Damage that was reported after its
// last fix needs another.
fn Problem.was_cleared(self, symptom: Symptom, date: Date) -> Bool {
  not (@has_damage and symptom.is_damage())
    and @jobs.any(job => job.has_cleared(symptom, date))
    and not @jobs.any(job => job.is_repair() and job.is_pending(symptom, date))
}

// Whether a call about damage is about this problem, whatever has been tried.
fn Problem.accounts_for_damage(self, date: Date) -> Bool {
  @has_damage or @jobs.any(job => job.is_repair() and days_between(job.date, date) <= days_to_show)
}

// Whether a call about this symptom is too late to be about this problem. Damage that first shows
// long after a repair is new, though nothing has been painted.
fn Problem.is_over(self, symptom: Symptom, date: Date) -> Bool {
  if symptom.is_damage() and @accounts_for_damage(date) { return false }
  @was_cleared(symptom, date)
    or @is_quiet(date)
    or (symptom.is_damage() and @jobs.any(job => job.is_repair()))
}

// There's been no call or job for a year.
fn Problem.is_quiet(self, date: Date) -> Bool {
  @has_faded(date) and @jobs.all(job => days_between(job.date, date) >= days_to_fade)
}

// It's quiet, and all that anybody saw has been dealt with.
fn Problem.is_long_over(self, date: Date) -> Bool {
  @is_quiet(date) and not @has_damage and @symptoms.all(symptom => @was_cleared(symptom, date))
}

// The jobs that didn't last, if this symptom is back.
fn Problem.jobs_undone_by(self, symptom: Symptom, date: Date) -> List<Job> {
  @jobs.filter(job => {
    days_between(job.date, date) <= days_to_last and not job.is_pending(symptom, date)
  })
}

fn Problem.undid_own_cause(self) -> Bool {
  claim result == any job in @undid { job.work is :own_cause }

  @undid.any(job => job.work is :own_cause)
}

// Follow-ups don't count, or a job that's redone every three weeks would never be a new problem.
fn Problem.is_being_worked_on(self, date: Date) -> Bool {
  @jobs.any(job => not job.is_follow_up and days_between(job.date, date) <= days_to_follow_up)
}

// Every problem so far, oldest first. It has to be told of events in order of date.
pub type History {
  pub readonly problems: List<Problem>,
  newest: Map<(Text, Trouble), ProblemId> = Map(),  // By apartment and trouble.
}
  claim every (name, trouble), id in @newest {
    Int(id) < @problems.size and @problems[id].place() == (name, trouble)
  }
  claim every position, problem in @problems {
    @newest.get(problem.place()) is some(id) and position <= Int(id)
  }

pub fn History.new() -> History { History { problems: [] } }

pub spec fn Problem.is_about(self, apartment: Apartment, trouble: Trouble) -> Bool {
  @apartment.name == apartment.name and @trouble == trouble
}

pub spec fn History.has(self, id: ProblemId, apartment: Apartment, trouble: Trouble) -> Bool {
  Int(id) < @problems.size and @problems[id].is_about(apartment, trouble)
}

pub spec fn History.is_latest(self, position: Int, apartment: Apartment, trouble: Trouble) -> Bool {
  every other, problem in @problems {
    if other >= position { problem.is_about(apartment, trouble) == (other == position) }
  }
}

// It has been told of nothing after this date.
pub spec fn History.is_as_of(self, date: Date) -> Bool {
  every problem in @problems { days_between(problem.last_seen, date) >= 0 }
}

// Whether the problem isn't aside, and had been seen in the year before this date or has been
// since.
pub spec fn History.counts(self, id: ProblemId, date: Date) -> Bool {
  Int(id) < @problems.size
    and not @problems[id].is_aside
    and days_between(@problems[id].last_seen, date) < 365
}

// No earlier problem has been dropped, made older, or moved to another apartment or trouble.
pub spec fn History.continues(self, earlier: History) -> Bool {
  @problems.size >= earlier.problems.size and every position, problem in earlier.problems {
    @problems[position].apartment == problem.apartment
      and @problems[position].trouble == problem.trouble
      and days_between(problem.last_seen, @problems[position].last_seen) >= 0
  }
}

// Nothing has been set aside. If this problem is new and made an own-cause job fail, the others of
// its apartment and trouble are back. Otherwise what was aside still is.
pub spec fn History.brings_back_for(self, id: ProblemId, earlier: History) -> Bool {
  Int(id) < @problems.size and every position, problem in @problems {
    problem.is_aside
      == (position < earlier.problems.size
        and earlier.problems[position].is_aside
        and not (Int(id) >= earlier.problems.size
          and @problems[id].undid_own_cause()
          and problem.is_spell_of(@problems[id].apartment, @problems[id].trouble)))
  }
}

// No other problem has been added, or seen again.
pub spec fn History.has_news_only_of(self, id: ProblemId, earlier: History) -> Bool {
  every position, problem in @problems {
    position == Int(id)
      or (position < earlier.problems.size
        and problem.last_seen == earlier.problems[position].last_seen)
  }
}

// NOTES.md's rule for when a job should have ended a symptom, written without the program's table.
pub spec fn Job.should_have_ended(self, symptom: Symptom, date: Date) -> Bool {
  days = days_between(@date, date)
  match symptom {
    :stain | :peeling_paint | :mold => @work is :fix(:stain | :peeling_paint | :mold)
    :damp => days > 30
    :drip | :sewer_smell | :rusty_water | :stale_air | :condensation => days > 2
    :slow_drain | :backup | :gurgling | :low_pressure => days > 0
  }
}

// The job will end the symptom if it works, but it's too soon to tell.
pub spec fn Job.needs_more_time(self, symptom: Symptom, date: Date) -> Bool {
  (symptom is not :stain | :peeling_paint | :mold) and not @should_have_ended(symptom, date)
}

// The symptom is damage, and either that's waiting for a fix or a repair was in the last 30 days.
pub spec fn Problem.excuses(self, symptom: Symptom, date: Date) -> Bool {
  (symptom is :stain | :peeling_paint | :mold)
    and (@has_damage or any job in @jobs {
      (job.work is :repair(_) | :own_cause) and days_between(job.date, date) <= 30
    })
}

// It has had a repair, and the latest was more than 30 days before this date.
pub spec fn Problem.was_repaired_over_30_days_before(self, date: Date) -> Bool {
  (any job in @jobs { job.work is :repair(_) | :own_cause })
    and every job in @jobs { job.work is :fix(_) or days_between(job.date, date) > 30 }
}

pub spec fn Problem.should_have_ended(self, symptom: Symptom, date: Date) -> Bool {
  not @excuses(symptom, date)
    and (@was_repaired_over_30_days_before(date)
      or any job in @jobs { job.should_have_ended(symptom, date) })
    and every job in @jobs {
      job.work is :fix(_) or not job.needs_more_time(symptom, date)
    }
}

pub spec fn Problem.is_unresolved(self, symptom: Symptom, date: Date) -> Bool {
  is_remembered = days_between(@last_seen, date) < 365
    or (@has_damage and (symptom is :stain | :peeling_paint | :mold))
    or any job in @jobs { days_between(job.date, date) < 365 }
  is_remembered and not @should_have_ended(symptom, date)
}

// The call is about an unresolved problem that still counts as evidence.
pub spec fn History.is_repeat_call(
  self,
  apartment: Apartment,
  symptom: Symptom,
  date: Date,
) -> Bool {
  any position, problem in @problems {
    @is_latest(position, apartment, symptom.trouble)
      and problem.is_unresolved(symptom, date)
      and days_between(problem.last_seen, date) < 365
  }
}

pub spec fn History.excuses(self, apartment: Apartment, symptom: Symptom, date: Date) -> Bool {
  any position, problem in @problems {
    @is_latest(position, apartment, symptom.trouble) and problem.excuses(symptom, date)
  }
}

// The apartment has damage of this kind that's waiting for a fix.
pub spec fn History.awaits_fix(self, apartment: Apartment, trouble: Trouble) -> Bool {
  any position, problem in @problems {
    @is_latest(position, apartment, trouble) and problem.has_damage
  }
}

// Whether a row with this apartment and symptom is about that home's damage of that kind.
pub spec fn names_damage(
  apartment: Apartment,
  symptom: Symptom,
  home: Apartment,
  trouble: Trouble,
) -> Bool {
  (symptom is :stain | :peeling_paint | :mold)
    and apartment.name == home.name
    and symptom.trouble == trouble
}

// Returns the problem that the call is about.
pub fn History.note_call(
  edit self,
  date: Date,
  apartment: Apartment,
  symptom: Symptom,
) -> ProblemId {
  proved require @is_as_of(date)
  claim @is_as_of(date)
  claim @continues(old self) and @has(result, apartment, symptom.trouble)
  claim @has_news_only_of(result, old self) and @brings_back_for(result, old self)

  // While nothing has been done about a problem, another call within the year adds no evidence.
  claim every position, problem in old @problems {
    if (old self).is_latest(position, apartment, symptom.trouble)
        and problem.jobs.is_empty()
        and days_between(problem.last_seen, date) < 365 {
      Int(result) == position and @problems.size == old @problems.size
    }
  }

  // Nor does it after a job, until that job should have worked. Then it's always a new problem.
  claim every position, problem in old @problems {
    if (old self).is_latest(position, apartment, symptom.trouble) {
      if problem.is_unresolved(symptom, date) {
        Int(result) == position and @problems.size == old @problems.size
      } else {
        Int(result) == old @problems.size
      }
    }
  }

  // A new problem has had no job, so however often the tenant rings back, it stays just one.
  claim @is_latest(Int(result), apartment, symptom.trouble) and @problems[result].last_seen == date
  claim if Int(result) >= old @problems.size {
    @problems.size == old @problems.size + 1 and @problems[result].jobs.is_empty()
  }

  // If a job should have worked, those of the last 180 days have failed, if they've had their time.
  // Otherwise none has.
  claim every position, problem in old @problems {
    if (old self).is_latest(position, apartment, symptom.trouble) and Int(result) != position {
      @problems[result].undid
        == if problem.should_have_ended(symptom, date) {
          problem.jobs.filter(job => {
            days_between(job.date, date) <= 180 and not job.needs_more_time(symptom, date)
          })
        } else {
          []
        }
    }
  }

  // No job is said to have failed before it could have worked.
  claim if Int(result) >= old @problems.size {
    every job in @problems[result].undid { not job.needs_more_time(symptom, date) }
  }

  // Whatever the symptom, a call over 30 days after the latest repair shows that it didn't last,
  // unless it's about damage that's waiting for a fix.
  claim every position, problem in old @problems {
    if (old self).is_latest(position, apartment, symptom.trouble)
        and problem.was_repaired_over_30_days_before(date)
        and not (problem.has_damage and (symptom is :stain | :peeling_paint | :mold)) {
      Int(result) == old @problems.size and every job in problem.jobs {
        if (job.work is :repair(_) | :own_cause) and days_between(job.date, date) <= 180 {
          @problems[result].undid.has(job)
        }
      }
    }
  }

  // Damage that's reported within 30 days after a repair, or that's still waiting for its fix, is
  // no new problem and fails no job.
  claim if (old self).excuses(apartment, symptom, date) {
    @problems.size == old @problems.size
      and every position, problem in old @problems { @problems[position].undid == problem.undid }
  }

  // Damage waits for a fix once it's reported. A call starts no other wait, and ends none.
  claim every home: Apartment, trouble: Trouble {
    @awaits_fix(home, trouble)
      == ((old self).awaits_fix(home, trouble) or names_damage(apartment, symptom, home, trouble))
  }

  // No call loses sight of a repair that could still fail.
  claim every position, problem in old @problems {
    if (old self).is_latest(position, apartment, symptom.trouble) {
      every job in problem.jobs {
        if (job.work is :repair(_) | :own_cause) and days_between(job.date, date) <= 180 {
          @problems[result].jobs.has(job) or @problems[result].undid.has(job)
        }
      }
    }
  }

  id = @latest(apartment, symptom.trouble) else return @begin(date, apartment, symptom)
  if @problems[id].is_over(symptom, date) { return @begin(date, apartment, symptom, after: id) }

  if symptom.is_damage() { @problems[id].has_damage = true }
  @problems[id].last_seen = date
  _ = @problems[id].symptoms.push_unique(symptom)
  id
}

// Returns the problem that the job was on. That's a new one if workers found it without a call.
pub fn History.note_fix(
  edit self,
  date: Date,
  apartment: Apartment,
  symptom: Symptom,
) -> ProblemId {
  proved require @is_as_of(date)
  claim @is_as_of(date)
  claim @continues(old self) and @has(result, apartment, symptom.trouble)
  claim @has_news_only_of(result, old self) and @brings_back_for(result, old self)

  // No job is said to have failed before it could have worked.
  claim if Int(result) >= old @problems.size {
    every job in @problems[result].undid { not job.needs_more_time(symptom, date) }
  }

  // A fix of damage ends its wait and no other, and if it was waited for, it's no new problem.
  claim every home: Apartment, trouble: Trouble {
    @awaits_fix(home, trouble)
      == ((old self).awaits_fix(home, trouble)
        and not names_damage(apartment, symptom, home, trouble))
  }

  claim if (symptom is :stain | :peeling_paint | :mold)
      and (old self).awaits_fix(apartment, symptom.trouble) {
    @problems.size == old @problems.size
  }

  // No job is lost.
  claim @problems[result].jobs.last() is some(job)
    and job.date == date
    and job.work == :fix(symptom)

  var id = @latest(apartment, symptom.trouble) else @begin(date, apartment, symptom)
  is_redone = @problems[id].was_cleared(symptom, date)
  is_follow_up = is_redone and @problems[id].is_being_worked_on(date)
  if (is_redone and not is_follow_up) or @problems[id].is_long_over(date) {
    id = @begin(date, apartment, symptom, after: id)
  }

  if symptom.is_damage() { @problems[id].has_damage = false }
  @problems[id].jobs.push(Job { date, work: :fix(symptom), is_follow_up })
  id
}

// Records that a shared part's repair should put an end to these problems.
pub fn History.note_repair(edit self, ids: Set<ProblemId>, date: Date, suspect: Suspect) {
  claim @continues(old self) and @problems.size == old @problems.size
  claim every position, problem in old @problems {
    @problems[position].last_seen == problem.last_seen
      and @problems[position].has_damage == problem.has_damage
      and @problems[position].is_aside == problem.is_aside
  }

  claim every position, problem in old @problems {
    identical(@problems[position], problem) or any id in ids { Int(id) == position }
  }

  for id in ids {
    @problems[id].note_repair(Job { date, work: :repair(suspect) })
  }
}

// Records that this trouble had a cause in the apartment itself, which has been mended.
pub fn History.note_own_cause(edit self, date: Date, apartment: Apartment, trouble: Trouble) {
  claim @continues(old self) and @problems.size == old @problems.size
  claim every position, problem in old @problems {
    @problems[position].last_seen == problem.last_seen
      and @problems[position].has_damage == problem.has_damage
      and (@problems[position].is_aside or not problem.is_aside)
  }

  // It leaves other apartments and other troubles alone.
  claim every position, problem in old @problems {
    if not problem.is_spell_of(apartment, trouble) { identical(@problems[position], problem) }
  }

  // The day's first such row sets them all aside, unless the latest made an own-cause job fail.
  claim every newest, last in old @problems {
    if (old self).is_latest(newest, apartment, trouble) {
      every position, problem in old @problems {
        @problems[position].is_aside
          == (problem.is_aside
            or (problem.is_spell_of(apartment, trouble)
              and not last.undid_own_cause()
              and not last.jobs.has(Job { date, work: :own_cause })))
      }
    }
  }

  latest = @latest(apartment, trouble) else return
  job = Job { date, work: :own_cause }
  if @problems[latest].jobs.has(job) { return }

  // We don't believe it twice running.
  is_believed = not @problems[latest].undid_own_cause()
  for at, edit problem in @problems {
    invariant every position, was in old @problems {
      @problems[position].is_aside
        == (was.is_aside or (position < at and is_believed and was.is_spell_of(apartment, trouble)))
    }

    if not problem.is_spell_of(apartment, trouble) { continue }
    problem.note_repair(job)
    if is_believed { problem.is_aside = true }
  }
}

fn Problem.note_repair(edit self, job: Job) {
  @forget_old_repairs(job.date)
  @jobs.push(job)
}

// A case that keeps reopening has every repair noted on all of its problems. Only the first, which
// may have cleared the problem, and those that could still fail make any difference.
fn Problem.forget_old_repairs(edit self, date: Date) {
  first = @jobs.first()?.date else return
  @jobs.retain(job => {
    job.work is :fix(_) or job.date == first or days_between(job.date, date) <= days_to_last
  })
}

fn Problem.is_spell_of(self, apartment: Apartment, trouble: Trouble) -> Bool {
  claim result == (@apartment == apartment and @trouble == trouble)

  @trouble == trouble and @apartment == apartment
}

fn History.latest(self, apartment: Apartment, trouble: Trouble) -> ProblemId? {
  claim match result {
    some(id) => @has(id, apartment, trouble) and @is_latest(Int(id), apartment, trouble)
    none => every problem in @problems { not problem.is_about(apartment, trouble) }
  }

  try @newest.get((apartment.name, trouble))
}

// `after` is the apartment's previous spell of this trouble.
fn History.begin(
  edit self,
  date: Date,
  apartment: Apartment,
  symptom: Symptom,
  after: ProblemId? = none,
) -> ProblemId {
  var problem = Problem {
    apartment,
    trouble: symptom.trouble,
    symptoms: [symptom],
    first_seen: date,
    last_seen: date,
    has_damage: symptom.is_damage(),
  }

  if after is some(latest) {
    edit previous = @problems[latest]
    problem.undid = previous.jobs_undone_by(symptom, date)
    if previous.has_damage { problem.has_damage = true }
    previous.has_damage = false
  }

  if problem.undid_own_cause() { @bring_back(apartment, symptom.trouble) }
  @problems.push(problem)
  id = ProblemId.at(@problems, @problems.size - 1)
  @newest[(apartment.name, symptom.trouble)] = id
  id
}

fn History.bring_back(edit self, apartment: Apartment, trouble: Trouble) {
  claim @problems.size == old @problems.size and every position, problem in old @problems {
    is_aside = problem.is_aside and not problem.is_spell_of(apartment, trouble)
    identical(@problems[position], Problem { ..problem, is_aside })
  }

  for edit problem in @problems {
    if problem.is_spell_of(apartment, trouble) { problem.is_aside = false }
  }
}
