// Gathers calls and jobs into problems. A problem is one spell of one trouble in one apartment, and
// is one piece of evidence however often somebody calls about it.
part problems_terms, problems_lemmas

import time { Date, days_between }
import ./building { Apartment, Suspect }
import ./symptoms { Symptom, Trouble }
import ./waits { Wait, Waits }

// A problem with no news for this long is no longer evidence of anything.
pub const days_to_fade = 365

// A job that nobody called for is more of the same work, if it's this soon after another.
const days_to_follow_up = 30

// Damage that's reported this soon after a repair is taken to have come through before it.
const days_to_show = 30

// A job didn't last if its problem is back within this time.
const days_to_last = 180

pub data Job { date: Date, work: Work, is_follow_up: Bool = false }
pub type Work = fix(Symptom) | repair(Suspect) | own_cause

// Whether it mended a cause, in a shared part or in the apartment itself.
fn Job.is_repair(self) -> Bool { @work is :repair(_) | :own_cause }

// Whether the symptom should be gone by this date. Mending a pipe doesn't take away a stain.
fn Job.should_have_removed(self, symptom: Symptom, date: Date) -> Bool {
  claim result == @should_have_ended(symptom, date)

  match symptom.days_to_clear {
    some(days) => days_between(@date, date) > days
    none => @work is :fix(fixed) and fixed.is_damage()
  }
}

// Whether it's too soon to tell from this symptom if the job has worked.
fn Job.is_pending(self, symptom: Symptom, date: Date) -> Bool {
  claim result == @needs_more_time(symptom, date)

  not symptom.is_damage() and not @should_have_removed(symptom, date)
}

pub type ProblemId = index of History.problems

pub data Problem {
  apartment: Apartment,
  trouble: Trouble,
  symptoms: List<Symptom>,
  first_seen: Date,
  last_seen: Date,
  jobs: List<Job> = [],
  undid: List<Job> = [],   // The jobs on the previous spell that this one shows didn't last.
  is_aside: Bool = false,  // Its cause was found in the apartment, so it counts against no part.
}

fn Problem.new(date: Date, apartment: Apartment, symptom: Symptom) -> Problem {
  Problem {
    apartment,
    trouble: symptom.trouble,
    symptoms: [symptom],
    first_seen: date,
    last_seen: date,
  }
}

// The next problem of the same apartment and trouble, which shows that recent jobs didn't last.
fn Problem.relapse(self, date: Date, symptom: Symptom) -> Problem {
  var next = Problem(date, @apartment, symptom)
  next.undid = @jobs_undone_by(symptom, date)
  next
}

// An apartment is known by its name, here as in the keys of History's maps.
fn Problem.is_spell_of(self, apartment: Apartment, trouble: Trouble) -> Bool {
  claim result == @is_about(apartment, trouble)

  @trouble == trouble and @apartment.name == apartment.name
}

pub fn Problem.has_faded(self, date: Date) -> Bool {
  days_between(@last_seen, date) >= days_to_fade
}

// Whether a call about this symptom is about this problem, if no damage is waiting. Damage goes by
// the latest repair, if there has been one, whatever has been painted.
fn Problem.accepts_call(self, symptom: Symptom, date: Date) -> Bool {
  claim result == @is_unresolved(symptom, date)

  if symptom.is_damage() and @jobs.any(job => job.is_repair()) {
    return @jobs.any(job => job.is_repair() and days_between(job.date, date) <= days_to_show)
  }

  not @should_be_free_of(symptom, date) and not @is_quiet(date)
}

type FixKind = same_problem | follow_up | new_problem

// What a fix of this symptom is to this problem, if no damage is waiting. Unlike a call, it belongs
// to a quiet problem too, as its late job, unless all that was seen there has been dealt with.
fn Problem.judge_fix(self, symptom: Symptom, date: Date) -> FixKind {
  if @should_be_free_of(symptom, date) {
    return if @is_being_worked_on(date) { :follow_up } else { :new_problem }
  }

  is_finished = @is_quiet(date) and @symptoms.all(seen => @should_be_free_of(seen, date))
  if is_finished { :new_problem } else { :same_problem }
}

// A repair gets its time to work, whatever was tried before it.
fn Problem.should_be_free_of(self, symptom: Symptom, date: Date) -> Bool {
  @jobs.any(job => job.should_have_removed(symptom, date))
    and not @jobs.any(job => job.is_repair() and job.is_pending(symptom, date))
}

// There's been no call or job for a year.
fn Problem.is_quiet(self, date: Date) -> Bool {
  @has_faded(date) and @jobs.all(job => days_between(job.date, date) >= days_to_fade)
}

// Follow-ups don't count, or a job that's redone every three weeks would never be a new problem.
fn Problem.is_being_worked_on(self, date: Date) -> Bool {
  @jobs.any(job => not job.is_follow_up and days_between(job.date, date) <= days_to_follow_up)
}

// The jobs that didn't last, if this symptom is back.
fn Problem.jobs_undone_by(self, symptom: Symptom, date: Date) -> List<Job> {
  claim if not @is_unresolved(symptom, date) { identical(result[..], @failed_jobs(symptom, date)) }

  @jobs.filter(job => {
    days_between(job.date, date) <= days_to_last and not job.is_pending(symptom, date)
  })
}

fn Problem.undid_own_cause(self) -> Bool {
  claim result == any job in @undid { job.work is :own_cause }

  @undid.any(job => job.work is :own_cause)
}

// Every problem so far, oldest first. It has to be told of events in order of date.
pub type History {
  pub readonly problems: List<Problem>,
  newest: Map<(Text, Trouble), ProblemId> = Map(),  // By apartment and trouble.
  waits: Waits = Waits(),
}
  claim every (name, trouble), id in @newest {
    Int(id) < @problems.size and @problems[id].key() == (name, trouble)
  }
  claim every position, problem in @problems {
    @newest.get(problem.key()) is some(id)
      and position <= Int(id)
      and @problems[id].apartment == problem.apartment
  }
  claim every (name, symptom), wait in @waits.by_damage {
    symptom.is_damage()
      and Int(wait.problem) < @problems.size
      and @problems[wait.problem].key() == (name, symptom.trouble)
      and @problems[wait.problem].symptoms.has(symptom)
  }

pub fn History.new() -> History { History { problems: [] } }

// Whether damage that was first reported in this problem is still waiting for its fix.
pub fn History.has_unfixed_damage(self, id: ProblemId) -> Bool {
  claim result == @awaits_fix_for(id)

  problem = @problems[id]
  problem.symptoms.any(symptom => {
    symptom.is_damage() and @waits.problem_with(problem.apartment, symptom) == id
  })
}

// Returns the problem that the call is about.
pub fn History.note_call(
  edit self,
  date: Date,
  apartment: Apartment,
  symptom: Symptom,
) -> ProblemId {
  proved require @is_as_of(date)
  claim @is_as_of(date)
  claim @continues(old self) and @has(result, apartment, symptom.trouble)
  claim @has_news_only_of(result, old self) and @brings_back_for(result, old self)

  // These three are the whole rule. What follows from them is proved in `call_does_no_harm`.
  claim @has_filed_call(result, old self, apartment, symptom, date)
  claim @has_judged_jobs(result, old self, apartment, symptom, date)
  claim @has_started_wait(result, old self, apartment, symptom)

  id = @called_about(date, apartment, symptom) else @begin(date, apartment, symptom)
  @problems[id].last_seen = date
  _ = @problems[id].symptoms.push_unique(symptom)
  @waits.start(apartment, symptom, id)
  id
}

// The problem that a call belongs to, or none if it's a new one.
fn History.called_about(self, date: Date, apartment: Apartment, symptom: Symptom) -> ProblemId? {
  claim if result is some(id) { @has(id, apartment, symptom.trouble) }
  claim every position, _ in @problems {
    (result is some(id) and Int(id) == position) == @takes_call(position, apartment, symptom, date)
  }

  if @waits.problem_with(apartment, symptom) is some(waiting) { return waiting }
  latest = try @latest(apartment, symptom.trouble)
  goes_on = @problems[latest].accepts_call(symptom, date)
  if goes_on and not @problems[latest].has_faded(date) { return latest }

  // Other words for old damage are no new problem, and mustn't revive one that came and went since.
  if @waits.problem_covering(apartment, symptom) is some(waiting) { return waiting }
  if goes_on { latest } else { none }
}

// Returns the problem that the job was on. That's a new one if workers found it without a call.
pub fn History.note_fix(
  edit self,
  date: Date,
  apartment: Apartment,
  symptom: Symptom,
) -> ProblemId {
  proved require @is_as_of(date)
  claim @is_as_of(date)
  claim @continues(old self) and @has(result, apartment, symptom.trouble)
  claim @has_news_only_of(result, old self) and @brings_back_for(result, old self)

  // No job is said to have failed before it could have worked.
  claim if Int(result) >= old @problems.size {
    every job in @problems[result].undid { not job.needs_more_time(symptom, date) }
  }

  // A fix ends the wait of the damage that it names, or else of the other, and is then no new
  // problem. If both were waiting, the other still is, but no longer covers for this one.
  spec named = (old self).wait_for(apartment, symptom)
  spec other = (old self).other_wait(apartment, symptom)
  claim @wait_for(apartment, symptom) is none
  claim @other_wait(apartment, symptom)
    == if named is not none and other is some(wait) {
      Wait { ..wait, covers_twin: false }
    } else {
      none
    }

  claim if named is not none or other is not none { @problems.size == old @problems.size }

  // No wait in another apartment, or of another trouble, is touched.
  claim every home: Apartment, damage: Symptom {
    (home.name == apartment.name and damage.trouble == symptom.trouble and symptom.is_damage())
      or @wait_for(home, damage) == (old self).wait_for(home, damage)
  }

  // No job is lost.
  claim @problems[result].jobs.last() is some(job)
    and job.date == date
    and job.work == :fix(symptom)

  job = Job { date, work: :fix(symptom) }
  latest =
    @latest(apartment, symptom.trouble) else return @add_fix(@begin(date, apartment, symptom), job)
  if @waits.end(apartment, symptom) is some(waiting) {
    // An older problem has the job too, if the tenant has rung about it since the latest began.
    if waiting != latest and @problems[waiting].last_seen > @problems[latest].first_seen {
      _ = @add_fix(waiting, job)
    }

    return @add_fix(latest, job)
  }

  match @problems[latest].judge_fix(symptom, date) {
    :same_problem => @add_fix(latest, job)
    :follow_up => @add_fix(latest, Job { ..job, is_follow_up: true })
    :new_problem => @add_fix(@begin(date, apartment, symptom), job)
  }
}

// Returns the same problem.
fn History.add_fix(edit self, id: ProblemId, fix: Job) -> ProblemId {
  @problems[id].jobs.push(fix)
  id
}

// Records that a shared part's repair should put an end to these problems. Whether it lasts is
// judged by an apartment's latest problem of that trouble, so it's put down to those too.
pub fn History.note_repair(edit self, ids: Set<ProblemId>, date: Date, suspect: Suspect) {
  claim @continues(old self) and @problems.size == old @problems.size
  claim identical(@waits, old @waits)
  claim every position, problem in old @problems {
    @problems[position].last_seen == problem.last_seen
      and @problems[position].is_aside == problem.is_aside
  }

  // It's put down to no other problem, and to none that's aside.
  claim every position, problem in old @problems {
    identical(@problems[position], problem)
      or (not problem.is_aside and any id in ids {
        Int(id) == position or @is_latest(position, @problems[id].apartment, @problems[id].trouble)
      })
  }

  // However old the problem that it answers, the next call from there will find the repair.
  claim every id in ids {
    every position, problem in @problems {
      if @is_latest(position, @problems[id].apartment, @problems[id].trouble)
          and not problem.is_aside {
        problem.jobs.last() is some(job) and job.date == date and job.work is :repair(_)
      }
    }
  }

  repair = Job { date, work: :repair(suspect) }
  cured = @with_latest(ids)
  for id in cured {
    invariant every position, problem in old @problems {
      identical(@problems[position], problem)
        or (not problem.is_aside and any other in cured { Int(other) == position })
    }

    invariant every done in cured {
      _rest.has(done) or @problems[done].is_aside or @problems[done].jobs.last() == repair
    }

    if not @problems[id].is_aside { @problems[id].add_repair(repair) }
  }
}

// These problems, and for each the latest of its apartment and trouble.
fn History.with_latest(self, ids: Set<ProblemId>) -> Set<ProblemId> {
  claim every id in ids { result.has(@newest[@problems[id].key()]) }
  claim every found in result {
    ids.has(found) or any id in ids { found == @newest[@problems[id].key()] }
  }

  var all = copy ids
  for id in ids {
    problem = @problems[id]
    all.add(@latest(problem.apartment, problem.trouble) else panic("there's this one at least"))
  }

  all
}

// Records that this trouble had a cause in the apartment itself, which has been mended. Returns
// the latest problem that it's about, if there is one.
pub fn History.note_own_cause(
  edit self,
  date: Date,
  apartment: Apartment,
  trouble: Trouble,
) -> ProblemId? {
  claim match result {
    some(id) => @has(id, apartment, trouble)
    none => identical(self, old self)
  }

  claim @continues(old self) and @problems.size == old @problems.size
  claim identical(@waits, old @waits)
  claim every position, problem in old @problems {
    @problems[position].last_seen == problem.last_seen
      and (@problems[position].is_aside or not problem.is_aside)
  }

  // It leaves other apartments and other troubles alone.
  claim every position, problem in old @problems {
    if not problem.is_about(apartment, trouble) { identical(@problems[position], problem) }
  }

  // The day's first such row sets them all aside, unless the latest made an own-cause job fail.
  claim every newest, last in old @problems {
    if (old self).is_latest(newest, apartment, trouble) {
      every position, problem in old @problems {
        @problems[position].is_aside
          == (problem.is_aside
            or (problem.is_about(apartment, trouble)
              and not last.undid_own_cause()
              and not last.jobs.has(Job { date, work: :own_cause })))
      }
    }
  }

  latest = try @latest(apartment, trouble)
  job = Job { date, work: :own_cause }
  if @problems[latest].jobs.has(job) { return latest }

  // We don't believe it twice running.
  is_believed = not @problems[latest].undid_own_cause()
  for at, edit problem in @problems {
    invariant every position, was in old @problems {
      @problems[position].is_aside
        == (was.is_aside or (position < at and is_believed and was.is_about(apartment, trouble)))
    }

    if not problem.is_spell_of(apartment, trouble) { continue }
    problem.add_repair(job)
    if is_believed { problem.is_aside = true }
  }

  latest
}

fn Problem.add_repair(edit self, job: Job) {
  @forget_old_repairs(job.date)
  @jobs.push(job)
}

// A case that keeps reopening has every repair noted on all of its problems. Only the first, which
// may have ended the problem, and those that could still fail make any difference.
fn Problem.forget_old_repairs(edit self, date: Date) {
  first = @jobs.first()?.date else return
  @jobs.retain(job => {
    job.work is :fix(_) or job.date == first or days_between(job.date, date) <= days_to_last
  })
}

fn History.latest(self, apartment: Apartment, trouble: Trouble) -> ProblemId? {
  claim match result {
    some(id) => @has(id, apartment, trouble) and @is_latest(Int(id), apartment, trouble)
    none => every problem in @problems { not problem.is_about(apartment, trouble) }
  }

  try @newest.get((apartment.name, trouble))
}

fn History.begin(edit self, date: Date, apartment: Apartment, symptom: Symptom) -> ProblemId {
  problem = match @latest(apartment, symptom.trouble) {
    some(previous) => @problems[previous].relapse(date, symptom)
    none => Problem(date, apartment, symptom)
  }

  if problem.undid_own_cause() { @bring_back(apartment, symptom.trouble) }
  @problems.push(problem)
  id = ProblemId.at(@problems, @problems.size - 1)
  @newest[(apartment.name, symptom.trouble)] = id
  id
}

fn History.bring_back(edit self, apartment: Apartment, trouble: Trouble) {
  claim @problems.size == old @problems.size and every position, problem in old @problems {
    is_aside = problem.is_aside and not problem.is_about(apartment, trouble)
    identical(@problems[position], Problem { ..problem, is_aside })
  }

  for edit problem in @problems {
    if problem.is_spell_of(apartment, trouble) { problem.is_aside = false }
  }
}
