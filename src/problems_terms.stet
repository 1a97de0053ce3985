// The terms that claims use to describe problems and their history. None of them runs.
part of problems

pub spec fn Problem.is_about(self, apartment: Apartment, trouble: Trouble) -> Bool {
  @apartment.name == apartment.name and @trouble == trouble
}

// What History's maps know it by.
spec fn Problem.key(self) -> (Text, Trouble) { (@apartment.name, @trouble) }

pub spec fn History.has(self, id: ProblemId, apartment: Apartment, trouble: Trouble) -> Bool {
  Int(id) < @problems.size and @problems[id].is_about(apartment, trouble)
}

pub spec fn History.is_latest(self, position: Int, apartment: Apartment, trouble: Trouble) -> Bool {
  every other, problem in @problems {
    if other >= position { problem.is_about(apartment, trouble) == (other == position) }
  }
}

// It has been told of nothing after this date.
pub spec fn History.is_as_of(self, date: Date) -> Bool {
  every problem in @problems { days_between(problem.last_seen, date) >= 0 }
}

// Whether the problem isn't aside, and had been seen in the year before this date or has been
// since.
pub spec fn History.counts(self, id: ProblemId, date: Date) -> Bool {
  Int(id) < @problems.size
    and not @problems[id].is_aside
    and days_between(@problems[id].last_seen, date) < 365
}

// No earlier problem has been dropped, made older, or moved to another apartment or trouble.
pub spec fn History.continues(self, earlier: History) -> Bool {
  @problems.size >= earlier.problems.size and every position, problem in earlier.problems {
    @problems[position].apartment == problem.apartment
      and @problems[position].trouble == problem.trouble
      and days_between(problem.last_seen, @problems[position].last_seen) >= 0
  }
}

// Nothing has been set aside. If this problem is new and made an own-cause job fail, the others of
// its apartment and trouble are back. Otherwise what was aside still is.
pub spec fn History.brings_back_for(self, id: ProblemId, earlier: History) -> Bool {
  Int(id) < @problems.size and every position, problem in @problems {
    problem.is_aside
      == (position < earlier.problems.size
        and earlier.problems[position].is_aside
        and not (Int(id) >= earlier.problems.size
          and @problems[id].undid_own_cause()
          and problem.is_about(@problems[id].apartment, @problems[id].trouble)))
  }
}

// No other problem has been added, or seen again.
pub spec fn History.has_news_only_of(self, id: ProblemId, earlier: History) -> Bool {
  every position, problem in @problems {
    position == Int(id)
      or (position < earlier.problems.size
        and problem.last_seen == earlier.problems[position].last_seen)
  }
}

// NOTES.md's rule for when a job should have ended a symptom, written without the program's table.
pub spec fn Job.should_have_ended(self, symptom: Symptom, date: Date) -> Bool {
  days = days_between(@date, date)
  match symptom {
    :stain | :peeling_paint | :mold => @work is :fix(:stain | :peeling_paint | :mold)
    :damp => days > 30
    :drip | :sewer_smell | :rusty_water | :stale_air | :condensation => days > 2
    :slow_drain | :backup | :gurgling | :low_pressure => days > 0
  }
}

// The job will end the symptom if it works, but it's too soon to tell.
pub spec fn Job.needs_more_time(self, symptom: Symptom, date: Date) -> Bool {
  (symptom is not :stain | :peeling_paint | :mold) and not @should_have_ended(symptom, date)
}

// The symptom is damage, and a repair was in the last 30 days.
pub spec fn Problem.excuses(self, symptom: Symptom, date: Date) -> Bool {
  (symptom is :stain | :peeling_paint | :mold) and any job in @jobs {
    (job.work is :repair(_) | :own_cause) and days_between(job.date, date) <= 30
  }
}

// It has had a repair, and the latest was more than 30 days before this date.
pub spec fn Problem.was_repaired_over_30_days_before(self, date: Date) -> Bool {
  (any job in @jobs { job.work is :repair(_) | :own_cause })
    and every job in @jobs { job.work is :fix(_) or days_between(job.date, date) > 30 }
}

pub spec fn Problem.should_have_ended(self, symptom: Symptom, date: Date) -> Bool {
  not @excuses(symptom, date)
    and (@was_repaired_over_30_days_before(date)
      or any job in @jobs { job.should_have_ended(symptom, date) })
    and every job in @jobs {
      job.work is :fix(_) or not job.needs_more_time(symptom, date)
    }
}

pub spec fn Problem.is_unresolved(self, symptom: Symptom, date: Date) -> Bool {
  is_remembered = days_between(@last_seen, date) < 365
    or any job in @jobs { days_between(job.date, date) < 365 }
  is_remembered and not @should_have_ended(symptom, date)
}

pub spec fn History.wait_for(self, apartment: Apartment, symptom: Symptom) -> Wait? {
  @waits.by_damage.get((apartment.name, symptom))
}

pub spec fn History.awaits_fix_for(self, id: ProblemId) -> Bool {
  any _, wait in @waits.by_damage { wait.problem == id }
}

// The wait of the apartment's peeling paint, for a stain, or the other way round.
spec fn History.other_wait(self, apartment: Apartment, symptom: Symptom) -> Wait? {
  match symptom {
    :stain => @wait_for(apartment, :peeling_paint)
    :peeling_paint => @wait_for(apartment, :stain)
    else => none
  }
}

// The problem whose waiting damage this symptom could be another word for.
pub spec fn History.cover_for(self, apartment: Apartment, symptom: Symptom) -> ProblemId? {
  wait = try @other_wait(apartment, symptom)
  if wait.covers_twin { wait.problem } else { none }
}

// A call about this symptom is taken to be about damage that's waiting for a fix.
pub spec fn History.is_old_damage(self, apartment: Apartment, symptom: Symptom) -> Bool {
  @wait_for(apartment, symptom) is not none or @cover_for(apartment, symptom) is not none
}

// The apartment's latest problem of this trouble is unresolved, and still counts as evidence.
spec fn History.is_ongoing(self, apartment: Apartment, symptom: Symptom, date: Date) -> Bool {
  any position, problem in @problems {
    @is_latest(position, apartment, symptom.trouble)
      and problem.is_unresolved(symptom, date)
      and days_between(problem.last_seen, date) < 365
  }
}

// NOTES.md's rule for whether a call belongs to the problem at this position.
pub spec fn History.takes_call(
  self,
  position: Int,
  apartment: Apartment,
  symptom: Symptom,
  date: Date,
) -> Bool {
  if @wait_for(apartment, symptom) is some(wait) { return Int(wait.problem) == position }
  if @cover_for(apartment, symptom) is some(id) and not @is_ongoing(apartment, symptom, date) {
    return Int(id) == position
  }

  0 <= position < @problems.size
    and @is_latest(position, apartment, symptom.trouble)
    and @problems[position].is_unresolved(symptom, date)
}

// The call is about an unresolved problem that still counts as evidence.
pub spec fn History.is_repeat_call(
  self,
  apartment: Apartment,
  symptom: Symptom,
  date: Date,
) -> Bool {
  any position, problem in @problems {
    @takes_call(position, apartment, symptom, date) and days_between(problem.last_seen, date) < 365
  }
}

pub spec fn History.excuses(self, apartment: Apartment, symptom: Symptom, date: Date) -> Bool {
  @is_old_damage(apartment, symptom) or any position, problem in @problems {
    @is_latest(position, apartment, symptom.trouble) and problem.excuses(symptom, date)
  }
}

// The call belongs to the problem that takes it, or else is a new one, which has had no job.
pub spec fn History.has_filed_call(
  self,
  id: ProblemId,
  earlier: History,
  apartment: Apartment,
  symptom: Symptom,
  date: Date,
) -> Bool {
  is_new = Int(id) >= earlier.problems.size
  @has(id, apartment, symptom.trouble)
    and @problems[id].last_seen == date
    and @problems.size == earlier.problems.size + Int(is_new)
    and (if is_new {
      @is_latest(Int(id), apartment, symptom.trouble) and @problems[id].jobs.is_empty()
    })
    and every position, _ in earlier.problems {
      (Int(id) == position) == earlier.takes_call(position, apartment, symptom, date)
    }
}

// If a job should have ended the symptom, those of the last 180 days have failed, if they've had
// their time. Otherwise none has.
spec fn Problem.failed_jobs(self, symptom: Symptom, date: Date) -> [Job] {
  if not @should_have_ended(symptom, date) { return [] }
  @jobs.filter(
    job => days_between(job.date, date) <= 180 and not job.needs_more_time(symptom, date)
  )
}

// Only a new problem fails any jobs, and they're those of the problem before it.
pub spec fn History.has_judged_jobs(
  self,
  id: ProblemId,
  earlier: History,
  apartment: Apartment,
  symptom: Symptom,
  date: Date,
) -> Bool {
  is_new = Int(id) >= earlier.problems.size
  is_first = every problem in earlier.problems { not problem.is_about(apartment, symptom.trouble) }
  Int(id) < @problems.size
    and earlier.problems.size <= @problems.size
    and (if is_first { @problems[id].undid.is_empty() })
    and every position, problem in earlier.problems {
      identical(@problems[position].jobs, problem.jobs)
        and identical(@problems[position].undid, problem.undid)
        and if is_new and earlier.is_latest(position, apartment, symptom.trouble) {
          identical(@problems[id].undid[..], problem.failed_jobs(symptom, date))
        }
    }
}

// Damage waits for a fix, in the problem where it's first reported. A call starts no other wait,
// and moves or ends none.
pub spec fn History.has_started_wait(
  self,
  id: ProblemId,
  earlier: History,
  apartment: Apartment,
  symptom: Symptom,
) -> Bool {
  every home: Apartment, damage: Symptom {
    is_named = home.name == apartment.name
      and damage == symptom
      and (symptom is :stain | :peeling_paint | :mold)
    was = earlier.wait_for(home, damage)
    @wait_for(home, damage) == if is_named and was is none { Wait { problem: id } } else { was }
  }
}
