// What follows from the rule for a call. Each claim here is about a harm, so that a change to the
// rule can't bring one back unnoticed.
part of problems

// It requires only what `History.note_call` claims, so it's true of every call.
pub proof fn call_does_no_harm(
  before: History,
  after: History,
  id: ProblemId,
  apartment: Apartment,
  symptom: Symptom,
  date: Date,
) {
  require after.has_filed_call(id, before, apartment, symptom, date)
  require after.has_judged_jobs(id, before, apartment, symptom, date)

  spec is_new = Int(id) >= before.problems.size

  // While nothing has been done about a problem, another call within the year adds no evidence.
  claim every position, problem in before.problems {
    if before.is_latest(position, apartment, symptom.trouble)
        and problem.jobs.is_empty()
        and days_between(problem.last_seen, date) < 365 {
      after.problems.size == before.problems.size
    }
  }

  // Damage that's reported within 30 days after a repair, or that's still waiting for its fix, is
  // no new problem and fails no job.
  claim if before.excuses(apartment, symptom, date) {
    after.problems.size == before.problems.size and every position, problem in before.problems {
      after.problems[position].undid == problem.undid
    }
  }

  // No job is said to have failed before it could have worked.
  claim if is_new {
    every job in after.problems[id].undid { not job.needs_more_time(symptom, date) }
  }

  // Whatever the symptom, a call over 30 days after the latest repair shows that it didn't last,
  // unless it's about damage that's waiting for a fix.
  claim every position, problem in before.problems {
    if before.is_latest(position, apartment, symptom.trouble)
        and problem.was_repaired_over_30_days_before(date)
        and not before.is_old_damage(apartment, symptom) {
      Int(id) == before.problems.size and every job in problem.jobs {
        if job.is_recent_repair(date) { after.problems[id].undid.has(job) }
      }
    }
  }

  // No call loses sight of a repair that could still fail.
  claim every position, problem in before.problems {
    if before.is_latest(position, apartment, symptom.trouble) {
      every job in problem.jobs {
        if job.is_recent_repair(date) {
          if is_new {
            after.problems[id].undid.has(job)
          } else {
            after.problems[position].jobs.has(job)
          }
        }
      }
    }
  }

  // If there was any problem before the new one, one of them was the latest.
  prove match before.newest.get((apartment.name, symptom.trouble)) {
    some(latest) => before.has(latest, apartment, symptom.trouble)
      and before.is_latest(Int(latest), apartment, symptom.trouble)
    none => every problem in before.problems { not problem.is_about(apartment, symptom.trouble) }
  }
}

spec fn Job.is_recent_repair(self, date: Date) -> Bool {
  (@work is :repair(_) | :own_cause) and days_between(@date, date) <= 180
}
