// Plays a building's events in order, to find what's known against each suspect on a given day.
import time { Date, days_between }
import ./attempts { Attempts }
import ./building { Apartment, Building, Suspect }
import ./dossier { Dossier }
import ./events { Event }
import ./problems { History, Problem, ProblemId }
import ./symptoms { Trouble }

pub type Casebook {
  pub readonly history: History,
  pub readonly dossiers: List<Dossier>,
  pub readonly attempts: Attempts = Attempts(),
}
  // A part is blamed only for symptoms it could cause in apartments it can reach.
  claim every dossier in @dossiers { dossier.is_fair(@history) }
  // And none of those is overlooked.
  claim every dossier in @dossiers { dossier.knows(@history, @history.problems.size) }
  // No case is ever open on fewer than three problems, even one that has faded or been reopened.
  claim every dossier in @dossiers { dossier.has_grounds(@history) }

// The events may be in any order. Those after `today` are left out.
pub fn replay(building: Building, take log: List<Event>, today: Date) -> Casebook {
  // Whatever the log, every suspect with three problems and 200 points has an open case.
  claim not result.misses_a_case(today)
  claim result.is_as_of(today)

  // No call up to today is lost.
  claim every event in old log {
    if event.date <= today { has_heard(result.history, event) }
  }

  var book = Casebook {
    history: History(),
    dossiers: building.suspects().map(suspect => Dossier(suspect)),
  }

  ordered = events.in_order(log)
  for at, event in ordered {
    invariant if at < ordered.size { book.is_as_of(ordered[at].date) }

    invariant if at < ordered.size { not book.misses_a_case(ordered[at].date) }
    invariant not book.misses_a_case(today)
    invariant book.is_as_of(today)
    invariant every done in ordered[..at] {
      if done.date <= today { has_heard(book.history, done) }
    }

    if event.date <= today { book.apply(event) }
  }

  book
}

// Whether the tenant has rung again since every possible cause was ruled out, and has had no job.
pub fn Casebook.has_no_suspect_left(self, problem: Problem, today: Date) -> Bool {
  if not problem.jobs.is_empty() or problem.has_faded(today) { return false }
  var has_had_suspect = false
  for dossier in @dossiers {
    if dossier.suspect.weight(problem.apartment, problem.trouble) == 0 { continue }
    if not dossier.was_ruled_out_during(problem) { return false }
    has_had_suspect = true
  }

  has_had_suspect
}

spec fn has_heard(history: History, event: Event) -> Bool {
  if event.action is :reported(apartment, symptom) {
    any problem in history.problems {
      problem.is_about(apartment, symptom.trouble)
        and days_between(event.date, problem.last_seen) >= 0
    }
  }
}

spec fn Casebook.misses_a_case(self, date: Date) -> Bool {
  any dossier in @dossiers { dossier.misses_a_case(@history, date) }
}

spec fn Casebook.is_as_of(self, date: Date) -> Bool {
  @history.is_as_of(date) and every dossier in @dossiers { dossier.is_as_of(date) }
}

fn Casebook.apply(edit self, event: Event) {
  proved require @is_as_of(event.date)
  claim @is_as_of(event.date)
  claim @history.continues(old @history) and has_heard(@history, event)
  claim if not (old self).misses_a_case(event.date) { not @misses_a_case(event.date) }

  // Another call about an unresolved problem changes no suspect's number of problems.
  claim if event.action is :reported(apartment, symptom)
      and (old @history).is_repeat_call(apartment, symptom, event.date) {
    every i, dossier in old @dossiers {
      @dossiers[i].evidence_count(@history, event.date)
        == dossier.evidence_count(old @history, event.date)
    }
  }

  // A call about damage that's waiting for its fix, or just after a repair, reopens no case.
  claim if event.action is :reported(apartment, symptom)
      and (old @history).excuses(apartment, symptom, event.date) {
    none_reopen(old @dossiers, @dossiers)
  }

  // Fixing a symptom never closes a case, and nor does a call.
  claim if event.action is :fixed(_, _) | :reported(_, _) { stay_open(old @dossiers, @dossiers) }

  // A visit that came to nothing changes no problem, no evidence and no case.
  claim if event.action is :no_access(_) | :nothing_found(_, _) {
    identical(@history, old @history) and identical(@dossiers, old @dossiers)
  }

  // No part's repair is put down to a problem that's aside.
  claim if event.action is :repaired(_) { leaves_aside_alone(old @history, @history) }

  // Any other row leaves a case as it was, unless it's about that case's cause, or leaves it with
  // fewer than three problems.
  claim @dossiers.size == old @dossiers.size and every i, dossier in old @dossiers {
    dossier.open_case is none
      or @dossiers[i].open_case == dossier.open_case
      or may_close(event, dossier, old @history, @history)
  }

  // The repair of a fault, or ruling it out, always closes its case.
  claim if event.action is :repaired(suspect) | :ruled_out(suspect) {
    any dossier in @dossiers { dossier.suspect == suspect and dossier.open_case is none }
  }

  // So does the repair of another fault that explains all of it.
  claim if event.action is :repaired(suspect) {
    every i, dossier in old @dossiers {
      if dossier.is_explained_by(suspect, old @history, event.date) {
        @dossiers[i].open_case is none
      }
    }
  }

  match event.action {
    :reported(apartment, symptom) => {
      id = @history.note_call(event.date, apartment, symptom)
      tell_all(edit @dossiers, @history, id, event.date)
    }
    :fixed(apartment, symptom) => {
      id = @history.note_fix(event.date, apartment, symptom)
      tell_all(edit @dossiers, @history, id, event.date)
    }
    :own_cause(apartment, symptom) => @set_aside(apartment, symptom.trouble, event.date)
    :no_access(apartment) => @attempts.note_no_access(event.date, apartment)
    :nothing_found(apartment, part) => @attempts.note_nothing_found(event.date, apartment, part)
    :ruled_out(suspect) => @dossiers[@position_of(suspect)].rule_out(event.date)
    :repaired(suspect) => @repair(suspect, event.date)
  }
}

spec fn may_close(event: Event, dossier: Dossier, history: History, after: History) -> Bool {
  match event.action {
    :reported(_, _) | :fixed(_, _) | :no_access(_) | :nothing_found(_, _) => false
    :own_cause(_, _) => dossier.evidence_count(after, event.date) < 3
    :ruled_out(suspect) => suspect == dossier.suspect
    :repaired(suspect) =>
      suspect == dossier.suspect or dossier.is_explained_by(suspect, history, event.date)
  }
}

spec fn leaves_aside_alone(before: History, after: History) -> Bool {
  after.problems.size == before.problems.size and every position, problem in before.problems {
    if problem.is_aside { identical(after.problems[position], problem) }
  }
}

spec fn stay_open(before: [Dossier], after: [Dossier]) -> Bool {
  after.size == before.size and every i, dossier in before {
    if dossier.open_case is not none { after[i].open_case == dossier.open_case }
  }
}

spec fn none_reopen(before: [Dossier], after: [Dossier]) -> Bool {
  after.size == before.size
    and every i, dossier in before { after[i].open_case?.reopened == dossier.open_case?.reopened }
}

fn tell_all(edit dossiers: List<Dossier>, history: History, id: ProblemId, date: Date) {
  spec count = history.problems.size
  proved require every dossier in dossiers {
    dossier.is_fair(history)
      and dossier.has_grounds(history)
      and dossier.is_as_of(date)
      and dossier.knows(history, if Int(id) == count - 1 { count - 1 } else { count })
  }

  claim every dossier in dossiers {
    dossier.is_fair(history)
      and dossier.has_grounds(history)
      and dossier.is_as_of(date)
      and dossier.knows(history, count)
  }

  claim stay_open(old dossiers, dossiers)
  spec problem = history.problems[id]
  claim every i, dossier in old dossiers {
    if dossier.suspect.weight(problem.apartment, problem.trouble) > 0 {
      not dossiers[i].misses_a_case(history, date)
    } else {
      identical(dossiers[i], dossier)
    }
  }

  claim every i, dossier in old dossiers {
    if dossier.knows(history, count) {
      dossiers[i].evidence_count(history, date) == dossier.evidence_count(history, date)
        and dossiers[i].open_case?.reopened == dossier.open_case?.reopened
    }
  }

  for edit dossier in dossiers { dossier.consider(history, id, date) }
}

// Records a cause in the apartment itself, and withdraws the cases that rested on it.
fn Casebook.set_aside(edit self, apartment: Apartment, trouble: Trouble, date: Date) {
  proved require @is_as_of(date)
  claim @is_as_of(date) and @history.continues(old @history)
  claim if not (old self).misses_a_case(date) { not @misses_a_case(date) }
  claim @dossiers.size == old @dossiers.size and every i, dossier in old @dossiers {
    @dossiers[i].open_case
      == if dossier.evidence_count(@history, date) < 3 { none } else { dossier.open_case }
  }

  id = @history.note_own_cause(date, apartment, trouble) else return
  for edit dossier in @dossiers { dossier.reconsider(@history, id, date) }
}

// Puts the suspect's evidence to rest, and that of each rival that the repair answers.
fn Casebook.repair(edit self, suspect: Suspect, date: Date) {
  claim any dossier in @dossiers { dossier.suspect == suspect and dossier.open_case is none }
  claim @dossiers.size == old @dossiers.size and every i, dossier in old @dossiers {
    @dossiers[i].open_case == dossier.open_case
      or dossier.suspect == suspect
      or dossier.is_explained_by(suspect, old @history, date)
  }

  claim every i, dossier in old @dossiers {
    if dossier.is_explained_by(suspect, old @history, date) { @dossiers[i].open_case is none }
  }

  claim if not (old self).misses_a_case(date) { not @misses_a_case(date) }
  claim leaves_aside_alone(old @history, @history)

  // No suspect is left under watch on nothing but problems that the repair explains.
  claim every dossier in @dossiers { not dossier.is_watched_only_for(suspect, old @history, date) }

  // Any other that's only watched keeps its evidence, and none gets a line in CLOSED CASES.
  claim every i, dossier in old @dossiers {
    if dossier.open_case is none {
      identical(@dossiers[i].closures, dossier.closures)
        and (identical(@dossiers[i], dossier)
          or dossier.suspect == suspect
          or dossier.is_watched_only_for(suspect, old @history, date))
    }
  }

  own = @position_of(suspect)
  var cured = Set.of(@dossiers[own].cured_by_repair(@history, date))
  @dossiers[own].settle(date, suspect)
  for position, edit rival in @dossiers {
    // Each rival is judged as it stood before the repair.
    prove position == own or identical(rival, (old @dossiers)[position])
    if not rival.is_answered_by(suspect, @history, date) { continue }

    // A rival's case may hold problems that have faded for the repaired fault.
    cured.extend(rival.evidence(@history, date))
    rival.settle(date, suspect)
  }

  // A dossier that's been put to rest can't be missing a case.
  prove if not (old self).misses_a_case(date) { not @misses_a_case(date) }
  @history.note_repair(cured, date, suspect)
}

fn Casebook.position_of(self, suspect: Suspect) -> Size {
  @dossiers.find_where(dossier => dossier.suspect == suspect)
    else panic("the log was read for this building")
}
