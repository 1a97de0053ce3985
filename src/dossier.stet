// The evidence against one suspect, and the cases that it has led to.
part dossier_terms, dossier_lemmas

import time { Date, days_between }
import ./building { Apartment, Suspect }
import ./evidence
import ./problems { History, Job, Problem, ProblemId }
import ./symptoms { Points, Trouble }

pub data Case { opened: Date, reopened: Date? = none }

// The fault that was repaired may be another suspect, which explained the case.
pub type Outcome = ruled_out | repaired(Suspect) | withdrawn(apartment: Text)
pub data Closure { date: Date, outcome: Outcome }

// What a repair put to rest, which comes back if that repair doesn't last. Later repairs that had
// nothing new to answer are listed with it.
type Settlement { repairs: List<Job>, answered_before: Size, case: Case? }

pub type Dossier {
  pub readonly suspect: Suspect,
  pub readonly clues: List<ProblemId> = [],  // Every problem that the suspect could have caused.
  answered: Size = 0,  // How many of the oldest clues a repair or an inspection has dealt with.
  settlements: List<Settlement> = [],  // Oldest first.
  pub readonly open_case: Case? = none,
  pub readonly closures: List<Closure> = [],
  last_ruled_out: Date? = none,
}
  // No problem is counted twice.
  claim every j in 0..@clues.size {
    every i in 0..j { @clues[i] < @clues[j] }
  }
  // Taking back a settlement only ever returns evidence.
  claim @answered <= @clues.size
  claim every j, later in @settlements {
    later.answered_before <= @answered
      and every i in 0..j { @settlements[i].answered_before <= later.answered_before }
  }

pub fn Dossier.new(suspect: Suspect) -> Dossier { Dossier { suspect } }

// The problems that are held against the suspect, oldest first. An open case keeps those that have
// faded since it was opened.
pub fn Dossier.evidence(self, history: History, date: Date) -> List<ProblemId> {
  claim every id in result { @clues.has(id) }
  claim every id in result { not history.problems[id].is_aside }
  claim every i in 1..result.size { result[i - 1] < result[i] }
  claim result.size == @evidence_count(history, date)
  claim result == @held(history, date)

  // However old the case, no problem that was seen in the last year is dropped for its age.
  claim if @is_as_of(date) {
    every id in @clues[@answered..] {
      if history.counts(id, date) { result.has(id) }
    }
  }

  claim if @open_case is not none and @has_grounds(history) { result.size >= 3 }

  @clues[@answered..].filter(id => @counts(history, id, date))
}

// Whether another fault's repair answers the evidence against this suspect. Some problem has to be
// at stake, as is so in any open case, and that fault has to account for each at least as well.
pub fn Dossier.is_answered_by(self, repaired: Suspect, history: History, date: Date) -> Bool {
  claim result
    == if @open_case is none {
      @is_watched_only_for(repaired, history, date)
    } else {
      @is_explained_by(repaired, history, date)
    }

  unanswered = @clues[@answered..]
  (@open_case is not none or unanswered.any(id => @is_at_stake(history, id, date)))
    and unanswered.all(
      id => not @is_at_stake(history, id, date) or @is_matched_by(repaired, history, id)
    )
}

// An open case stands on the problems that it holds. A watched suspect could also be accused again
// by a call about old damage.
fn Dossier.is_at_stake(self, history: History, id: ProblemId, date: Date) -> Bool {
  @counts(history, id, date) or (@open_case is none and could_count_again(history, id))
}

fn Dossier.is_matched_by(self, other: Suspect, history: History, id: ProblemId) -> Bool {
  other.weight(id.apartment, id.trouble) >= @suspect.weight(id.apartment, id.trouble)
}

// Whether the problem is neither aside nor too old. Waiting must never close a case or leave it
// short of problems, so while one is open, age is judged on the day that it opened.
fn Dossier.counts(self, history: History, id: ProblemId, date: Date) -> Bool {
  not id.is_aside and not id.has_faded(@open_case?.opened else date)
}

// However old the problem, a call about its unfixed damage would give it points.
fn could_count_again(history: History, id: ProblemId) -> Bool {
  not id.is_aside and history.has_unfixed_damage(id)
}

pub fn Dossier.scores(self, history: History, date: Date) -> List<Points> {
  claim if @open_case is none {
    result.sum() == total(@suspect, @clues[@answered..], history, date)
  }

  held = @evidence(history, date)
  prove if @open_case is none {
    total(@suspect, held, history, date) == total(@suspect, @clues[@answered..], history, date)
  }

  scores = held.map(id => evidence.points(@suspect, history.problems[id], date))
  prove if @open_case is none {
    every i, id in held { scores[i] == worth(@suspect, id, history, date) }
  }

  scores
}

// Takes in news of a problem, which may be a new one or one that it already has.
pub fn Dossier.consider(edit self, history: History, id: ProblemId, date: Date) {
  claim if (old self).is_fair(history) { @is_fair(history) }
  claim if (old self).has_grounds(history) { @has_grounds(history) }
  claim if old @open_case is not none { @open_case == old @open_case }
  claim if (old self).is_as_of(date) { @is_as_of(date) }
  claim identical(@suspect, old @suspect) and identical(@closures, old @closures)

  // A new problem is never overlooked, and one that it knows of adds nothing.
  spec count = history.problems.size
  claim if (old self).is_fair(history)
      and (old self).knows(history, if Int(id) == count - 1 { count - 1 } else { count }) {
    @knows(history, count)
  }

  claim if (old self).knows(history, count) and (old self).is_as_of(date) {
    @evidence_count(history, date) == (old self).evidence_count(history, date)
  }

  claim if (old self).knows(history, count) { @open_case?.reopened == (old @open_case)?.reopened }

  // Enough evidence always opens a case, and nothing less opens a new one.
  spec problem = history.problems[id]
  claim if @suspect.weight(problem.apartment, problem.trouble) > 0 {
    not @misses_a_case(history, date)
  } else {
    identical(self, old self)
  }

  claim if old @open_case is none and @open_case is some(case) and case.reopened is none {
    @has_enough(history, date) and case.opened == date
  }

  if @suspect.weight(id.apartment, id.trouble) == 0 { return }
  is_known = @clues.last() is some(newest) and id <= newest
  if not is_known {
    @clues.push(id)
    @revive_if_undone(history, id.undid, date)
  }

  if @open_case is none and evidence.is_enough(@scores(history, date)) {
    @open_case = Case { opened: date }
  }
}

// Takes back the oldest settlement whose repair has failed, and all those since.
fn Dossier.revive_if_undone(edit self, history: History, undone: [Job], date: Date) {
  if undone.is_empty() { return }
  oldest = @settlements.find_where(settlement => settlement.repairs.any(job => undone.has(job)))
    else return
  closed = @settlements[oldest..].first_where(settlement => settlement.case is not none)?.case
  @answered = @settlements[oldest].answered_before
  @settlements.truncate(oldest)
  if @open_case is none and closed is some(case) {
    @open_case = Case { ..case, reopened: date }

    // Some of its problems may have been set aside since it closed.
    if @has_too_few(history, date) { @open_case = none }
  }
}

// Withdraws an open case, if it can't do without what was just set aside with this problem.
pub fn Dossier.reconsider(edit self, history: History, id: ProblemId, date: Date) {
  spec problem = history.problems[id]
  spec is_withdrawn = old @open_case is not none
    and (old @suspect).weight(problem.apartment, problem.trouble) > 0
    and (old self).evidence_count(history, date) < 3
  claim @open_case == if is_withdrawn { none } else { old @open_case }

  // Its other problems still count.
  claim identical(self, Dossier { ..old self, open_case: @open_case, closures: @closures })
  claim if is_withdrawn and (old self).is_as_of(date) { not @has_enough(history, date) }

  if @open_case is not none
      and @suspect.weight(id.apartment, id.trouble) > 0
      and @has_too_few(history, date) {
    @close(date, :withdrawn(id.apartment.name))
  }
}

fn Dossier.has_too_few(self, history: History, date: Date) -> Bool {
  @evidence(history, date).size < evidence.problems_for_case
}

// The problems that repairing this fault should end. They include those that an earlier job
// answered, since the fault was there after all.
pub fn Dossier.cured_by_repair(self, history: History, date: Date) -> List<ProblemId> {
  claim every id in result { not history.problems[id].is_aside }

  @clues.filter(id => @counts(history, id, date) or could_count_again(history, id))
}

// Whether it was last ruled out between two of the problem's calls. A day's calls come first.
pub fn Dossier.was_ruled_out_during(self, problem: Problem) -> Bool {
  @last_ruled_out is some(date) and problem.first_seen <= date < problem.last_seen
}

// Puts the evidence so far to rest for good, and closes the case if there is one.
pub fn Dossier.rule_out(edit self, date: Date) {
  claim @is_at_rest_after(old self)

  @settlements.clear()
  @last_ruled_out = date
  @answered = @clues.size
  @close(date, :ruled_out)
}

// Puts the evidence so far to rest while the repair lasts, and closes the case if there is one.
pub fn Dossier.settle(edit self, date: Date, repaired: Suspect) {
  claim @is_at_rest_after(old self)

  repair = Job { date, work: :repair(repaired) }
  if @answered == @clues.size and not @settlements.is_empty() {
    @settlements[@settlements.size - 1].repairs.push(repair)
  } else {
    @settlements.push(Settlement {
      repairs: [repair],
      answered_before: @answered,
      case: @open_case,
    })
  }

  @answered = @clues.size
  @close(date, :repaired(repaired))
}

fn Dossier.close(edit self, date: Date, outcome: Outcome) {
  if @open_case.take() is not none { @closures.push(Closure { date, outcome }) }
}
