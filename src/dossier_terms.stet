// The terms that claims use to describe a dossier. None of them runs.
part of dossier

// Every clue is a problem that the suspect could cause, in an apartment that it can reach.
pub spec fn Dossier.is_fair(self, history: History) -> Bool {
  every id in @clues {
    Int(id) < history.problems.size
      and @suspect.weight(history.problems[id].apartment, history.problems[id].trouble) > 0
  }
}

// Of the first `count` problems, none that the suspect could have caused has been overlooked.
pub spec fn Dossier.knows(self, history: History, count: Int) -> Bool {
  every position, problem in history.problems {
    if position < count and @suspect.weight(problem.apartment, problem.trouble) > 0 {
      any id in @clues { Int(id) == position }
    }
  }
}

// None of its cases was opened after this date.
pub spec fn Dossier.is_as_of(self, date: Date) -> Bool {
  is_opened_by(@open_case, date)
    and every settlement in @settlements { is_opened_by(settlement.case, date) }
}

spec fn is_opened_by(case: Case?, date: Date) -> Bool {
  if case is some(found) { days_between(found.opened, date) >= 0 }
}

// How many of the clues from `start` on were fresh on that date, and aren't aside.
spec fn fresh_count(clues: [ProblemId], start: Int, history: History, date: Date) -> Int {
  range_list(0, clues.size).count(i => i >= start and history.counts(clues[i], date))
}

// An open case has three problems.
pub spec fn Dossier.has_grounds(self, history: History) -> Bool {
  if @open_case is some(case) { fresh_count(@clues, @answered, history, case.opened) >= 3 }
}

// It has the same clues as before, but none is held against the suspect, and it has no open case.
pub spec fn Dossier.is_at_rest_after(self, earlier: Dossier) -> Bool {
  @open_case is none
    and @answered == @clues.size
    and @clues == earlier.clues
    and identical(@suspect, earlier.suspect)
    and every day: Date {
      if earlier.is_as_of(day) { @is_as_of(day) }
    }
}

// The problems that are held against the suspect.
pub spec fn Dossier.held(self, history: History, date: Date) -> [ProblemId] {
  @clues[@answered..].filter(id => history.counts(id, @open_case?.opened else date))
}

// The other fault could have caused each problem that's held against this one, at least as well.
pub spec fn Dossier.is_explained_by(self, other: Suspect, history: History, date: Date) -> Bool {
  every id in @clues[@answered..] {
    if history.counts(id, @open_case?.opened else date) {
      other.weight(history.problems[id].apartment, history.problems[id].trouble)
        >= @suspect.weight(history.problems[id].apartment, history.problems[id].trouble)
    }
  }
}

// It has no case, and has problems with points or unfixed damage. The other fault could have caused
// each of those, at least as well.
pub spec fn Dossier.is_watched_only_for(
  self,
  other: Suspect,
  history: History,
  date: Date,
) -> Bool {
  @open_case is none
    and (any id in @clues[@answered..] { could_accuse(id, history, date) })
    and every id in @clues[@answered..] {
      if could_accuse(id, history, date) {
        other.weight(history.problems[id].apartment, history.problems[id].trouble)
          >= @suspect.weight(history.problems[id].apartment, history.problems[id].trouble)
      }
    }
}

// The problem has points, or has damage that a call could give points to.
spec fn could_accuse(id: ProblemId, history: History, date: Date) -> Bool {
  history.counts(id, date)
    or (Int(id) < history.problems.size
      and not history.problems[id].is_aside
      and history.awaits_fix_for(id))
}

pub spec fn Dossier.evidence_count(self, history: History, date: Date) -> Int {
  fresh_count(@clues, @answered, history, @open_case?.opened else date)
}

spec fn worth(suspect: Suspect, id: ProblemId, history: History, date: Date) -> Int {
  if history.counts(id, date) { evidence.worth(suspect, history.problems[id], date) } else { 0 }
}

spec fn total(suspect: Suspect, ids: [ProblemId], history: History, date: Date) -> Int {
  ids.sum(id => worth(suspect, id, history, date))
}

// README.md's threshold for a case.
pub spec fn Dossier.has_enough(self, history: History, date: Date) -> Bool {
  fresh_count(@clues, @answered, history, date) >= 3
    and total(@suspect, @clues[@answered..], history, date) >= 200
}

pub spec fn Dossier.misses_a_case(self, history: History, date: Date) -> Bool {
  @open_case is none and @has_enough(history, date)
}
