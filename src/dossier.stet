// The evidence against one suspect, and the cases that it has led to.
import time { Date }
import ./building { Suspect }
import ./evidence
import ./problems { History, ProblemId }
import ./symptoms { Points }

pub data Case { opened: Date }

pub type Dossier {
  pub readonly suspect: Suspect,
  pub readonly clues: List<ProblemId> = [],  // Every problem that the suspect could have caused.
  pub readonly open_case: Case? = none,
}
  // No problem is counted twice.
  claim every i in 1..@clues.size { @clues[i - 1] < @clues[i] }

pub fn Dossier.new(suspect: Suspect) -> Dossier { Dossier { suspect } }

// Every clue is a problem that the suspect could cause, in an apartment that it can reach.
pub spec fn Dossier.is_fair(self, history: History) -> Bool {
  every id in @clues {
    Int(id) < history.problems.size
      and @suspect.weight(history.problems[id].apartment, history.problems[id].trouble) > 0
  }
}

// The problems that are held against the suspect, oldest first. An open case keeps those that have
// faded since it was opened.
pub fn Dossier.evidence(self, history: History, date: Date) -> List<ProblemId> {
  claim every id in result { @clues.has(id) }

  since = @open_case?.opened else date
  @clues.filter(id => not id.has_faded(since))
}

pub fn Dossier.scores(self, history: History, date: Date) -> List<Points> {
  @evidence(history, date).map(id => evidence.points(@suspect, history.problems[id], date))
}

// Takes in news of a problem, which may be a new one or one that it already has.
pub fn Dossier.consider(edit self, history: History, id: ProblemId, date: Date) {
  claim if (old self).is_fair(history) { @is_fair(history) }
  claim if old @open_case is not none { @open_case == old @open_case }

  if @suspect.weight(id.apartment, id.trouble) == 0 { return }
  is_known = @clues.last() is some(newest) and id <= newest
  if not is_known { @clues.push(id) }
  @review(history, date)
}

fn Dossier.review(edit self, history: History, date: Date) {
  claim (@open_case is not none)
    == (old @open_case is not none or evidence.is_enough((old self).scores(history, date)))

  if @open_case is none and evidence.is_enough(@scores(history, date)) {
    @open_case = Case { opened: date }
  }
}
