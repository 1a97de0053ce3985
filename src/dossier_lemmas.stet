// How counts and points change with time and news. The prover applies these where they fit.
part of dossier

// Older clues, more clues and fresher news can only add to a case.
proof fn fresh_count_grows(
  clues: [ProblemId],
  start: Int,
  history: History,
  more: [ProblemId],
  sooner: Int,
  later: History,
  date: Date,
) {
  require clues.is_prefix_of(more), sooner <= start
  require every id in clues {
    if history.counts(id, date) { later.counts(id, date) }
  }

  decreases more.size

  about fresh_count(clues, start, history, date), fresh_count(more, sooner, later, date)

  claim fresh_count(clues, start, history, date) <= fresh_count(more, sooner, later, date)

  if more.size > clues.size {
    fresh_count_grows(clues, start, history, more[..more.size - 1], sooner, later, date)
  } else if clues.size > 0 {
    rest = clues[..clues.size - 1]
    fresh_count_grows(rest, start, history, rest, sooner, later, date)
  }
}

// Neither waiting nor news of other problems makes a case.
pub proof fn Dossier.gains_nothing(
  self,
  earlier: History,
  sooner: Date,
  history: History,
  date: Date,
) {
  require days_between(sooner, date) >= 0, history.continues(earlier)
  require every id in @clues {
    Int(id) < earlier.problems.size
      and history.problems[id].last_seen == earlier.problems[id].last_seen
      and (history.problems[id].is_aside or not earlier.problems[id].is_aside)
  }

  about @has_enough(earlier, sooner), @has_enough(history, date)

  claim if @has_enough(history, date) { @has_enough(earlier, sooner) }

  prove every id in @clues[@answered..] {
    worth(@suspect, id, history, date) <= worth(@suspect, id, earlier, sooner)
  }

  prove total(@suspect, @clues[@answered..], history, date)
    <= total(@suspect, @clues[@answered..], earlier, sooner)
}
