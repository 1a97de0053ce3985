// How much problems count against a suspect, and how much is enough for a case.
import time { Date, days_between }
import ./building { Suspect }
import ./problems { Problem, days_to_fade }
import ./symptoms { Points }

pub const problems_for_case = 3
pub const points_for_case = 200

pub fn points(suspect: Suspect, problem: Problem, date: Date) -> Points {
  claim result == worth(suspect, problem, date)

  faded(suspect.weight(problem.apartment, problem.trouble), days_between(problem.last_seen, date))
}

pub spec fn worth(suspect: Suspect, problem: Problem, date: Date) -> Int {
  opaque
  weight = suspect.weight(problem.apartment, problem.trouble)
  weight_after(weight, days_between(problem.last_seen, date))
}

// Evidence only fades with time.
pub proof fn waiting_adds_nothing(suspect: Suspect, problem: Problem, sooner: Date, later: Date) {
  require days_between(sooner, later) >= 0

  about worth(suspect, problem, sooner), worth(suspect, problem, later)

  claim 0 <= worth(suspect, problem, later) <= worth(suspect, problem, sooner)
}

// README.md's rule, which is an even fade over a year. Part of a point counts as one.
pub spec fn weight_after(weight: Int, days: Int) -> Int {
  if days >= 365 { 0 } else { weight - weight * days / 365 }
}

// Fades evenly, and rounds up.
fn faded(weight: Points, days: Size) -> Points {
  claim result == weight_after(weight, days)
  claim result <= weight
  claim if days == 0 { result == weight }
  claim (result == 0) == (weight == 0 or days >= 365)

  if days >= days_to_fade { 0 } else { (weight * (days_to_fade - days)).ceil_div(days_to_fade) }
}

// `scores` has the points of each problem.
pub fn is_enough(scores: [Points]) -> Bool {
  claim result == (scores.size >= 3 and scores.sum() >= 200)

  scores.size >= problems_for_case and scores.sum() >= points_for_case
}

expect [0, 73, 364, 365].map(days => faded(100, days)) == [100, 80, 1, 0]
expect is_enough([100, 99, 1]) and not is_enough([100, 98, 1]) and not is_enough([100, 100])
