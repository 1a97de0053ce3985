// Which of the problems that are held against a suspect are shown, and which choose the visit. An
// open case also holds the problems that have faded, and those are only shown to make up three.
import time { Date }
import ./dossier { Dossier }
import ./evidence
import ./problems { History, Problem, ProblemId }
import ./symptoms { Points }

// A problem, with what it counts against a suspect today.
pub data Exhibit { id: ProblemId, problem: read Problem, points: Points, is_shown: Bool }

// One for each problem that's held against the dossier's suspect, in the order of their ids.
pub fn exhibits_of(dossier: Dossier, history: History, today: Date) -> List<Exhibit> {
  spec held = dossier.held(history, today)
  claim result.size == held.size and every at, id in held {
    result[at].id == id
      and identical(result[at].problem, history.problems[id])
      and result[at].points == evidence.worth(dossier.suspect, history.problems[id], today)
  }

  claim shows_enough(result) and shows_latest(result)

  var exhibits = dossier.evidence(history, today).map(id => {
    problem = history.problems[id]
    points = evidence.points(dossier.suspect, problem, today)
    Exhibit { id, problem, points, is_shown: points > 0 }
  })

  make_up_three(edit exhibits)
  exhibits
}

pub fn shown(exhibits: [Exhibit]) -> List<Exhibit> { exhibits.filter(exhibit => exhibit.is_shown) }

// The problems that choose the visit. Faded ones only do if none has points.
pub fn guides(exhibits: [Exhibit]) -> List<Exhibit> {
  claim if any exhibit in exhibits { exhibit.points > 0 } {
    every guide in result { guide.points > 0 }
  }

  unfaded = exhibits.filter(exhibit => exhibit.points > 0)
  if unfaded.is_empty() { shown(exhibits) } else { unfaded }
}

// As many are shown as have points, or three if that's more and there are three to show.
pub spec fn shows_enough(exhibits: [Exhibit]) -> Bool {
  exhibits.count(exhibit => exhibit.is_shown)
    == max(exhibits.count(exhibit => exhibit.points > 0), min(exhibits.size, 3))
}

// Those that are left out have no points, and each faded one that's shown was seen after them, or
// on the same day and is later in the table.
pub spec fn shows_latest(exhibits: [Exhibit]) -> Bool {
  every i, hidden in exhibits {
    hidden.is_shown
      or (hidden.points == 0 and every j, shown in exhibits {
        if shown.is_shown and shown.points == 0 {
          (hidden.problem.last_seen, i) < (shown.problem.last_seen, j)
        }
      })
  }
}

// Shows the faded problems that were seen last, while there are fewer than a case needs. Only an
// open case holds any.
fn make_up_three(edit exhibits: List<Exhibit>) {
  proved require every exhibit in exhibits { exhibit.is_shown == (exhibit.points > 0) }
  claim exhibits.size == old exhibits.size and every at, was in old exhibits {
    exhibits[at].id == was.id
      and identical(exhibits[at].problem, was.problem)
      and exhibits[at].points == was.points
  }

  spec unfaded = (old exhibits).count(exhibit => exhibit.points > 0)
  claim exhibits.count(exhibit => exhibit.points > 0) == unfaded
  claim exhibits.count(exhibit => exhibit.is_shown) == max(unfaded, min(exhibits.size, 3))
  claim shows_latest(exhibits)

  while exhibits.count(exhibit => exhibit.is_shown) < evidence.problems_for_case {
    invariant unfaded <= exhibits.count(exhibit => exhibit.is_shown) <= max(unfaded, 3)

    at = latest_hidden(exhibits) else return
    exhibits[at].is_shown = true
  }
}

// On a tie, it's the later in the table.
fn latest_hidden(exhibits: [Exhibit]) -> Size? {
  claim if result is some(at) { at < exhibits.size and not exhibits[at].is_shown }
  claim every i, exhibit in exhibits {
    exhibit.is_shown
      or (result is some(at)
        and (exhibit.problem.last_seen, i) <= (exhibits[at].problem.last_seen, at))
  }

  var latest: Size? = none
  for at, exhibit in exhibits {
    if exhibit.is_shown { continue }
    if latest is some(best) and exhibits[best].problem.last_seen > exhibit.problem.last_seen {
      continue
    }

    latest = at
  }

  latest
}
