// Ranks the suspects that have evidence against them, and groups those that are rival explanations
// of the same problems, so that one hidden fault is one item for a supervisor.
import time { Date }
import ./attempts { Attempts }
import ./building { Suspect }
import ./casebook { Casebook }
import ./dossier { Case, Dossier }
import ./evidence
import ./inspection { Exhibit, Route }
import ./problems { History, ProblemId }

pub data Lead {
  suspect: Suspect,
  case: Case?,
  exhibits: List<Exhibit>,  // Every problem that's held against it, shown or not.
  ids: Set<ProblemId>,      // Those that are shown, which are all that's counted.
}

// The rivals explain no problem that the likeliest suspect doesn't.
pub data Group { likeliest: Lead, rivals: List<Lead> = [] }

pub fn Lead.points(self) -> Int { @exhibits.sum(exhibit => exhibit.points) }

pub fn Lead.route(self, attempts: Attempts, today: Date) -> Route {
  inspection.route(@suspect, @exhibits, attempts, today)
}

fn Lead.is_rival_of(self, likelier: Lead) -> Bool { likelier.ids.has_all(@ids) }

// It has the dossier's case, lists each of its problems once, and counts those that are shown.
spec fn Lead.presents(self, dossier: Dossier, history: History, today: Date) -> Bool {
  identical(@suspect, dossier.suspect)
    and @case == dossier.open_case
    and @exhibits.size == dossier.evidence_count(history, today)
    and @ids.size == @exhibits.count(exhibit => exhibit.is_shown)
    and @ids.size == max(@exhibits.count(exhibit => exhibit.points > 0), min(@exhibits.size, 3))
}

// The suspect could have caused each problem that's shown against it, and none of them is aside.
spec fn Lead.is_fair(self) -> Bool {
  inspection.could_cause_all(@suspect, @exhibits)
    and every exhibit in @exhibits { not exhibit.problem.is_aside }
}

pub spec fn Group.is_fair(self) -> Bool {
  @likeliest.is_fair() and every rival in @rivals { rival.is_fair() }
}

// Its number of problems is the number that are shown. That's at least three if it has a case.
spec fn Lead.shows_grounds(self) -> Bool {
  @ids.size == @exhibits.count(exhibit => exhibit.is_shown)
    and @ids.size >= (if @case is none { 1 } else { 3 })
    and shows_latest(@exhibits)
}

pub spec fn Group.shows_grounds(self) -> Bool {
  @likeliest.shows_grounds() and every rival in @rivals { rival.shows_grounds() }
}

// Whether it's the likeliest suspect of a group that has a case, or one of that group's rivals.
pub spec fn is_among_cases(
  groups: [Group],
  dossier: Dossier,
  history: History,
  today: Date,
) -> Bool {
  any group in groups {
    group.likeliest.case is not none
      and (group.likeliest.presents(dossier, history, today)
        or any rival in group.rivals { rival.presents(dossier, history, today) })
  }
}

spec fn Lead.shows_no_more_than(self, other: Lead) -> Bool {
  every id in @ids { other.ids.has(id) }
}

spec fn Group.has(self, lead: Lead) -> Bool {
  identical(@likeliest, lead) or any rival in @rivals { identical(rival, lead) }
}

// The strongest come first. A suspect with an open case is only ever grouped under another that has
// one, so that no case is hidden among the suspects that are just being watched.
pub fn groups(book: Casebook, today: Date) -> List<Group> {
  claim every dossier in book.dossiers {
    if dossier.open_case is not none { is_among_cases(result, dossier, book.history, today) }
  }

  claim every group in result { group.is_fair() and group.shows_grounds() }

  // No part is offered as another cause of problems that it has nothing to do with.
  claim every group in result {
    every rival in group.rivals { rival.shows_no_more_than(group.likeliest) }
  }

  var grouped = List<Group>()
  leads = ranked(book, today)
  spec all = leads
  for at, lead in take leads {
    invariant if at < all.size and all[at].case is not none {
      every group in grouped { group.likeliest.case is not none }
    }

    invariant every done in all[..at] {
      if done.case is not none {
        any group in grouped { group.likeliest.case is not none and group.has(done) }
      }
    }

    match grouped.find_where(group => lead.is_rival_of(group.likeliest)) {
      some(position) => grouped[position].rivals.push(lead)
      none => grouped.push(Group { likeliest: lead })
    }
  }

  grouped
}

// Of two parts with equal evidence, the smaller is likelier, since fewer of its tenants are silent.
fn ranked(book: Casebook, today: Date) -> List<Lead> {
  claim every dossier in book.dossiers {
    if dossier.open_case is not none {
      any lead in result { lead.presents(dossier, book.history, today) }
    }
  }

  claim every i in 1..result.size { result[i].case is none or result[i - 1].case is not none }
  claim every lead in result { lead.is_fair() and lead.shows_grounds() }

  book.dossiers
    .map(dossier => lead_from(dossier, book.history, today))
    .filter(lead => not lead.exhibits.is_empty())
    .sorted_by(
      lead => (lead.case is none, -lead.points(), -lead.ids.size, lead.suspect.part.serves.size)
    )
}

fn lead_from(dossier: Dossier, history: History, today: Date) -> Lead {
  claim result.presents(dossier, history, today)
  claim if dossier.is_fair(history) { result.is_fair() }

  // Each problem that's held is there with its points, and is counted just if it's shown.
  spec held = dossier.held(history, today)
  claim result.exhibits.size == held.size and every at, id in held {
    identical(result.exhibits[at].problem, history.problems[id])
      and result.exhibits[at].points == evidence.worth(dossier.suspect, history.problems[id], today)
      and result.ids.has(id) == result.exhibits[at].is_shown
  }

  claim shows_latest(result.exhibits)

  ids = dossier.evidence(history, today)
  var exhibits = ids.map(id => {
    problem = history.problems[id]
    points = evidence.points(dossier.suspect, problem, today)
    Exhibit { problem, points, is_shown: points > 0 }
  })

  make_up_three(edit exhibits)
  Lead {
    suspect: dossier.suspect,
    case: dossier.open_case,
    ids: shown_ids(ids, exhibits),
    exhibits,
  }
}

// Those that are left out have no points, and each faded one that's shown was seen after them, or
// on the same day and is later in the table.
spec fn shows_latest(exhibits: [Exhibit]) -> Bool {
  every i, hidden in exhibits {
    hidden.is_shown
      or (hidden.points == 0 and every j, shown in exhibits {
        if shown.is_shown and shown.points == 0 {
          (hidden.problem.last_seen, i) < (shown.problem.last_seen, j)
        }
      })
  }
}

// Shows the faded problems that were seen last, while there are fewer than a case needs. Only an
// open case holds any.
fn make_up_three(edit exhibits: List<Exhibit>) {
  proved require every exhibit in exhibits { exhibit.is_shown == (exhibit.points > 0) }
  claim exhibits.size == old exhibits.size and every at, was in old exhibits {
    identical(exhibits[at].problem, was.problem) and exhibits[at].points == was.points
  }

  spec unfaded = (old exhibits).count(exhibit => exhibit.points > 0)
  claim exhibits.count(exhibit => exhibit.points > 0) == unfaded
  claim exhibits.count(exhibit => exhibit.is_shown) == max(unfaded, min(exhibits.size, 3))
  claim shows_latest(exhibits)

  while exhibits.count(exhibit => exhibit.is_shown) < evidence.problems_for_case {
    invariant unfaded <= exhibits.count(exhibit => exhibit.is_shown) <= max(unfaded, 3)

    at = latest_hidden(exhibits) else return
    exhibits[at].is_shown = true
  }
}

// On a tie, it's the later in the table.
fn latest_hidden(exhibits: [Exhibit]) -> Size? {
  claim if result is some(at) { at < exhibits.size and not exhibits[at].is_shown }
  claim every i, exhibit in exhibits {
    exhibit.is_shown
      or (result is some(at)
        and (exhibit.problem.last_seen, i) <= (exhibits[at].problem.last_seen, at))
  }

  var latest: Size? = none
  for at, exhibit in exhibits {
    if exhibit.is_shown { continue }
    if latest is some(best) and exhibits[best].problem.last_seen > exhibit.problem.last_seen {
      continue
    }

    latest = at
  }

  latest
}

// Each id has an exhibit at its position.
fn shown_ids(ids: [ProblemId], exhibits: [Exhibit]) -> Set<ProblemId> {
  proved require ids.size == exhibits.size and every j in 0..ids.size {
    every i in 0..j { ids[i] < ids[j] }
  }

  claim result.size == exhibits.count(exhibit => exhibit.is_shown)
  claim every at, id in ids { result.has(id) == exhibits[at].is_shown }

  var shown = Set<ProblemId>()
  for at, id in ids {
    invariant every i, other in ids { shown.has(other) == (i < at and exhibits[i].is_shown) }

    if exhibits[at].is_shown { shown.add(id) }
  }

  shown
}
