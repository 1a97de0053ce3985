// Ranks the suspects that have evidence against them, and groups those that are rival explanations
// of the same problems, so that one hidden fault is one item for a supervisor.
import time { Date }
import ./attempts { Attempts }
import ./building { Suspect }
import ./casebook { Casebook }
import ./dossier { Case, Dossier }
import ./evidence
import ./inspection { Exhibit, Route }
import ./problems { History, ProblemId }

pub data Lead {
  suspect: Suspect,
  case: Case?,
  exhibits: List<Exhibit>,    // Every problem that's held against it, faded or not.
  ids: Set<ProblemId>,        // Those that are still worth a point, which are all that's counted.
  faded_ids: Set<ProblemId>,  // The rest.
}

// The rivals explain no problem that the likeliest suspect doesn't.
pub data Group { likeliest: Lead, rivals: List<Lead> = [] }

pub fn Lead.points(self) -> Int { @exhibits.sum(exhibit => exhibit.points) }

pub fn Lead.route(self, attempts: Attempts, today: Date) -> Route {
  inspection.route(@suspect, @exhibits, attempts, today)
}

// A case whose problems have all faded explains nothing, and so would fit under any other. But a
// part mustn't be offered as the cause of trouble that it has nothing to do with.
fn Lead.is_rival_of(self, likelier: Lead) -> Bool {
  claim if result { @shares_a_problem_with(likelier) }

  if @ids.is_empty() {
    return likelier.ids.is_empty() and likelier.faded_ids.has_any(@faded_ids)
  }

  likelier.ids.has_all(@ids)
}

// It has the dossier's case, lists each of its problems once, and counts those that have points.
spec fn Lead.presents(self, dossier: Dossier, history: History, today: Date) -> Bool {
  identical(@suspect, dossier.suspect)
    and @case == dossier.open_case
    and @exhibits.size == dossier.evidence_count(history, today)
    and @ids.size + @faded_ids.size == @exhibits.size
    and @ids.size == @exhibits.count(exhibit => exhibit.points > 0)
}

// The suspect could have caused each problem that's shown against it, and none of them is aside.
spec fn Lead.is_fair(self) -> Bool {
  inspection.could_cause_all(@suspect, @exhibits)
    and every exhibit in @exhibits { not exhibit.problem.is_aside }
}

pub spec fn Group.is_fair(self) -> Bool {
  @likeliest.is_fair() and every rival in @rivals { rival.is_fair() }
}

// If it has a case, it's shown with at least three problems.
spec fn Lead.shows_grounds(self) -> Bool { @case is none or @ids.size >= 3 }

pub spec fn Group.shows_grounds(self) -> Bool {
  @likeliest.shows_grounds() and every rival in @rivals { rival.shows_grounds() }
}

// Whether it's the likeliest suspect of a group that has a case, or one of that group's rivals.
pub spec fn is_among_cases(
  groups: [Group],
  dossier: Dossier,
  history: History,
  today: Date,
) -> Bool {
  any group in groups {
    group.likeliest.case is not none
      and (group.likeliest.presents(dossier, history, today)
        or any rival in group.rivals { rival.presents(dossier, history, today) })
  }
}

spec fn Lead.shares_a_problem_with(self, other: Lead) -> Bool {
  (any id in @ids { other.ids.has(id) }) or any id in @faded_ids { other.faded_ids.has(id) }
}

spec fn Group.has(self, lead: Lead) -> Bool {
  identical(@likeliest, lead) or any rival in @rivals { identical(rival, lead) }
}

// The strongest come first. A suspect with an open case is only ever grouped under another that has
// one, so that no case is hidden among the suspects that are just being watched.
pub fn groups(book: Casebook, today: Date) -> List<Group> {
  claim every dossier in book.dossiers {
    if dossier.open_case is not none { is_among_cases(result, dossier, book.history, today) }
  }

  claim every group in result { group.is_fair() }

  // No part is offered as another cause of problems that it has nothing to do with.
  claim every group in result {
    every rival in group.rivals { rival.shares_a_problem_with(group.likeliest) }
  }

  var grouped = List<Group>()
  leads = ranked(book, today)
  spec all = leads
  for at, lead in take leads {
    invariant if at < all.size and all[at].case is not none {
      every group in grouped { group.likeliest.case is not none }
    }

    invariant every done in all[..at] {
      if done.case is not none {
        any group in grouped { group.likeliest.case is not none and group.has(done) }
      }
    }

    match grouped.find_where(group => lead.is_rival_of(group.likeliest)) {
      some(position) => grouped[position].rivals.push(lead)
      none => grouped.push(Group { likeliest: lead })
    }
  }

  grouped
}

// Of two parts with equal evidence, the smaller is likelier, since fewer of its tenants are silent.
fn ranked(book: Casebook, today: Date) -> List<Lead> {
  claim every dossier in book.dossiers {
    if dossier.open_case is not none {
      any lead in result { lead.presents(dossier, book.history, today) }
    }
  }

  claim every i in 1..result.size { result[i].case is none or result[i - 1].case is not none }
  claim every lead in result { lead.is_fair() }

  book.dossiers
    .map(dossier => lead_from(dossier, book.history, today))
    .filter(lead => not lead.exhibits.is_empty())
    .sorted_by(
      lead => (lead.case is none, -lead.points(), -lead.ids.size, lead.suspect.part.serves.size)
    )
}

fn lead_from(dossier: Dossier, history: History, today: Date) -> Lead {
  claim result.presents(dossier, history, today)
  claim if dossier.is_fair(history) { result.is_fair() }

  // Each problem that's held is there with its points, and is counted just if it has any.
  spec held = dossier.held(history, today)
  claim result.exhibits.size == held.size and every at, id in held {
    identical(result.exhibits[at].problem, history.problems[id])
      and result.exhibits[at].points == evidence.worth(dossier.suspect, history.problems[id], today)
      and result.ids.has(id) == (result.exhibits[at].points > 0)
  }

  ids = dossier.evidence(history, today)
  exhibits = ids.map(id => {
    problem = history.problems[id]
    Exhibit { problem, points: evidence.points(dossier.suspect, problem, today) }
  })

  (unfaded_ids, faded_ids) = split_by_points(ids, exhibits)
  Lead { suspect: dossier.suspect, case: dossier.open_case, exhibits, ids: unfaded_ids, faded_ids }
}

// The problems that are still worth a point, and the rest. Each id has an exhibit at its position.
fn split_by_points(ids: [ProblemId], exhibits: [Exhibit]) -> (Set<ProblemId>, Set<ProblemId>) {
  proved require ids.size == exhibits.size and every j in 0..ids.size {
    every i in 0..j { ids[i] < ids[j] }
  }

  claim result.0.size + result.1.size == exhibits.size
  claim result.0.size == exhibits.count(exhibit => exhibit.points > 0)
  claim every at, id in ids { result.0.has(id) == (exhibits[at].points > 0) }

  var unfaded = Set<ProblemId>(), faded = Set<ProblemId>()
  for at, id in ids {
    invariant unfaded.size == exhibits[..at].count(exhibit => exhibit.points > 0)
    invariant every i, other in ids {
      unfaded.has(other) == (i < at and exhibits[i].points > 0)
        and faded.has(other) == (i < at and exhibits[i].points == 0)
    }

    if exhibits[at].points > 0 { unfaded.add(id) } else { faded.add(id) }
  }

  (unfaded, faded)
}
