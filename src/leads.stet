// Ranks the suspects that have evidence against them, and groups those that are rival explanations
// of the same problems, so that one hidden fault is one item for a supervisor.
import time { Date }
import ./attempts { Attempts }
import ./building { Suspect }
import ./casebook { Casebook }
import ./dossier { Case, Dossier }
import ./exhibits { Exhibit, exhibits_of, shows_enough, shows_latest }
import ./inspection { Route }
import ./problems { History, ProblemId }

// `exhibits` has every problem that's held against the suspect, shown or not, in order of id.
pub data Lead { suspect: Suspect, case: Case?, exhibits: List<Exhibit> }

// The rivals show no problem that the likeliest suspect doesn't.
pub data Group { likeliest: Lead, rivals: List<Lead> = [] }

pub fn Lead.points(self) -> Int { @exhibits.sum(exhibit => exhibit.points) }

// Only the problems that are shown are counted.
pub fn Lead.problem_count(self) -> Size { @exhibits.count(exhibit => exhibit.is_shown) }

pub fn Lead.route(self, attempts: Attempts, today: Date) -> Route {
  inspection.route(@suspect, @exhibits, attempts, today)
}

// It begins with the newest, since a long case's oldest problems are seldom shown.
fn Lead.is_rival_of(self, likelier: Lead) -> Bool {
  claim if result { @shows_no_more_than(likelier) }

  for exhibit in reverse @exhibits {
    if exhibit.is_shown and not likelier.shows(exhibit.id) { return false }
  }

  true
}

fn Lead.shows(self, id: ProblemId) -> Bool {
  at = @exhibits.partition_point(exhibit => exhibit.id < id)
  @exhibits.get(at) is some(found) and found.id == id and found.is_shown
}

// It has the dossier's case, lists each of its problems once, and shows the right number of them.
spec fn Lead.presents(self, dossier: Dossier, history: History, today: Date) -> Bool {
  identical(@suspect, dossier.suspect)
    and @case == dossier.open_case
    and @exhibits.size == dossier.evidence_count(history, today)
    and shows_enough(@exhibits)
}

// The suspect could have caused each problem that's shown against it, and none of them is aside.
spec fn Lead.is_fair(self) -> Bool {
  inspection.could_cause_all(@suspect, @exhibits)
    and every exhibit in @exhibits { not exhibit.problem.is_aside }
}

pub spec fn Group.is_fair(self) -> Bool {
  @likeliest.is_fair() and every rival in @rivals { rival.is_fair() }
}

// Its number of problems is the number that are shown. That's at least three if it has a case.
spec fn Lead.shows_grounds(self) -> Bool {
  @problem_count() == @exhibits.count(exhibit => exhibit.is_shown)
    and @problem_count() >= (if @case is none { 1 } else { 3 })
    and shows_latest(@exhibits)
}

pub spec fn Group.shows_grounds(self) -> Bool {
  @likeliest.shows_grounds() and every rival in @rivals { rival.shows_grounds() }
}

// Whether it's the likeliest suspect of a group that has a case, or one of that group's rivals.
pub spec fn is_among_cases(
  groups: [Group],
  dossier: Dossier,
  history: History,
  today: Date,
) -> Bool {
  any group in groups {
    group.likeliest.case is not none
      and (group.likeliest.presents(dossier, history, today)
        or any rival in group.rivals { rival.presents(dossier, history, today) })
  }
}

spec fn Lead.shows_no_more_than(self, other: Lead) -> Bool {
  every exhibit in @exhibits {
    if exhibit.is_shown {
      any same in other.exhibits { same.id == exhibit.id and same.is_shown }
    }
  }
}

spec fn Group.has(self, lead: Lead) -> Bool {
  identical(@likeliest, lead) or any rival in @rivals { identical(rival, lead) }
}

// The strongest come first. A suspect with an open case is only ever grouped under another that has
// one, so that no case is hidden among the suspects that are just being watched.
pub fn groups(book: Casebook, today: Date) -> List<Group> {
  claim every dossier in book.dossiers {
    if dossier.open_case is not none { is_among_cases(result, dossier, book.history, today) }
  }

  claim every group in result { group.is_fair() and group.shows_grounds() }

  // No part is offered as another cause of problems that it has nothing to do with.
  claim every group in result {
    every rival in group.rivals { rival.shows_no_more_than(group.likeliest) }
  }

  var grouped = List<Group>()
  leads = ranked(book, today)
  spec all = leads
  for at, lead in take leads {
    invariant if at < all.size and all[at].case is not none {
      every group in grouped { group.likeliest.case is not none }
    }

    invariant every done in all[..at] {
      if done.case is not none {
        any group in grouped { group.likeliest.case is not none and group.has(done) }
      }
    }

    match grouped.find_where(group => lead.is_rival_of(group.likeliest)) {
      some(position) => grouped[position].rivals.push(lead)
      none => grouped.push(Group { likeliest: lead })
    }
  }

  grouped
}

// Of two parts with equal evidence, the smaller is likelier, since fewer of its tenants are silent.
fn ranked(book: Casebook, today: Date) -> List<Lead> {
  claim every dossier in book.dossiers {
    if dossier.open_case is not none {
      any lead in result { lead.presents(dossier, book.history, today) }
    }
  }

  claim every i in 1..result.size { result[i].case is none or result[i - 1].case is not none }
  claim every lead in result { lead.is_fair() and lead.shows_grounds() }

  book.dossiers
    .map(dossier => lead_from(dossier, book.history, today))
    .filter(lead => not lead.exhibits.is_empty())
    .sorted_by(
      lead => (
        lead.case is none,
        -lead.points(),
        -lead.problem_count(),
        lead.suspect.part.serves.size,
      )
    )
}

fn lead_from(dossier: Dossier, history: History, today: Date) -> Lead {
  claim result.presents(dossier, history, today)
  claim if dossier.is_fair(history) { result.is_fair() }

  Lead {
    suspect: dossier.suspect,
    case: dossier.open_case,
    exhibits: exhibits_of(dossier, history, today),
  }
}
