// Ranks the suspects that have evidence against them, and groups those that are rival explanations
// of the same problems, so that one hidden fault is one item for a supervisor.
import time { Date }
import ./building { Suspect }
import ./casebook { Casebook }
import ./dossier { Case, Dossier }
import ./evidence
import ./inspection { Exhibit, Visit }
import ./problems { History, ProblemId }

pub data Lead { suspect: Suspect, case: Case?, ids: Set<ProblemId>, exhibits: List<Exhibit> }

// The rivals explain no problem that the likeliest suspect doesn't.
pub data Group { likeliest: Lead, rivals: List<Lead> = [] }

pub fn Lead.points(self) -> Int { @exhibits.sum(exhibit => exhibit.points) }

pub fn Lead.first_visit(self) -> Visit { inspection.first_visit(@suspect, @exhibits) }

// The strongest come first. A suspect with an open case is only ever grouped under another that has
// one, so that no case is hidden among the suspects that are just being watched.
pub fn groups(book: Casebook, today: Date) -> List<Group> {
  var grouped = List<Group>()
  for lead in take ranked(book, today) {
    match grouped.find_where(group => group.likeliest.ids.has_all(lead.ids)) {
      some(position) => grouped[position].rivals.push(lead)
      none => grouped.push(Group { likeliest: lead })
    }
  }

  grouped
}

// Of two parts with equal evidence, the smaller is likelier, since fewer of its tenants are silent.
fn ranked(book: Casebook, today: Date) -> List<Lead> {
  book.dossiers
    .map(dossier => lead_from(dossier, book.history, today))
    .filter(lead => not lead.ids.is_empty())
    .sorted_by(
      lead => (lead.case is none, -lead.points(), -lead.ids.size, lead.suspect.part.serves.size)
    )
}

fn lead_from(dossier: Dossier, history: History, today: Date) -> Lead {
  ids = dossier.evidence(history, today)
  exhibits = ids.map(id => {
    problem = history.problems[id]
    Exhibit { problem, points: evidence.points(dossier.suspect, problem, today) }
  })

  Lead { suspect: dossier.suspect, case: dossier.open_case, ids: Set.of(ids), exhibits }
}
