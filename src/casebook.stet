// Plays a building's events in order, to find what's known against each suspect on a given day.
import time { Date }
import ./building { Building }
import ./dossier { Dossier }
import ./events { Event }
import ./problems { History, ProblemId }

pub type Casebook { pub readonly history: History, pub readonly dossiers: List<Dossier> }
  // A part is blamed only for symptoms it could cause in apartments it can reach.
  claim every dossier in @dossiers { dossier.is_fair(@history) }

// The events may be in any order. Those after `today` are left out.
pub fn replay(building: Building, take log: List<Event>, today: Date) -> Casebook {
  var book = Casebook {
    history: History(),
    dossiers: building.suspects().map(suspect => Dossier(suspect)),
  }

  for event in events.in_order(log) {
    if event.date <= today { book.apply(event) }
  }

  book
}

fn Casebook.apply(edit self, event: Event) {
  // Fixing a symptom never closes a case, and nor does a call.
  claim if event.action is :fixed(_, _) | :reported(_, _) { stay_open(old @dossiers, @dossiers) }

  match event.action {
    :reported(apartment, symptom) => {
      id = @history.note_call(event.date, apartment, symptom)
      tell_all(edit @dossiers, @history, id, event.date)
    }
    :fixed(apartment, symptom) => {
      id = @history.note_fix(event.date, apartment, symptom)
      tell_all(edit @dossiers, @history, id, event.date)
    }
    :ruled_out(_) | :repaired(_) => {}
  }
}

spec fn stay_open(before: [Dossier], after: [Dossier]) -> Bool {
  after.size == before.size and every i, dossier in before {
    if dossier.open_case is not none { after[i].open_case == dossier.open_case }
  }
}

fn tell_all(edit dossiers: List<Dossier>, history: History, id: ProblemId, date: Date) {
  proved require every dossier in dossiers { dossier.is_fair(history) }
  claim every dossier in dossiers { dossier.is_fair(history) }
  claim stay_open(old dossiers, dossiers)

  for edit dossier in dossiers { dossier.consider(history, id, date) }
}
