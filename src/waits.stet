// The damage that has been reported, and is waiting for its fix.
//
// A stain and peeling paint are twins: a caller or a crew may name one in place of the other. So a
// row is taken to mean the damage that it names if that's waiting, and otherwise its twin. But once
// one of them has been fixed and the other left, they're known to be two things, and a call about
// the one that was fixed is news.
import ./building { Apartment }
import ./problems { ProblemId }
import ./symptoms { Symptom }

pub data Wait {
  problem: ProblemId,        // Where the damage was first reported.
  covers_twin: Bool = true,  // A call about its twin may be other words for this damage.
}

pub type Waits { pub readonly by_damage: Map<(Text, Symptom), Wait> = Map() }

pub fn Waits.new() -> Waits { Waits {} }

// The problem in which this very damage is waiting.
pub fn Waits.problem_with(self, apartment: Apartment, symptom: Symptom) -> ProblemId? {
  @by_damage.get((apartment.name, symptom))?.problem
}

// The problem whose waiting damage this symptom may be other words for.
pub fn Waits.problem_covering(self, apartment: Apartment, symptom: Symptom) -> ProblemId? {
  wait = try @by_damage.get((apartment.name, try twin_of(symptom)))
  if wait.covers_twin { wait.problem } else { none }
}

// Does nothing if the symptom isn't damage, or is already waiting.
pub fn Waits.start(edit self, apartment: Apartment, symptom: Symptom, problem: ProblemId) {
  if symptom.is_damage() {
    _ = @by_damage.get_or_insert((apartment.name, symptom), Wait { problem })
  }
}

// Ends the wait of the damage that was fixed, or else of its twin, and returns that wait's problem.
pub fn Waits.end(edit self, apartment: Apartment, fixed: Symptom) -> ProblemId? {
  named = @by_damage.swap_remove((apartment.name, fixed))
  twin = twin_of(fixed) else return named?.problem
  if named is none {
    return @by_damage.swap_remove((apartment.name, twin))?.problem
  }

  if edit @by_damage.get((apartment.name, twin)) is some(left) { left.covers_twin = false }
  named?.problem
}

fn twin_of(symptom: Symptom) -> Symptom? {
  match symptom {
    :stain => :peeling_paint
    :peeling_paint => :stain
    else => none
  }
}
