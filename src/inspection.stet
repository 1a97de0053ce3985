// Chooses the apartment to inspect first, from where a suspect's problems are.
import time { Date }
import ./attempts { Attempt, Attempts }
import ./building { Apartment, Suspect }
import ./exhibits { Exhibit, guides }

pub data Visit { apartment: Text, reason: Text }

// `skipped` has those that were ahead of the visit in the line, or all if there's none left to try.
pub data Route { skipped: List<Attempt>, visit: Visit? }

// The apartments to try, in order, and why the first is first.
pub data Line { apartments: List<Text>, reason: Text }

// An apartment, with the points of all its problems.
type Site { apartment: Apartment, points: Int }

pub spec fn could_cause_all(suspect: Suspect, exhibits: [Exhibit]) -> Bool {
  every exhibit in exhibits {
    suspect.weight(exhibit.problem.apartment, exhibit.problem.trouble) > 0
  }
}

pub fn route(suspect: Suspect, exhibits: [Exhibit], attempts: Attempts, today: Date) -> Route {
  require not exhibits.is_empty()

  // Nobody is sent to look for a part in an apartment that it doesn't serve.
  claim if could_cause_all(suspect, exhibits) and result.visit is some(visit) {
    suspect.part.serves.has(visit.apartment)
  }

  line = line_for(suspect, guides(exhibits))

  // A problem that's in no line is still held against the fault.
  newest_began =
    exhibits.map(exhibit => exhibit.problem.first_seen).max() else panic("there's some evidence")
  var skipped = List<Attempt>()
  for apartment in line.apartments {
    attempt = attempts.against(apartment, suspect.part.name, newest_began, today) else {
      reason: Text = if skipped.is_empty() { line.reason } else { "next in line" }
      return Route { skipped, visit: Visit { apartment, reason } }
    }

    skipped.push(attempt)
  }

  Route { skipped, visit: none }
}

pub fn line_for(suspect: Suspect, exhibits: [Exhibit]) -> Line {
  claim if could_cause_all(suspect, exhibits) {
    every name in result.apartments { suspect.part.serves.has(name) }
  }

  match suspect.fault {
    :drain_leak | :supply_leak => leak_line(suspect, exhibits)
    :drain_blockage =>
      line_of(lowest_first(exhibits), "the lowest affected, so nearest the blockage")
    :supply_corrosion =>
      line_of(lowest_first(exhibits), "the lowest affected, so first on the supply")
    :vent_blockage =>
      line_of(highest_first(exhibits), "the highest affected, so nearest the blockage")
    :roof_leak => line_of(sites(exhibits), "it has the most evidence")
  }
}

// Water runs down, so the leak is likeliest in or above the highest apartment that it has damaged.
fn leak_line(suspect: Suspect, exhibits: [Exhibit]) -> Line {
  damaged = highest_first(exhibits.filter(exhibit => exhibit.problem.trouble.is_water_damage()))
  nearby = damaged.flat_map(site => site.apartment.above + [site.apartment.name])
  apartments = Set.of(nearby + names(sites(exhibits))).keys().filter(name => suspect.serves(name))
  top = damaged.first()?.apartment.name
    else return Line { apartments, reason: "it has the most evidence" }
  if apartments[0] == top {
    return Line { apartments, reason: "it has the highest water damage" }
  }

  Line { apartments, reason: "it's over {top}, which has the highest water damage" }
}

fn line_of(ordered: [Site], reason: Str) -> Line { Line { apartments: names(ordered), reason } }

fn names(ordered: [Site]) -> List<Text> { ordered.map(site => site.apartment.name) }

fn lowest_first(exhibits: [Exhibit]) -> List<Site> {
  sites(exhibits).sorted_by(site => site.apartment.lowest_floor)
}

// A floor's number may be any Int, so it can't be negated for a key.
fn highest_first(exhibits: [Exhibit]) -> List<Site> {
  var ordered = sites(exhibits)
  ordered.sort_with((a, b) => a.apartment.highest_floor > b.apartment.highest_floor)
  ordered
}

// Sorted with the most evidence first and then by name, which is how ties are broken.
fn sites(exhibits: [Exhibit]) -> List<Site> {
  claim every site in result {
    any exhibit in exhibits { exhibit.problem.apartment == site.apartment }
  }

  var by_name = Map<Text, Site>()
  for exhibit in exhibits {
    apartment = exhibit.problem.apartment
    by_name.get_or_insert(apartment.name, Site { apartment, points: 0 }).points += exhibit.points
  }

  by_name.values().sorted_by(site => (-site.points, site.apartment.name[..]))
}
