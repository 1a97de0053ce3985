// Chooses the apartment to inspect first, from where a suspect's problems are.
import ./building { Apartment, Suspect }
import ./problems { Problem }
import ./symptoms { Points }

// A problem, with what it counts against a suspect today.
pub data Exhibit { problem: read Problem, points: Points }

pub data Visit { apartment: Text, reason: Text }

// An apartment, with the points of all its problems.
type Site { apartment: Apartment, points: Int }

pub spec fn could_cause_all(suspect: Suspect, exhibits: [Exhibit]) -> Bool {
  every exhibit in exhibits {
    suspect.weight(exhibit.problem.apartment, exhibit.problem.trouble) > 0
  }
}

pub fn first_visit(suspect: Suspect, exhibits: [Exhibit]) -> Visit {
  require not exhibits.is_empty()

  // Nobody is sent to look for a part in an apartment that it doesn't serve.
  claim if could_cause_all(suspect, exhibits) { suspect.part.serves.has(result.apartment) }

  match suspect.fault {
    :drain_leak | :supply_leak => leak_source(suspect, exhibits)
    :drain_blockage => visit(lowest(exhibits), "the lowest affected, so nearest the blockage")
    :supply_corrosion => visit(lowest(exhibits), "the lowest affected, so first on the supply")
    :vent_blockage => visit(highest(exhibits), "the highest affected, so nearest the blockage")
    :roof_leak => visit(worst(exhibits), "it has the most evidence")
  }
}

// Water runs down, so the leak is in or above the highest apartment that it has damaged.
fn leak_source(suspect: Suspect, exhibits: [Exhibit]) -> Visit {
  damage = exhibits.filter(exhibit => exhibit.problem.trouble.is_water_damage())
  if damage.is_empty() { return visit(worst(exhibits), "it has the most evidence") }
  top = highest(damage)
  upstairs = top.above.first_where(name => suspect.serves(name))
    else return visit(top, "it has the highest water damage")
  Visit { apartment: upstairs, reason: "it's over {top.name}, which has the highest water damage" }
}

fn visit(apartment: Apartment, reason: Str) -> Visit { Visit { apartment: apartment.name, reason } }

fn lowest(exhibits: [Exhibit]) -> Apartment {
  chosen(sites(exhibits).min_by(site => site.apartment.lowest_floor))
}

fn highest(exhibits: [Exhibit]) -> Apartment {
  chosen(sites(exhibits).max_by(site => site.apartment.highest_floor))
}

fn worst(exhibits: [Exhibit]) -> Apartment { chosen(sites(exhibits).first()) }

fn chosen(site: read Site?) -> Apartment { (site else panic("there's some evidence")).apartment }

// Sorted with the most evidence first and then by name, which is how ties are broken.
fn sites(exhibits: [Exhibit]) -> List<Site> {
  claim every site in result {
    any exhibit in exhibits { exhibit.problem.apartment == site.apartment }
  }

  var by_name = Map<Text, Site>()
  for exhibit in exhibits {
    apartment = exhibit.problem.apartment
    by_name.get_or_insert(apartment.name, Site { apartment, points: 0 }).points += exhibit.points
  }

  by_name.values().sorted_by(site => (-site.points, site.apartment.name[..]))
}
