// A building's apartments and shared parts, and what a fault in each part could be blamed for.
import unicode
import ./symptoms { Fault, PartKind, Points, Trouble }

pub data Apartment {
  name: Text,
  lowest_floor: Int,
  highest_floor: Int,
  above: List<Text> = [],  // The apartments directly over this one, from the left.
}

pub data Part { name: Text, kind: PartKind, serves: Set<Text> }

// Both maps are keyed by `unicode.name_key`, so that 2a finds 2A.
pub data Building { apartments: Map<Text, Apartment> = Map(), parts: Map<Text, Part> = Map() }

pub fn Building.apartment(self, name: Str) -> read Apartment? {
  @apartments.get(unicode.name_key(name))
}

pub fn Building.part(self, name: Str) -> read Part? { @parts.get(unicode.name_key(name)) }

// One way in which one part could fail. A drain's leak and its blockage are separate suspects, so
// that clearing the drain doesn't settle a leak.
pub data Suspect { part: Frozen<Part>, fault: Fault }

pub fn Building.suspects(self) -> List<Suspect> {
  @parts.values().flat_map(part => part.suspects())
}

pub fn Part.suspects(self) -> List<Suspect> {
  claim every suspect in result { suspect.fault.kind == suspect.part.kind }
  claim every fault in Fault.all {
    if fault.kind == @kind { result.any(suspect => suspect.fault == fault) }
  }

  part = Frozen.of(self)
  Fault.all.filter(fault => fault.kind == @kind).map(fault => Suspect { part, fault })
}

pub Suspect is Shown {
  fn text(self) -> Text { "{@fault.description} {@part.name}" }
}

pub fn Suspect.serves(self, apartment_name: Str) -> Bool { @part.serves.has(apartment_name) }

// What fresh trouble in this apartment counts against the suspect, or 0 if it can't be the cause.
pub fn Suspect.weight(self, apartment: Apartment, trouble: Trouble) -> Points {
  claim result == 0 or result == symptoms.weight(@fault, trouble)
  claim if @part.serves.has(apartment.name) { result == symptoms.weight(@fault, trouble) }

  // Elsewhere, it's only blamed for water that could have come through the ceiling.
  claim if result > 0 and not @part.serves.has(apartment.name) {
    (@fault is :drain_leak | :supply_leak)
      and (trouble is :wet | :mold)
      and any upstairs in apartment.above { @part.serves.has(upstairs) }
  }

  // And there it's blamed as much as in an apartment that it serves.
  claim if (@fault is :drain_leak | :supply_leak)
      and (trouble is :wet | :mold)
      and any upstairs in apartment.above { @part.serves.has(upstairs) } {
    result == symptoms.weight(@fault, trouble)
  }

  comes_from_above = @fault.runs_down
    and trouble.is_water_damage()
    and apartment.above.any(upstairs => @serves(upstairs))
  if @serves(apartment.name) or comes_from_above { symptoms.weight(@fault, trouble) } else { 0 }
}
