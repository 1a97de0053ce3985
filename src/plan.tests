// A slow model of a building and of what its faults can cause, written from README.md and NOTES.md.
// It calls none of the program's code.
import random { Rng }

pub table Sign  | trouble: Str | clears_after: Int? {
  stain         | "wet"        | none
  peeling_paint | "wet"        | none
  damp          | "wet"        | 30
  drip          | "wet"        | 2
  mold          | "mold"       | none
  slow_drain    | "drainage"   | 0
  backup        | "drainage"   | 0
  gurgling      | "drainage"   | 0
  sewer_smell   | "smell"      | 2
  low_pressure  | "pressure"   | 0
  rusty_water   | "rust"       | 2
  stale_air     | "air"        | 2
  condensation  | "air"        | 2
}

pub fn Sign.word(self) -> Text { @name.replace("_", "-") }

pub table Defect | kind: Str | word: Str   | typical: Str     | possible: Str {
  burst_drain    | "drain"   | "leak"      | "wet"            | "mold smell"
  blocked_drain  | "drain"   | "blockage"  | "drainage smell" | ""
  burst_supply   | "supply"  | "leak"      | "wet"            | "mold pressure"
  corroded       | "supply"  | "corrosion" | "pressure rust"  | ""
  blocked_vent   | "vent"    | "blockage"  | "air mold"       | ""
  holed_roof     | "roof"    | "leak"      | "wet"            | "mold"
}

pub fn Defect.is_pipe_leak(self) -> Bool { self is :burst_drain | :burst_supply }

pub data Shared { kind: Text, name: Text, serves: List<Text> }
pub data Cause { part: Shared, defect: Defect }

// As a log names it.
pub fn Cause.text(self) -> Text { "{@part.name} {@defect.word}" }

// The floors are from the ground up, and all have the same number of columns.
pub data Plan { floors: List<List<Text>>, parts: List<Shared> }

pub fn Plan.flats(self) -> List<Text> {
  Set.of(@floors.flat_map(names => names.filter(name => name != "-"))).keys()
}

pub fn Plan.floors_of(self, flat: Str) -> List<Int> {
  List.filled_by(@floors.size, i => Int(i)).filter(floor => @floors[floor].has(flat))
}

// From the left, and then from the lowest floor up.
pub fn Plan.over(self, flat: Str) -> List<Text> {
  var found = List<Text>()
  for column in 0..@floors[0].size {
    for floor in 1..@floors.size {
      name = @floors[floor][column]
      if @floors[floor - 1][column] == flat and name != flat and name != "-" { found.push(name) }
    }
  }

  found
}

// In the order of the building's file.
pub fn Plan.causes(self) -> List<Cause> {
  @parts.flat_map(part => {
    Defect.all.filter(defect => defect.kind == part.kind).map(defect => Cause { part, defect })
  })
}

pub fn Plan.weight(self, cause: Cause, flat: Str, trouble: Str) -> Int {
  is_typical = cause.defect.typical.words().has(trouble)
  if not is_typical and not cause.defect.possible.words().has(trouble) { return 0 }
  is_reached = cause.part.serves.has(flat)
    or (cause.defect.is_pipe_leak()
      and (trouble is "wet" | "mold")
      and @over(flat).any(name => cause.part.serves.has(name)))
  if not is_reached { 0 } else if is_typical { 100 } else { 50 }
}

// The building's file.
pub fn Plan.text(self) -> Text {
  var text = ""
  for floor, names in @floors { text += "floor {floor}: {names.join(" ")}\n" }
  for part in @parts { text += "{part.kind} {part.name}: {part.serves.join(" ")}\n" }
  text
}

pub fn pick<T: Copy>(edit rng: Rng, items: [T]) -> T {
  rng.choice(items) else panic("there's something to pick")
}

// A small building with gaps, wide apartments and ones with several floors. The names say nothing
// of where anything is.
pub fn random_plan(edit rng: Rng) -> Plan {
  var unused = "A B C D E F G H I J K L".words().map(name => "{name}")
  rng.shuffle(edit unused)
  columns = rng.between(1, 3)
  var plan = Plan { floors: [], parts: [] }
  for floor in 0..rng.between(1, 4) {
    var names = List<Text>()
    for column in 0..columns {
      names.push(match rng.below(8) {
        0 if floor > 0 => "-"
        1 if column > 0 => names[column - 1]
        2 | 3 if floor > 0 => plan.floors[floor - 1][column]
        else => unused[floor * columns + column]
      })
    }

    plan.floors.push(names)
  }

  flats = plan.flats()
  for name in rng.sample(unused, Size(rng.between(1, 5))) {
    kind = pick(edit rng, Defect.all).kind
    serves = rng.sample(flats, Size(rng.between(1, flats.size)))
    plan.parts.push(Shared { kind, name: "part-{name}", serves })
  }

  plan
}
