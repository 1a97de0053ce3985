// What tenants report, and which hidden faults could cause it.

// What's wrong in an apartment, whichever words the caller used for it.
pub type Trouble = wet | mold | drainage | sewer_smell | low_pressure | rusty_water | bad_air

// `days_to_clear` is how long the symptom may outlast its cause. It's none for damage that stays
// until somebody fixes it.
pub table Symptom | word: Str       | trouble: Trouble | days_to_clear: Int? {
  stain           | "stain"         | :wet             | none
  peeling_paint   | "peeling-paint" | :wet             | none
  damp            | "damp"          | :wet             | 30
  drip            | "drip"          | :wet             | 2
  mold            | "mold"          | :mold            | none
  slow_drain      | "slow-drain"    | :drainage        | 0
  backup          | "backup"        | :drainage        | 0
  gurgling        | "gurgling"      | :drainage        | 0
  sewer_smell     | "sewer-smell"   | :sewer_smell     | 2
  low_pressure    | "low-pressure"  | :low_pressure    | 0
  rusty_water     | "rusty-water"   | :rusty_water     | 2
  stale_air       | "stale-air"     | :bad_air         | 2
  condensation    | "condensation"  | :bad_air         | 2
}

// Whether it stays until somebody fixes it, so that neither time nor mending its cause ends it.
pub fn Symptom.is_damage(self) -> Bool { @days_to_clear is none }

pub type PartKind = drain | supply | vent | roof

// `runs_down` says whether the fault also wets the apartments directly below those that its part
// serves. A roof section serves the apartments that are under it, so it goes no further.
pub table Fault    | kind: PartKind | word: Str   | description: Str       | runs_down: Bool {
  drain_leak       | :drain         | "leak"      | "leaking drain"        | true
  drain_blockage   | :drain         | "blockage"  | "blocked drain"        | false
  supply_leak      | :supply        | "leak"      | "leaking supply pipe"  | true
  supply_corrosion | :supply        | "corrosion" | "corroded supply pipe" | false
  vent_blockage    | :vent          | "blockage"  | "blocked vent"         | false
  roof_leak        | :roof          | "leak"      | "leaking roof section" | false
}

// The weight of one piece of evidence.
pub type Points = Int where 0 <= it <= 100

// A fault's typical signs are worth 100, those that often have other causes 50, and those that it
// can't cause 0.
pub table weight(fault: Fault, trouble: Trouble) -> Points {
  :drain_leak or :supply_leak or :roof_leak | :wet                          => 100
  :drain_leak or :supply_leak or :roof_leak | :mold                         => 50
  :drain_leak                               | :sewer_smell                  => 50
  :supply_leak                              | :low_pressure                 => 50
  :drain_blockage                           | :drainage or :sewer_smell     => 100
  :supply_corrosion                         | :low_pressure or :rusty_water => 100
  :vent_blockage                            | :bad_air or :mold             => 100
  _                                         | _                             => 0
}

// Whether escaped water could cause this in an apartment that isn't connected to the pipe.
pub fn Trouble.is_water_damage(self) -> Bool { self is :wet | :mold }

// Nobody is sent to the roof for a bad tap, or into a vent for a drip.
pub proof fn blame_is_plausible(fault: Fault, trouble: Trouble) {
  require weight(fault, trouble) > 0

  claim if trouble is :low_pressure | :rusty_water { fault.kind == :supply }
  claim if trouble is :drainage | :sewer_smell { fault.kind == :drain }
  claim if trouble == :bad_air { fault.kind == :vent }
  claim if trouble == :wet { fault.kind != :vent }

  // Nor to look for a leak when a drain is slow or the water is rusty.
  claim if trouble == :drainage { fault == :drain_blockage }
  claim if trouble == :rusty_water { fault == :supply_corrosion }

  // Nor to clear or reline a pipe when water has got out of one.
  claim if trouble.is_water_damage() { fault is not :drain_blockage | :supply_corrosion }
}

test "every symptom is a typical sign of some fault" {
  symptom = each(Symptom.all)
  expect Fault.all.any(fault => weight(fault, symptom.trouble) == 100)
}
