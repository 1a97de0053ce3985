fn on_floor(floor: Int) -> Apartment {
  Apartment { name: "{floor}A", lowest_floor: floor, highest_floor: floor, above: ["{floor + 1}A"] }
}

// The weights in 4A, 3A, 2A and 1A, for a part that serves only 3A.
fn weights(fault: Fault, trouble: Trouble) -> List<Points> {
  part = Frozen.of(Part { name: "part", kind: fault.kind, serves: Set.of(["3A"]) })
  [4, 3, 2, 1].map(floor => Suspect { part, fault }.weight(on_floor(floor), trouble))
}

test "a pipe's leak reaches one floor down, and never up" {
  fault = each(Fault.drain_leak, Fault.supply_leak)
  expect weights(fault, :wet) == [0, 100, 100, 0]
  expect weights(fault, :mold) == [0, 50, 50, 0]
}

test "only water damage goes beyond the apartments that a pipe serves" {
  expect weights(:supply_leak, :low_pressure) == [0, 50, 0, 0]
  expect weights(:drain_leak, :sewer_smell) == [0, 50, 0, 0]
}

test "a vent or a roof section reaches only its own apartments" {
  expect weights(:vent_blockage, :mold) == [0, 100, 0, 0]
  expect weights(:roof_leak, :wet) == [0, 100, 0, 0]
}

test "a drain can leak or be blocked" {
  part = Part { name: "stack", kind: :drain, serves: Set.of(["3A"]) }
  expect part.suspects().map(suspect => "{suspect}")
    == ["leaking drain stack", "blocked drain stack"]
}
