import ./helpers { alder_house, day, story, wet_column }

// Names each group's parts on day 100, with the likeliest first.
fn ranking(steps: [Str]) -> List<Text> {
  book = casebook.replay(alder_house(), story(steps), day(100))
  groups(book, day(100)).map(group => {
    ([group.likeliest] + group.rivals).map(lead => lead.suspect.part.name).join(" ")
  })
}

test "rival explanations are one group, and one more sign can change the likeliest" {
  expect ranking(wet_column) == ["stack-a riser branch-3"]
  expect ranking(wet_column + ["9 reported 1C low-pressure"])[0] == "riser stack-a branch-3 riser"
}

test "separate faults are separate groups, and the fresher evidence leads" {
  expect ranking(["0 reported 1A backup", "50 reported 2B stale-air"]) == ["bath-duct", "stack-a"]
  expect ranking([]).is_empty()
}

test "with equal points, the suspect with more problems leads, though its part is larger" {
  steps: List<Str> = ["100 reported 2B stale-air", "100 reported 1A mold", "100 reported 2A mold"]
  expect ranking(steps) == ["stack-a riser branch-3", "bath-duct"]
}
