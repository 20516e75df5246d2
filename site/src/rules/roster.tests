fn roster_of(names: [Str]) -> Roster {
  var roster = Roster()
  for name in names { roster.add(Agent { name, shift: none }) }
  roster
}

test "a name that reads like someone else's is taken" {
  name = each(
    "Iñigo Cruz",
    " IÑIGO cruz",
    "Iñigo  Cruz",
    "Iñigo\u{a0}Cruz",
    "In\u{303}igo Cruz",
    "Iñigo Cruz\u{200b}",
  )
  expect roster_of(["Bea", "Iñigo Cruz", name]) fails BadName.taken(2)
}

test "a name that shows nothing is blank" {
  expect roster_of([each("", " \t", "\u{a0}", "\u{200b} \u{feff}")]) fails BadName.blank
}

test "an accent, an initial or a break makes another name" {
  expect roster_of(["Iñigo", "Inigo", "Iñigo C", "Ana Lyn", "Analyn"]).agents.size == 5
}

test "an agent can respell their own name, but can't take another's" {
  var roster = roster_of(["Bea", "Paolo"])
  roster.rename(1, "BEA")
  expect roster.rename(1, "paolo") fails BadName.taken(2)
  expect roster.agents.values().map(agent => agent.name) == ["BEA", "Paolo"]
}
