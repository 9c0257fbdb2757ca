fn pit_labeled(label: Label) -> Pit {
  Pit { label, position: Position { easting_m: 0, northing_m: 0 }, thickness_mm: 1 }
}

test "a full deposit refuses another pit" {
  var survey = Survey {}
  for id in 1..max_pits {
    survey.pits[id] = PitRow { pit: pit_labeled("P{id}"), aside_reason: none }
  }

  survey.set_aside_reason(1, "It still counts.")

  survey.add(max_pits, pit_labeled("last"))
  expect survey.add(max_pits + 1, pit_labeled("extra")) fails error.Error { status: 409, .. }
  expect survey.pits.size == 5_000 and survey.is_valid()
}
