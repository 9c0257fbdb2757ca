import ./measures { Thickness }

const vent = Position { easting_m: 0, northing_m: 0 }

// This stands in for a fit.
data Made { inputs: Inputs, made_at: Moment }

Made is Reusable {
  job = :fit

  fn source(self) -> read Inputs { @inputs }

  fn work_out(_: http.Request, inputs: Inputs) -> Made { Made { inputs, made_at: Clock.now() } }
}

fn inputs_of(deposit_id: Int, thickness_mm: Thickness) -> Inputs {
  Inputs { deposit_id, vent, required_pits: 6, samples: [Sample { position: vent, thickness_mm }] }
}

fn at(seconds: Int) -> Moment { Moment.from_seconds(seconds) }

fn ask(edit kept: Store<Made>, inputs: Inputs, asked: Int, ended: Int) {
  work = kept.find(inputs) else Made { inputs, made_at: at(ended) }
  kept.keep(work, at(asked), at(ended))
}

test "a deposit keeps its last two fits, and leaves another's alone" {
  var kept = Store.new<Made>()
  ask(edit kept, inputs_of(1, 5), asked: 0, ended: 1)
  ask(edit kept, inputs_of(2, 5), asked: 2, ended: 3)
  ask(edit kept, inputs_of(2, 6), asked: 4, ended: 5)

  // A reader who loaded the old pits may only get here now.
  expect kept.find(inputs_of(2, 5))?.made_at == at(3)

  ask(edit kept, inputs_of(2, 7), asked: 6, ended: 7)
  expect kept.find(inputs_of(1, 5))?.made_at == at(1)
  expect kept.find(inputs_of(2, 5)) is none
  expect kept.find(inputs_of(2, 6))?.made_at == at(5)
  expect kept.find(inputs_of(2, 7))?.made_at == at(7)
}

test "slow readers of old pits don't push out the fit of the new ones" {
  var kept = Store.new<Made>()
  ask(edit kept, inputs_of(1, 6), asked: 1, ended: 2)
  ask(edit kept, inputs_of(1, 5), asked: 0, ended: 3)
  ask(edit kept, inputs_of(1, 4), asked: 0, ended: 4)
  expect kept.find(inputs_of(1, 6))?.made_at == at(2)

  ask(edit kept, inputs_of(1, 7), asked: 5, ended: 6)
  expect kept.by_deposit[1].size == 2
}

test "a fit that came back with an undo is kept as a new one would be" {
  var kept = Store.new<Made>()
  ask(edit kept, inputs_of(1, 5), asked: 0, ended: 1)
  ask(edit kept, inputs_of(1, 6), asked: 2, ended: 3)
  ask(edit kept, inputs_of(1, 5), asked: 5, ended: 6)
  expect kept.by_deposit[1].size == 2

  // These readers loaded other pits before the undo.
  ask(edit kept, inputs_of(1, 7), asked: 4, ended: 7)
  ask(edit kept, inputs_of(1, 8), asked: 4, ended: 8)
  expect kept.find(inputs_of(1, 5))?.made_at == at(1)
}
