// Reuses fits. A fit is kept with everything that it was worked out from, and is only given to a
// reader who has just loaded the same. So it can't be stale, whichever copy of the server changed
// a pit.
//
// server/cached can't end one entry, so a deposit's superseded fits would pile up there until they
// pushed out other deposits' current ones.
import error
import server/http
import server/slots
import ./measures { Position }
import ./thinning { Sample, Thinning }

pub data Inputs { deposit_id: Int, vent: Position, samples: List<Sample> }

pub type Fit {
  pub readonly inputs: Inputs,
  pub readonly thinning: Thinning,
  pub readonly fitted_at: Moment,
}

// `asked_at` is a time before the inputs were loaded.
pub fn get(request: http.Request, inputs: Inputs, asked_at: Moment) -> Fit {
  in_turn(inputs.deposit_id, () => Kept.find(inputs) else {
    found = request.compute(() => thinning.fit(inputs.vent, inputs.samples))
    Log.line("fitted deposit {inputs.deposit_id} to {inputs.samples.size} pits")
    fit = Fit { inputs, thinning: found, fitted_at: Clock.now() }
    Kept.keep(fit, asked_at)
    fit
  })
}

// A deposit's readers take turns, so that those who ask at once share one fit.
pub fn in_turn<T>(deposit_id: Int, work: fn() -> T fails error.Error) -> T {
  slots.run_when_free("fit {deposit_id}", () => 1, 20s, work) else fail error.new(503, code: "busy")
}

// ## The fits that are kept

pub locked port Kept = KeptFits

// A deposit usually has one fit here. It has more if its readers overlapped with a change.
pub port type KeptFits { by_deposit: Map<Int, List<Fit>> = Map() }

pub fn KeptFits.new() -> KeptFits { KeptFits {} }

internal fn KeptFits.find(self, inputs: Inputs) -> Fit? {
  fits = try @by_deposit.get(inputs.deposit_id)
  copy fits.first_where(fit => fit.inputs == inputs)
}

// A fit that had ended by `asked_at` came from earlier pits, so this one replaces it. One that has
// ended since may come from later pits, if this reader was slow, so it stays until the next fit.
internal fn KeptFits.keep(edit self, take fit: Fit, asked_at: Moment) {
  edit fits = @by_deposit.get_or_insert(fit.inputs.deposit_id, [])
  fits.retain(other => other.fitted_at >= asked_at)
  fits.push(fit)
}
