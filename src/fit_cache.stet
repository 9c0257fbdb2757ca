// Reuses fits. A fit is kept with everything that it was worked out from, and is only given to a
// reader who has just loaded the same. So it can't be stale, whichever copy of the server changed
// a pit.
//
// server/cached can't end one entry, so a deposit's superseded fits would pile up there until they
// pushed out other deposits' current ones.
import error
import server/http
import server/slots
import ./measures { Position }
import ./thinning { Sample, Thinning }

pub data Inputs { deposit_id: Int, vent: Position, samples: List<Sample> }

pub type Fit {
  pub readonly inputs: Inputs,
  pub readonly thinning: Thinning,
  pub readonly fitted_at: Moment,
}
  claim identical(@thinning, thinning.fit(@inputs.vent, @inputs.samples))

// `asked_at` is a time before the inputs were loaded.
pub fn get(request: http.Request, inputs: Inputs, asked_at: Moment) -> Fit {
  // It's never stale, and never another deposit's.
  claim if succeeds { result.inputs == inputs }

  in_turn(inputs.deposit_id, () => reuse_or_fit(request, inputs, asked_at))
}

fn reuse_or_fit(request: http.Request, inputs: Inputs, asked_at: Moment) -> Fit {
  claim if succeeds { result.inputs == inputs }

  // It's only worked out if it isn't kept already, and then it's kept.
  claim before http.Request.compute { last Kept.find(inputs) returned none }
  claim if succeeds {
    Kept.find(inputs) returned some(result) or Kept.keep(result, asked_at) called
  }

  if Kept.find(inputs) is some(kept) { return kept }

  found = request.compute(() => thinning.fit(inputs.vent, inputs.samples))
  Log.line("fitted deposit {inputs.deposit_id} to {inputs.samples.size} pits")
  fit = Fit { inputs, thinning: found, fitted_at: Clock.now() }
  Kept.keep(fit, asked_at)
  fit
}

// A deposit's readers take turns, so that those who ask at once share one fit.
pub fn in_turn<T>(deposit_id: Int, work: fn() -> T fails error.Error) -> T {
  slots.run_when_free("fit {deposit_id}", () => 1, 20s, work) else fail error.new(503, code: "busy")
}

// ## The fits that are kept

pub port Kept {
  find(inputs: Inputs) readonly -> Fit?
    claim if result is some(fit) { fit.inputs == inputs }

  keep(take fit: Fit, asked_at: Moment)
}

// A deposit usually has one fit here. It has more if its readers overlapped with a change.
pub locked type KeptFits { by_deposit: Map<Int, List<Fit>> = Map() }

pub fn KeptFits.new() -> KeptFits { KeptFits {} }

spec fn KeptFits.fits_of(self, deposit_id: Int) -> [Fit] { @by_deposit.get(deposit_id) else [] }

pub KeptFits is Kept {
  fn find(self, inputs: Inputs) -> Fit? {
    claim (result is not none) == any fit in @fits_of(inputs.deposit_id) { fit.inputs == inputs }

    fits = try @by_deposit.get(inputs.deposit_id)
    copy fits.first_where(fit => fit.inputs == inputs)
  }

  // A fit that had ended by `asked_at` came from earlier pits, so this one replaces it. One that
  // has ended since may come from later pits, if this reader was slow, so it stays for now.
  fn keep(edit self, take fit: Fit, asked_at: Moment) {
    spec id = (old fit).inputs.deposit_id
    claim identical(
      @fits_of(id),
      (old self).fits_of(id).filter(other => other.fitted_at >= asked_at) + [old fit],
    )

    // Work on one deposit never costs another its fit.
    claim every other: Int {
      other == id or identical(@fits_of(other), (old self).fits_of(other))
    }

    edit fits = @by_deposit.get_or_insert(fit.inputs.deposit_id, [])
    fits.retain(other => other.fitted_at >= asked_at)
    fits.push(fit)
  }
}
