// Reuses the fits around vents other than a deposit's own. They have their own turn and are kept
// apart, so trying any number of vents doesn't hold up the deposit's own fit, or push it out.
import server/http
import ./fit_cache { Fit, Inputs, Kept, Reusable }

pub data Trial { fit: Fit }

pub Trial is Reusable {
  fn source(self) -> read Inputs { @fit.inputs }
}

// `asked_at` is a time before the inputs were loaded.
pub fn get(request: http.Request, inputs: Inputs, asked_at: Moment) -> Fit {
  // It's never stale, and never another vent's or another deposit's.
  claim if succeeds { result.inputs == inputs }

  // It never costs a deposit its kept fit, or takes the turn that its readers wait for.
  claim Kept<Fit>.keep never called
  claim before fit_cache.in_turn(job, _, _) { job != "fit" }

  fit_cache.in_turn("trial", inputs.deposit_id, () => reuse_or_fit(request, inputs, asked_at)).fit
}

fn reuse_or_fit(request: http.Request, inputs: Inputs, asked_at: Moment) -> Trial {
  claim if succeeds { result.fit.inputs == inputs }

  // It's reused and kept by the same rules as a deposit's own fit.
  claim before http.Request.compute { last Kept<Trial>.find(inputs) returned none }
  claim if succeeds { Kept<Trial>.keep(result, asked_at, _) called }
  claim before Kept<Trial>.keep(_, _, now) { last Clock.now returned now }

  trial = Kept<Trial>.find(inputs) else Trial { fit: fit_cache.work_out(request, inputs) }
  Kept<Trial>.keep(trial, asked_at, Clock.now())
  trial
}
