// Reuses the fits around vents other than a deposit's own. They have their own turn and are kept
// apart, so trying any number of vents doesn't hold up the deposit's own fit, or push it out.
import server/http
import ./fit_job { Fit }
import ./reuse { Inputs, Kept, Reusable }

pub data Trial { fit: Fit }

pub Trial is Reusable {
  job = :trial

  fn source(self) -> read Inputs { @fit.inputs }

  fn work_out(request: http.Request, inputs: Inputs) -> Trial {
    Trial { fit: Fit(request, inputs) }
  }
}

// `asked_at` is a time before the inputs were loaded.
pub fn get(request: http.Request, inputs: Inputs, asked_at: Moment) -> Fit {
  // It's never stale, and never another vent's or another deposit's.
  claim if succeeds { result.inputs == inputs }

  // It never costs a deposit its kept fit, or takes the turn that its readers wait for.
  claim Kept<Fit>.keep never called
  claim before reuse.in_turn(job, _, _) { job != :fit }

  reuse.get<Trial>(request, inputs, asked_at).fit
}
