// The job of fitting a deposit around one vent. Its result is reused, as reuse.stet describes.
import server/http
import ./reuse { Inputs, Reusable }
import ./thinning { Thinning }

pub type Fit {
  pub readonly inputs: Inputs,
  pub readonly thinning: Thinning,
  pub readonly fitted_at: Moment,
}
  claim identical(@thinning, thinning.fit(@inputs.vent, @inputs.samples))

pub Fit is Reusable {
  job = :fit

  fn source(self) -> read Inputs { @inputs }

  fn work_out(request: http.Request, inputs: Inputs) -> Fit { Fit(request, inputs) }
}

// This neither looks for a kept fit nor keeps one.
pub fn Fit.new(request: http.Request, inputs: Inputs) -> Fit {
  claim if succeeds { result.inputs == inputs }

  found = request.compute(() => thinning.fit(inputs.vent, inputs.samples))
  Log.line("fitted deposit {inputs.deposit_id} to {inputs.samples.size} pits")
  Fit { inputs, thinning: found, fitted_at: Clock.now() }
}
