// Reuses fits. The question holds everything that a fit is worked out from, so an entry can't be
// stale, whichever copy of the server changed a pit: a changed deposit asks a different question,
// and the other deposits still ask their old ones.
import error
import json { Json }
import server/cached
import server/http
import server/slots
import ./measures { Position }
import ./thinning { Sample, Thinning }

pub data Inputs is Json { deposit_id: Int, vent: Position, samples: List<Sample> }
pub data Fit is Json { thinning: Thinning, fitted_at: Moment }

pub fn get(request: http.Request, inputs: Inputs) -> Fit {
  in_turn(inputs.deposit_id, () => reuse_or_fit(request, inputs))
}

// A deposit's readers take turns. Otherwise one who misses the cache just as another's fit ends
// would work that fit out again.
pub fn in_turn<T>(deposit_id: Int, work: fn() -> T fails error.Error) -> T {
  slots.run_when_free("fit {deposit_id}", () => 1, 20s, work) else fail error.new(503, code: "busy")
}

// A `cached.Source` can't call `compute`, so its fits would hold up the core's other requests. With
// `any_answer`, it's up to the closure to read nothing but `inputs`.
fn reuse_or_fit(request: http.Request, inputs: Inputs) -> Fit {
  cached.any_answer("fits", forever, inputs, () => {
    found = request.compute(() => thinning.fit(inputs.vent, inputs.samples))
    Log.line("fitted deposit {inputs.deposit_id} to {inputs.samples.size} pits")
    Fit { thinning: found, fitted_at: Clock.now() }
  })
}
