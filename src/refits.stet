// Fits a deposit again without each pit in turn. A bad pit drags the fit to itself, so it shows
// less in its own error than in how much better the rest fit without it.
import server/http
import ./fit_cache { Fit, Inputs, Kept, Reusable }
import ./thinning { Sample, Thinning }

// With more samples than this, only the few that the fit misses most are left out.
const max_all_tried = 200
const worst_tried = 10

pub type Refits {
  pub readonly inputs: Inputs,
  pub readonly whole: Thinning,
  // The fit without each sample that was tried, by that sample's place in the inputs.
  pub readonly without: Map<Int, Thinning>,
  pub readonly checked_at: Moment,
}

pub Refits is Reusable {
  fn source(self) -> read Inputs { @inputs }
}

// `asked_at` is a time before the inputs were loaded.
pub fn get(request: http.Request, inputs: Inputs, asked_at: Moment) -> Refits {
  fit_cache.in_turn("check", inputs.deposit_id, () => reuse_or_refit(request, inputs, asked_at))
}

fn reuse_or_refit(request: http.Request, inputs: Inputs, asked_at: Moment) -> Refits {
  refits = Kept<Refits>.find(inputs) else work_out(request, inputs)
  Kept<Refits>.keep(refits, asked_at, Clock.now())
  refits
}

fn work_out(request: http.Request, inputs: Inputs) -> Refits {
  // This doesn't call `fit_cache.get`. That would take the turn that the fits' readers wait for,
  // and keeping a new fit could push out one that an undo is about to bring back.
  whole = Kept<Fit>.find(inputs)?.thinning
    else request.compute(() => thinning.fit(inputs.vent, inputs.samples))

  // Each refit is computed by itself, since one `compute` of them all could pass the CPU limit.
  var without = Map<Int, Thinning>()
  for at in tried(inputs, whole) { without[at] = request.compute(() => fit_without(inputs, at)) }

  Log.line("checked deposit {inputs.deposit_id} with {without.size} refits")
  Refits { inputs, whole, without, checked_at: Clock.now() }
}

fn fit_without(inputs: Inputs, at: Int) -> Thinning {
  thinning.fit(inputs.vent, inputs.samples[..at] + inputs.samples[at + 1..])
}

// Returns the places of the samples to leave out.
fn tried(inputs: Inputs, whole: Thinning) -> List<Int> {
  if inputs.samples.size <= inputs.required_pits { return [] }
  places = List.filled_by(inputs.samples.size, at => at)
  if places.size <= max_all_tried { return places }

  // The sort is stable and the samples are in the order of their ids, so a tie goes to the lower.
  misses = inputs.samples.map(sample => whole.error_at(inputs.vent, sample).abs())
  places.sorted_by(at => -misses[at])[..worst_tried]
}
