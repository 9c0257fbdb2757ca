// Fits a deposit again without each pit in turn. A bad pit drags the fit to itself, so it shows
// less in its own error than in how much better the rest fit without it.
import server/http
import ./fit_job { Fit }
import ./measures { Position, Sample }
import ./reuse { Inputs, Kept, Reusable }
import ./thinning { Thinning }

// With more samples than this, only a few are left out: those that the fit misses most, and those
// furthest from the vent, since the fit bends to a pit that's far out and so hardly misses it.
const max_all_tried = 200
const worst_tried = 10
const furthest_tried = 5

pub type Refits {
  pub readonly inputs: Inputs,
  pub readonly whole: Thinning,
  // The fit without each sample that was tried, by that sample's place in the inputs.
  pub readonly without: Map<Int, Thinning>,
  pub readonly checked_at: Moment,
}
  claim identical(@whole, thinning.fit(@inputs.vent, @inputs.samples))
  claim every at, rest in @without {
    0 <= at < @inputs.samples.size
      and @inputs.samples.size > @inputs.required_pits
      and identical(
        rest,
        thinning.fit(@inputs.vent, @inputs.samples[..at] + @inputs.samples[at + 1..]),
      )
  }

  claim if @inputs.required_pits < @inputs.samples.size <= 200 {
    every at in 0..@inputs.samples.size { @without.has(at) }
  }

  // However the fit bends, it can't keep the furthest pits from being tried.
  claim if @inputs.required_pits < @inputs.samples.size {
    every at in 0..@inputs.samples.size {
      if is_among_furthest(@inputs.vent, @inputs.samples, at) { @without.has(at) }
    }
  }

// Fewer than five samples come before this one, from the furthest to the nearest.
pub spec fn is_among_furthest(vent: Position, samples: [Sample], at: Int) -> Bool {
  opaque
  range_list(0, samples.size).count(other => comes_before(vent, samples, other, at)) < 5
}

// The samples are in the order of their ids, and a tie goes to the lower.
spec fn comes_before(vent: Position, samples: [Sample], first: Int, second: Int) -> Bool {
  0 <= first < samples.size and 0 <= second < samples.size and {
    further = vent.squared_distance_to(samples[first].position)
      - vent.squared_distance_to(samples[second].position)
    further > 0 or further == 0 and first < second
  }
}

pub Refits is Reusable {
  job = :check

  fn source(self) -> read Inputs { @inputs }

  fn work_out(request: http.Request, inputs: Inputs) -> Refits { Refits(request, inputs) }
}

fn Refits.new(request: http.Request, inputs: Inputs) -> Refits {
  claim if succeeds { result.inputs == inputs }

  // This doesn't call `reuse.get`. That would take the turn that the fits' readers wait for,
  // and keeping a new fit could push out one that an undo is about to bring back.
  fit = Kept<Fit>.find(inputs) else Fit(request, inputs)
  whole = fit.thinning

  // Each refit is computed by itself, since one `compute` of them all could pass the CPU limit.
  var without = Map<Int, Thinning>()
  for at in tried(inputs, whole) { without[at] = refit(request, inputs, at) }

  Log.line("checked deposit {inputs.deposit_id} with {without.size} refits")
  Refits { inputs, whole, without, checked_at: Clock.now() }
}

fn refit(request: http.Request, inputs: Inputs, at: Int) -> Thinning {
  claim if succeeds {
    identical(result, thinning.fit(inputs.vent, inputs.samples[..at] + inputs.samples[at + 1..]))
  }

  request.compute(() => fit_without(inputs, at))
}

fn fit_without(inputs: Inputs, at: Int) -> Thinning {
  thinning.fit(inputs.vent, inputs.samples[..at] + inputs.samples[at + 1..])
}

// Returns the places of the samples to leave out.
fn tried(inputs: Inputs, whole: Thinning) -> List<Int> {
  claim every at in result { 0 <= at < inputs.samples.size }
  claim if inputs.required_pits < inputs.samples.size {
    every at in 0..inputs.samples.size {
      if is_among_furthest(inputs.vent, inputs.samples, at) { result.has(at) }
    }
  }

  if inputs.samples.size <= inputs.required_pits { return [] }
  places = List.filled_by(inputs.samples.size, at => at)
  if places.size <= max_all_tried { return places }

  // The sort is stable and the samples are in the order of their ids, so a tie goes to the lower.
  misses = inputs.samples.map(sample => whole.error_at(inputs.vent, sample).abs())
  worst = places.sorted_by(at => -misses[at])[..worst_tried]
  worst + furthest(inputs.vent, inputs.samples).filter(at => not worst.has(at))
}

// Returns the places of the samples that are furthest from the vent.
fn furthest(vent: Position, samples: [Sample]) -> List<Int> {
  require samples.size >= furthest_tried

  claim every at in result { 0 <= at < samples.size }
  claim every at in 0..samples.size {
    if is_among_furthest(vent, samples, at) { result.has(at) }
  }

  places = List.filled_by(samples.size, at => at)
  ranked = places.sorted_by(at => (-vent.squared_distance_to(samples[at].position), at))
  prove every at in 0..samples.size {
    if is_among_furthest(vent, samples, at) { ranked[..furthest_tried].has(at) }
  } by {
    first_five(vent, samples, ranked, at)
  }

  ranked[..furthest_tried]
}

// A sample that isn't ranked in the first five has all of those before it.
proof fn first_five(vent: Position, samples: [Sample], ranked: [Int], at: Int) {
  require samples.size >= 5, 0 <= at < samples.size
  require is_permutation(ranked, range_list(0, samples.size))
  require every j in 0..ranked.size, i in 0..j {
    not comes_before(vent, samples, ranked[j], ranked[i])
  }

  claim if is_among_furthest(vent, samples, at) { ranked[..5].has(at) }

  if ranked[..5].has(at) { return }
  prove range_list(0, samples.size)[at] == at
  prove every other in ranked[..5] { comes_before(vent, samples, other, at) }
  count_join(ranked[..5], ranked[5..], other => comes_before(vent, samples, other, at))
  prove ranked.count(other => comes_before(vent, samples, other, at)) >= 5
}
