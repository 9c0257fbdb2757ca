// Reuses fits. A fit is kept with everything that it was worked out from, and is only given to a
// reader who has just loaded the same. So it can't be stale, whichever copy of the server changed
// a pit.
//
// server/cached can't end one entry, so a deposit's superseded fits would pile up there until they
// pushed out other deposits' current ones.
import error
import server/http
import server/slots
import ./deposits { RequiredPits }
import ./measures { Position }
import ./thinning { Sample, Thinning }

pub data Inputs {
  deposit_id: Int,
  vent: Position,
  required_pits: RequiredPits,
  samples: List<Sample>,
}

pub type Fit {
  pub readonly inputs: Inputs,
  pub readonly thinning: Thinning,
  pub readonly fitted_at: Moment,
}
  claim identical(@thinning, thinning.fit(@inputs.vent, @inputs.samples))

// `asked_at` is a time before the inputs were loaded.
pub fn get(request: http.Request, inputs: Inputs, asked_at: Moment) -> Fit {
  // It's never stale, and never another deposit's.
  claim if succeeds { result.inputs == inputs }

  in_turn("fit", inputs.deposit_id, () => reuse_or_fit(request, inputs, asked_at))
}

fn reuse_or_fit(request: http.Request, inputs: Inputs, asked_at: Moment) -> Fit {
  claim if succeeds { result.inputs == inputs }

  // It's only worked out if it isn't kept already.
  claim before http.Request.compute { last Kept<Fit>.find(inputs) returned none }

  // Whichever fit a reader is given is kept as the deposit's latest, however it was come by.
  claim if succeeds { Kept<Fit>.keep(result, asked_at, _) called }
  claim before Kept<Fit>.keep(_, _, now) { last Clock.now returned now }

  fit = Kept<Fit>.find(inputs) else work_out(request, inputs)
  Kept<Fit>.keep(fit, asked_at, Clock.now())
  fit
}

// This neither looks for a kept fit nor keeps one.
pub fn work_out(request: http.Request, inputs: Inputs) -> Fit {
  claim if succeeds { result.inputs == inputs }

  found = request.compute(() => thinning.fit(inputs.vent, inputs.samples))
  Log.line("fitted deposit {inputs.deposit_id} to {inputs.samples.size} pits")
  Fit { inputs, thinning: found, fitted_at: Clock.now() }
}

// A deposit's readers take turns at each job, so that those who ask at once share its result.
pub fn in_turn<T>(job: Str, deposit_id: Int, work: fn() -> T fails error.Error) -> T {
  slots.run_when_free("{job} {deposit_id}", () => 1, 20s, work)
    else fail error.new(503, code: "busy")
}

// ## The fits that are kept

// A fit, or other work that depends on the same inputs. Each type is kept apart from the others, so
// it never pushes one of them out.
pub trait Reusable: Copy + Owned { source(self) -> read Inputs uses nothing }

pub Fit is Reusable {
  fn source(self) -> read Inputs { @inputs }
}

pub port Kept<T: Reusable> {
  find(inputs: Inputs) readonly -> T?
    claim if result is some(fit) { fit.source() == inputs }

  keep(take fit: T, asked_at: Moment, now: Moment)
}

// `given_at` is when a reader last got the fit.
data Entry<T> { fit: T, given_at: Moment }

// A deposit's fits are in the order that they were last given out. It has its last two, and more
// only if its readers overlapped with its changes.
pub locked type KeptFits<T: Reusable> { by_deposit: Map<Int, List<Entry<T>>> = Map() }

pub fn KeptFits.new<T: Reusable>() -> KeptFits<T> { KeptFits {} }

spec fn KeptFits.entries(self, deposit_id: Int) -> [Entry<T>] {
  @by_deposit.get(deposit_id) else []
}

pub KeptFits<T> is Kept<T> {
  fn find(self, inputs: Inputs) -> T? {
    claim (result is not none)
      == any entry in @entries(inputs.deposit_id) { entry.fit.source() == inputs }

    entries = try @by_deposit.get(inputs.deposit_id)
    copy (try entries.first_where(entry => entry.fit.source() == inputs)).fit
  }

  // A fit that nobody has been given since `asked_at` came from earlier pits. The last of those
  // stays, for a reader who loaded them and is still on the way. One that has been given out since
  // may come from later pits, if it's this reader who was slow, so that stays too.
  fn keep(edit self, take fit: T, asked_at: Moment, now: Moment) {
    spec id = (old fit).source().deposit_id
    spec others = (old self).entries(id).filter(entry => entry.fit.source() != (old fit).source())
    claim any dropped in 0..=others.size {
      identical(@entries(id), others[dropped..] + [Entry { fit: old fit, given_at: now }])
        and (dropped == 0 or dropped < others.size)
        and every other in others[..dropped] { other.given_at < asked_at }
    }

    // Superseded fits don't pile up.
    claim if every other in others { other.given_at < asked_at } { @entries(id).size <= 2 }

    // Work on one deposit never costs another its fit.
    claim every other: Int {
      other == id or identical(@entries(other), (old self).entries(other))
    }

    edit entries = @by_deposit.get_or_insert(fit.source().deposit_id, [])
    entries.retain(entry => entry.fit.source() != fit.source())
    superseded = entries.find_where(other => other.given_at >= asked_at) else entries.size
    entries.remove_range(0, max(superseded - 1, 0))
    entries.push(Entry { fit, given_at: now })
  }
}
