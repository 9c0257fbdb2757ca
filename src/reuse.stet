// Reuses slow work: a deposit's own fit, its trials and its checks' refits. Work is kept with
// everything that it came from, and is only given to a reader who has just loaded the same. So it
// can't be stale, whichever copy of the server changed a pit.
//
// server/cached can't end one entry, so a deposit's superseded fits would pile up there until they
// pushed out other deposits' current ones.
import error
import server/http
import server/slots
import ./deposits { RequiredPits }
import ./measures { Position, Sample }

pub data Inputs {
  deposit_id: Int,
  vent: Position,
  required_pits: RequiredPits,
  samples: List<Sample>,
}

// A deposit has a separate turn for each job, so readers of one never wait for another.
pub type Job = fit | trial | check

// The result of a job. Each type is kept apart from the others, so it never pushes one of them out.
pub trait Reusable: Copy + Owned {
  const job: Job
  source(self) -> read Inputs uses nothing
  work_out(request: http.Request, inputs: Inputs) -> Self fails error.Error
}

// `asked_at` is a time before the inputs were loaded.
pub fn get<T: Reusable>(request: http.Request, inputs: Inputs, asked_at: Moment) -> T {
  // It's never stale, and never another vent's or another deposit's.
  claim if succeeds { result.source() == inputs }

  in_turn(T.job, inputs.deposit_id, () => find_or_work_out<T>(request, inputs, asked_at))
}

fn find_or_work_out<T: Reusable>(request: http.Request, inputs: Inputs, asked_at: Moment) -> T {
  claim if succeeds { result.source() == inputs }

  // It's only worked out if it isn't kept already.
  claim before http.Request.compute { last Kept<T>.find(inputs) returned none }

  // Whatever a reader is given is kept as the deposit's latest, however it was come by.
  claim if succeeds { Kept<T>.keep(result, asked_at, _) called }
  claim before Kept<T>.keep(_, _, now) { last Clock.now returned now }

  work = Kept<T>.find(inputs) else T.work_out(request, inputs)
  Kept<T>.keep(work, asked_at, Clock.now())
  work
}

// A deposit's readers take turns at each job, so that those who ask at once share its result.
pub fn in_turn<T>(job: Job, deposit_id: Int, work: fn() -> T fails error.Error) -> T {
  slots.run_when_free("{job.name} {deposit_id}", () => 1, 20s, work)
    else fail error.new(503, code: "busy")
}

// ## The work that's kept

pub port Kept<T: Reusable> {
  find(inputs: Inputs) readonly -> T?
    claim if result is some(work) { work.source() == inputs }

  keep(take work: T, asked_at: Moment, now: Moment)
}

// `given_at` is when a reader last got the work.
data Entry<T> { work: T, given_at: Moment }

// A deposit's entries are in the order that they were last given out. It has its last two, and more
// only if its readers overlapped with its changes.
pub locked type Store<T: Reusable> { by_deposit: Map<Int, List<Entry<T>>> = Map() }

pub fn Store.new<T: Reusable>() -> Store<T> { Store {} }

spec fn Store.entries(self, deposit_id: Int) -> [Entry<T>] { @by_deposit.get(deposit_id) else [] }

pub Store<T> is Kept<T> {
  fn find(self, inputs: Inputs) -> T? {
    claim (result is not none)
      == any entry in @entries(inputs.deposit_id) { entry.work.source() == inputs }

    entries = try @by_deposit.get(inputs.deposit_id)
    copy (try entries.first_where(entry => entry.work.source() == inputs)).work
  }

  // Work that nobody has been given since `asked_at` came from earlier pits. The last of that
  // stays, for a reader who loaded them and is still on the way. Work that has been given out since
  // may come from later pits, if it's this reader who was slow, so that stays too.
  fn keep(edit self, take work: T, asked_at: Moment, now: Moment) {
    spec id = (old work).source().deposit_id
    spec others = (old self).entries(id).filter(entry => entry.work.source() != (old work).source())
    claim any dropped in 0..=others.size {
      identical(@entries(id), others[dropped..] + [Entry { work: old work, given_at: now }])
        and (dropped == 0 or dropped < others.size)
        and every other in others[..dropped] { other.given_at < asked_at }
    }

    // Superseded entries don't pile up.
    claim if every other in others { other.given_at < asked_at } { @entries(id).size <= 2 }

    // Work on one deposit never costs another its entries.
    claim every other: Int {
      other == id or identical(@entries(other), (old self).entries(other))
    }

    edit entries = @by_deposit.get_or_insert(work.source().deposit_id, [])
    entries.retain(entry => entry.work.source() != work.source())
    superseded = entries.find_where(other => other.given_at >= asked_at) else entries.size
    entries.remove_range(0, max(superseded - 1, 0))
    entries.push(Entry { work, given_at: now })
  }
}
