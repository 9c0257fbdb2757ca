// The routes for a deposit's fits, and for the checks of its pits.
import error
import format
import server/db { Db }
import server/http { SignedIn }
import server/verbs { Verbs }
import ./checks { Checks }
import ./deposits { Deposit }
import ./fit_job { Fit }
import ./measures { Contours, Coordinate, Position }
import ./pits { SavedPit }
import ./refits { Refits }
import ./report { Report }
import ./reuse { Kept }
import ./trials

pub fn add_routes(edit router: http.Router<Text>) {
  // A large fit can take seconds of CPU time, above all in a trial that's far from the pits. With a
  // time limit of its own, the route isn't held to a request's usual 250 ms when the server is
  // busy.
  router.with(http.Options { time_limit: 1m }, group => {
    group.read("GET /deposits/:deposit_id/fits", show_fits)

    // Checks take a fit for each pit that they try, so they may need much of the minute. A request
    // gets 500 once it has used 40 times its `cpu`, so that has to come to more than the minute.
    group.with(http.Options { cpu: 2s }, slower => {
      slower.read("GET /deposits/:deposit_id/checks", show_checks)
    })
  })
}

// The deposit's own contours and vent are used where none are chosen.
data Chosen {
  contours_mm: Contours = [],
  vent_easting_m: Coordinate?,
  vent_northing_m: Coordinate?,
}

// An empty coordinate is refused, or a mistaken trial could be answered with the deposit's own fit.
Chosen is http.Query { null_is_none = false }

// The names of `Chosen`'s fields. query_names.stet refuses any other.
pub const chosen_names: List<Text> = format.names_of<Chosen, http.InQuery>().map(name => Text(name))

fn Chosen.vent(self) -> Position? {
  if @vent_easting_m is none and @vent_northing_m is none { return none }
  Position {
    easting_m: error.check_field("vent_easting_m", @vent_easting_m, "is needed for a trial"),
    northing_m: error.check_field("vent_northing_m", @vent_northing_m, "is needed for a trial"),
  }
}

fn show_fits(
  caller: SignedIn<Text>,
  request: http.Request,
  deposit_id: Int,
  chosen: Chosen,
) -> Report {
  // The report is made from the deposit and the pits that this request loaded. A trial differs only
  // in its vent.
  claim before report.make(shown, shown_pits, shown_contours, _) {
    last deposits.load(deposit_id: deposit_id) returned recorded
      and shown == Deposit { ..recorded, vent: shown.vent }
      and shown.vent.easting_m == (chosen.vent_easting_m else recorded.vent.easting_m)
      and shown.vent.northing_m == (chosen.vent_northing_m else recorded.vent.northing_m)
      and pits.load(deposit_id: deposit_id) returned shown_pits
      and shown_contours
        == if chosen.contours_mm.size > 0 { chosen.contours_mm } else { shown.contours_mm }
  }

  claim if succeeds { report.make returned result }
  claim if (chosen.vent_easting_m is none) != (chosen.vent_northing_m is none) { fails }

  // A trial is never recorded, or taken for the deposit's own fit. Its own vent is never a trial.
  claim never uses Db.write
  claim before reuse.get<Fit>(_, inputs, _) {
    last deposits.load returned recorded and inputs.vent == recorded.vent
  }

  claim before trials.get(_, inputs, _) {
    last deposits.load returned recorded and inputs.vent != recorded.vent
  }

  // Reuse is told a time before the pits were loaded.
  claim before pits.load { Clock.now called }
  claim before reuse.get<Fit>(_, _, at) {
    Clock.now.calls.size > 0 and Clock.now.calls[0].result == at
  }

  claim before trials.get(_, _, at) { Clock.now.calls.size > 0 and Clock.now.calls[0].result == at }

  chosen_vent = chosen.vent()
  Loaded { deposit, saved_pits, asked_at } = load(caller, deposit_id)
  contours_mm = if chosen.contours_mm.is_empty() { deposit.contours_mm } else { chosen.contours_mm }
  vent = chosen_vent else deposit.vent
  report.make(Deposit { ..deposit, vent }, saved_pits, contours_mm, inputs => {
    if vent == deposit.vent {
      reuse.get<Fit>(request, inputs, asked_at)
    } else {
      trials.get(request, inputs, asked_at)
    }
  })
}

fn show_checks(caller: SignedIn<Text>, request: http.Request, deposit_id: Int) -> Checks {
  // The checks are made from the deposit and the pits that this request loaded.
  claim before checks.make(shown, shown_pits, _) {
    deposits.load(deposit_id: deposit_id) returned shown
      and pits.load(deposit_id: deposit_id) returned shown_pits
  }

  claim if succeeds { checks.make returned result }

  // Reuse is told a time before the pits were loaded.
  claim before pits.load { Clock.now called }
  claim before reuse.get<Refits>(_, _, at) {
    Clock.now.calls.size > 0 and Clock.now.calls[0].result == at
  }

  // They never cost a deposit its kept fit, or take the turn that its readers wait for.
  claim Kept<Fit>.keep never called
  claim before reuse.in_turn(job, _, _) { job != :fit }

  Loaded { deposit, saved_pits, asked_at } = load(caller, deposit_id)
  checks.make(deposit, saved_pits, inputs => reuse.get<Refits>(request, inputs, asked_at))
}

data Loaded { deposit: Deposit, saved_pits: List<SavedPit>, asked_at: Moment }

// The snapshot ends before any fit begins, so a slow fit doesn't hold a database connection.
fn load(caller: SignedIn<Text>, deposit_id: Int) -> Loaded {
  asked_at = Clock.now()
  (deposit, saved_pits) = db.snapshot(tx => {
    (deposits.load(caller, edit tx, deposit_id), pits.load(caller, edit tx, deposit_id))
  })

  Loaded { deposit, saved_pits, asked_at }
}
