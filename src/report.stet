// What a researcher is told about a deposit: its fits, or how many more pits it needs.
import error
import json { Json }
import ./bearing { Bearing }
import ./contours { Contour, are_nested, has_no_gap }
import ./deposits { Deposit }
import ./fit_job { Fit }
import ./measures { Contours, Position, Sample }
import ./pits { SavedPit }
import ./reuse { Inputs }
import ./thinning { Thinning }

pub type Report = fitted(Fitted) | needs_pits(Shortfall)
pub Report is Json { tag = :member("status") }

pub data Fitted {
  fitted_at: Moment,
  vent: Position,
  axis: Axis,
  misfit: Misfit,
  contours: List<Contour>,
  contributing_pits: List<SavedPit>,
  pits_aside: List<SavedPit>,
}

pub data Axis { bearing_tenths: Bearing, bearing_error_tenths: Int }
pub type Misfit = Decimal(3)
pub data Shortfall { more_pits_needed: Int, required_pits: Int }

// `fit` is only called if the deposit has enough pits.
pub fn make(
  deposit: Deposit,
  pits: [SavedPit],
  chosen: Contours,
  fit: fn(Inputs) -> Fit fails error.Error,
) -> Report {
  spec usable = pits.count(pit => pit.thickness_mm > 0 and pit.aside_reason is none)
  claim if usable < deposit.required_pits {
    succeeds
      and result is :needs_pits(short)
      and short.more_pits_needed == deposit.required_pits - usable
      and short.required_pits == deposit.required_pits
  } else if succeeds {
    result is :fitted(_)
  }

  claim if succeeds and result is :fitted(fitted) {
    fitted.contributing_pits
        == pits.filter(pit => pit.thickness_mm > 0 and pit.aside_reason is none)
      and fitted.pits_aside == pits.filter(pit => pit.aside_reason is not none)
  }

  claim if succeeds and result is :fitted(Fitted { contours: listed, .. }) {
    listed.size == chosen.size
      and (every i in 0..listed.size { listed[i].thickness_mm == chosen[i] })
      and (every i in 1..listed.size { listed[i - 1].thickness_mm > listed[i].thickness_mm })
      and are_nested(listed)
      and has_no_gap(listed)
  }

  // An interpolated contour never reaches over twice as far as the pits.
  claim if succeeds and result is :fitted(fitted) {
    every contour in fitted.contours {
      if contour.kind is :interpolated {
        contour.ellipse is some(ellipse) and any pit in fitted.contributing_pits {
          not contours.reaches_twice_past(ellipse, fitted.vent, pit.position)
        }
      }
    }
  }

  // All of it comes from one fit, to just the pits that are listed, around this deposit's vent.
  claim if succeeds and result is :fitted(fitted) {
    listed = fitted.contributing_pits.map(pit => Sample {
      position: pit.position,
      thickness_mm: pit.thickness_mm,
    })

    own = thinning.fit(deposit.vent, listed)
    fitted.vent == deposit.vent
      and fitted.axis.bearing_tenths == own.bearing
      and fitted.axis.bearing_error_tenths == own.bearing_error
      and Misfit.from_float(own.misfit, :half_even) == fitted.misfit
      and fitted.contours == contours.draw(own, deposit.vent, listed, chosen)
  }

  contributing_pits = pits.filter(pit => pit.contributes())
  if shortfall(deposit, contributing_pits.size) is some(short) { return :needs_pits(short) }

  inputs = inputs_of(deposit, contributing_pits)
  Fit { thinning: found, fitted_at, .. } = fit(inputs)
  :fitted(Fitted {
    fitted_at,
    vent: deposit.vent,
    axis: axis_of(found),
    misfit: misfit_of(found),
    contours: contours.draw(found, deposit.vent, inputs.samples, chosen),
    contributing_pits,
    pits_aside: pits.filter(pit => pit.is_aside()),
  })
}

pub fn shortfall(deposit: Deposit, contributing_count: Size) -> Shortfall? {
  more_pits_needed = deposit.required_pits - contributing_count
  if more_pits_needed <= 0 { return none }
  Shortfall { more_pits_needed, required_pits: deposit.required_pits }
}

pub fn inputs_of(deposit: Deposit, contributing: [SavedPit]) -> Inputs {
  Inputs {
    deposit_id: deposit.id.value,
    vent: deposit.vent,
    required_pits: deposit.required_pits,
    samples: contributing.map(pit => Sample {
      position: pit.position,
      thickness_mm: pit.thickness_mm,
    }),
  }
}

pub fn axis_of(found: Thinning) -> Axis {
  Axis { bearing_tenths: found.bearing, bearing_error_tenths: found.bearing_error }
}

pub fn misfit_of(found: Thinning) -> Misfit {
  Misfit.from_float(found.misfit, :half_even) else panic("a fit's error is finite")
}
