// What a researcher is told about how well each of a deposit's pits agrees with the rest.
import error
import format { Flat }
import json { Json }
import ./deposits { Deposit }
import ./fit_cache { Inputs }
import ./measures { Position, Thickness }
import ./pits { SavedPit }
import ./refits { Refits }
import ./report { Axis, Misfit, Shortfall }
import ./thinning { Thinning }

pub type Checks = checked(Checked) | needs_pits(Shortfall)
pub Checks is Json { tag = :member("status") }

pub data Checked { checked_at: Moment, pits: List<Check> }

// Here and in `Without`, `fitted_mm` is none if it's over 1 km.
pub data Check {
  pit: Flat<SavedPit>,
  fitted_mm: Thickness?,
  without: Without?,
  score: Score?,
  suspect: Bool,
}

pub Check is Json { writes_null = true }

pub data Without { axis: Axis, misfit: Misfit, fitted_mm: Thickness? }
pub Without is Json { writes_null = true }

pub type Score = Decimal(1)

const highest_usual_score: Score = 4.0

// `refit` is only called if the deposit has enough pits.
pub fn make(
  deposit: Deposit,
  pits: [SavedPit],
  refit: fn(Inputs) -> Refits fails error.Error,
) -> Checks {
  contributing = pits.filter(pit => pit.contributes())
  if report.shortfall(deposit, contributing.size) is some(short) { return :needs_pits(short) }

  found = refit(report.inputs_of(deposit, contributing))
  thinnest = contributing.map(pit => pit.thickness_mm).min() else panic("it has enough pits")

  var checks = List<Check>(), at = 0  // `at` counts the contributing pits, as the refits do.
  for pit in pits {
    without = if pit.contributes() { found.without.get(at) } else { none }
    checks.push(check_pit(pit, deposit.vent, found.whole, without, thinnest))
    if pit.contributes() { at += 1 }
  }

  checks.sort_by(check => (check.score is none, -(check.score else 0), check.pit.value.id.value))
  :checked(Checked { checked_at: found.checked_at, pits: checks })
}

// `without` is the fit to the other pits, if this one was tried.
fn check_pit(
  pit: SavedPit,
  vent: Position,
  whole: Thinning,
  without: read Thinning?,
  thinnest: Thickness,
) -> Check {
  fitted_mm = whole.thickness_at(vent, pit.position)
  score = without.map(rest => score_of(whole, rest))
  Check {
    pit: Flat(pit),
    fitted_mm,
    without: without.map(rest => Without {
      axis: report.axis_of(rest),
      misfit: report.misfit_of(rest),
      fitted_mm: rest.thickness_at(vent, pit.position),
    }),
    score,
    suspect: is_suspect(pit, score, fitted_mm, thinnest),
  }
}

fn score_of(whole: Thinning, rest: Thinning) -> Score {
  fall = max(whole.squared_error - rest.squared_error, 0.0)
  Score.from_float(fall.sqrt() / rest.scatter, :half_even) else panic("a fit's error is finite")
}

fn is_suspect(pit: SavedPit, score: Score?, fitted_mm: Thickness?, thinnest: Thickness) -> Bool {
  if pit.is_aside() { return false }
  if pit.thickness_mm == 0 { return fitted_mm is not some(shown) or shown > thinnest }
  score is some(shown) and shown > highest_usual_score
}
