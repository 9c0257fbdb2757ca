// What a researcher is told about how well each of a deposit's pits agrees with the rest.
import error
import format { Flat }
import json { Json }
import ./deposits { Deposit }
import ./measures { Position, Sample, Thickness }
import ./pits { SavedPit }
import ./refits { Refits }
import ./report { Axis, Misfit, Shortfall }
import ./reuse { Inputs }
import ./thinning { Thinning }

pub type Checks = checked(Checked) | needs_pits(Shortfall)
pub Checks is Json { tag = :member("status") }

pub data Checked { checked_at: Moment, pits: List<Check> }

// Here and in `Without`, `fitted_mm` is none if it's over 1 km.
pub data Check {
  pit: Flat<SavedPit>,
  fitted_mm: Thickness?,
  without: Without?,
  score: Score?,
  suspect: Bool,
}

pub Check is Json { writes_null = true }

pub data Without { axis: Axis, misfit: Misfit, fitted_mm: Thickness? }
pub Without is Json { writes_null = true }

pub type Score = Decimal(1)

const highest_usual_score: Score = 4.0

// `refit` is only called if the deposit has enough pits.
pub fn make(
  deposit: Deposit,
  pits: [SavedPit],
  refit: fn(Inputs) -> Refits fails error.Error,
) -> Checks {
  spec usable = pits.count(pit => is_usable(pit))
  claim if usable < deposit.required_pits {
    succeeds
      and result is :needs_pits(short)
      and short.more_pits_needed == deposit.required_pits - usable
      and short.required_pits == deposit.required_pits
  } else if succeeds {
    result is :checked(_)
  }

  // Every pit is listed once, with its own check.
  claim if succeeds and result is :checked(Checked { pits: listed, .. }) {
    is_permutation(listed.map(check => check.pit.value), pits) and every check in listed {
      any i in 0..pits.size { is_check_of(check, deposit, pits, i) }
    }
  }

  claim if succeeds and result is :checked(Checked { pits: listed, .. }) {
    every i in 1..listed.size { is_in_order(listed[i - 1], listed[i]) }
  }

  contributing = pits.filter(pit => pit.contributes())
  if report.shortfall(deposit, contributing.size) is some(short) { return :needs_pits(short) }

  found = refit(report.inputs_of(deposit, contributing))
  var checks = check_each(deposit, pits, found)
  checks.sort_by(check => (check.score is none, -(check.score else 0), check.pit.value.id.value))
  :checked(Checked { checked_at: found.checked_at, pits: checks })
}

fn check_each(deposit: Deposit, pits: [SavedPit], found: Refits) -> List<Check> {
  proved require found.inputs.vent == deposit.vent,
    found.inputs.required_pits == deposit.required_pits,
    identical(found.inputs.samples, samples_of(pits))

  claim result.size == pits.size
  claim every i, check in result { is_check_of(check, deposit, pits, i) }

  thinnest =
    found.inputs.samples.map(sample => sample.thickness_mm).min() else panic("it has enough pits")
  var checks = List<Check>(), at = 0  // `at` counts the contributing pits, as the refits do.
  for i, pit in pits {
    invariant at == samples_of(pits[..i]).size and checks.size == i

    invariant every j, check in checks { is_check_of(check, deposit, pits, j) }

    proof leaving_out(pits, i)
    without = if pit.contributes() { found.without.get(at) } else { none }
    checks.push(check_pit(pit, deposit.vent, found.whole, without, thinnest))
    if pit.contributes() { at += 1 }
  }

  checks
}

// `without` is the fit to the other pits, if this one was tried.
fn check_pit(
  pit: SavedPit,
  vent: Position,
  whole: Thinning,
  without: read Thinning?,
  thinnest: Thickness,
) -> Check {
  fitted_mm = whole.thickness_at(vent, pit.position)
  score = without.map(rest => score_of(whole, rest))
  Check {
    pit: Flat(pit),
    fitted_mm,
    without: without.map(rest => Without {
      axis: report.axis_of(rest),
      misfit: report.misfit_of(rest),
      fitted_mm: rest.thickness_at(vent, pit.position),
    }),
    score,
    suspect: is_suspect(pit, score, fitted_mm, thinnest),
  }
}

fn score_of(whole: Thinning, rest: Thinning) -> Score {
  fall = max(whole.squared_error - rest.squared_error, 0.0)
  Score.from_float(fall.sqrt() / rest.scatter, :half_even) else panic("a fit's error is finite")
}

fn is_suspect(pit: SavedPit, score: Score?, fitted_mm: Thickness?, thinnest: Thickness) -> Bool {
  if pit.is_aside() { return false }
  if pit.thickness_mm == 0 { return fitted_mm is not some(shown) or shown > thinnest }
  score is some(shown) and shown > highest_usual_score
}

// ## What the claims mean

spec fn is_usable(pit: SavedPit) -> Bool { pit.thickness_mm > 0 and pit.aside_reason is none }

spec fn samples_of(pits: [SavedPit]) -> [Sample] {
  pits
    .filter(pit => is_usable(pit))
    .map(pit => Sample { position: pit.position, thickness_mm: pit.thickness_mm })
}

spec fn is_in_order(first: Check, second: Check) -> Bool {
  if first.score == second.score { return first.pit.value.id.value <= second.pit.value.id.value }
  first.score is some(higher) and (second.score is not some(lower) or higher > lower)
}

// The samples that the fits would use if the pit at this place were set aside.
spec fn samples_without(pits: [SavedPit], place: Int) -> [Sample] {
  require 0 <= place < pits.size

  samples_of(pits[..place] + pits[place + 1..])
}

spec fn disagrees(check: Check, samples: [Sample]) -> Bool {
  (check.score is some(score) and score > 4.0)
    or check.pit.value.thickness_mm == 0 and any sample in samples {
      check.fitted_mm is not some(fitted_mm) or fitted_mm > sample.thickness_mm
    }
}

// The check is of the pit at this place, and its numbers are from the pits as they are now.
spec fn is_check_of(check: Check, deposit: Deposit, pits: [SavedPit], place: Int) -> Bool {
  require 0 <= place < pits.size

  (pit, others) = (pits[place], samples_without(pits, place))
  whole = thinning.fit(deposit.vent, samples_of(pits))
  check.pit.value == pit
    and check.fitted_mm == whole.thickness_at(deposit.vent, pit.position)
    and check.suspect == (pit.aside_reason is none and disagrees(check, samples_of(pits)))
    and if check.without is some(shown) {
      is_usable(pit) and others.size >= deposit.required_pits and {
        rest = thinning.fit(deposit.vent, others)
        shown.axis == report.axis_of(rest)
          and shown.misfit == report.misfit_of(rest)
          and shown.fitted_mm == rest.thickness_at(deposit.vent, pit.position)
          and check.score == score_of(whole, rest)
      }
    } else {
      at = samples_of(pits[..place]).size
      is_due = others.size < 200 or refits.is_among_furthest(deposit.vent, samples_of(pits), at)
      check.score is none
        and not (is_usable(pit) and deposit.required_pits <= others.size and is_due)
    }
}

// A contributing pit's place among the samples is the number of those before it.
proof fn leaving_out(pits: [SavedPit], place: Int) {
  require 0 <= place < pits.size

  spec samples = samples_of(pits)
  spec at = samples_of(pits[..place]).size
  claim samples_of(pits[..place + 1]).size == at + if is_usable(pits[place]) { 1 } else { 0 }
  claim if is_usable(pits[place]) {
    at < samples.size and identical(samples_without(pits, place), samples[..at] + samples[at + 1..])
  }
}
