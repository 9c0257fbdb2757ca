# Notes

## Open questions about the spec
- **How many pits are required?** SPEC.md gives no number. Each deposit has its own, which is 6
  unless its creator asks for more. It can't be less, because the fit has six unknowns.
- **Does a pit with no deposit in it shape the fit?** Here it doesn't. It's kept and listed, but the
  fit works on the logarithm of thickness, and only pits above zero contribute.
- **Is "strictly decreasing" a rule for requests too?** Here it is. Thicknesses that are out of order
  or repeated are refused, and not sorted.
- **Who may do what?** Everyone with a token reads every deposit, and any volcanologist records or
  corrects any deposit's pits.

## Rules that must always hold
1. The axis bearing is in tenths of a degree, from 0 up to but not including 3600.
2. Contours are listed from thickest to thinnest, and no thickness comes twice.
3. Each contour's ellipse lies wholly inside the next thinner one's.
4. A deposit is fitted only when it has its required number of pits above zero. Otherwise I'm told
   exactly how many more it needs.
5. I never get a stale fit: it comes from the deposit's pits as they are now, and names the ones
   that contributed.
6. A fit is reused until one of its own deposit's pits changes. Work on another deposit doesn't
   cost me mine.
7. A pit that I recorded is never lost, counted twice, or changed by work on another pit.

## Other rules
- A deposit's name is unique, and so is a pit's label within its deposit. Both are compared exactly,
  and a repeat gets 409. A name has up to 200 characters, and a label up to 100.
- A deposit can't be edited or deleted. For a wrong vent, add another deposit.
- A deposit has at most 5,000 pits, counting those of zero, and a list of contours at most 100.
- A coordinate is within 20,000 km of its grid's origin, and a thickness is at most 1 km. A number
  with too many places is refused, and not rounded.
- Two pits may share a position, and each counts.
- A correction replaces the whole pit. The last one wins, and earlier values aren't kept.
- A semi-major axis is a whole number of meters, and at least 1. If two contours would round to the
  same one, the thinner is made a meter larger.
- A change that can't alter a fit keeps it, with its `fitted_at`. That's a new label, or any work on
  a pit that stays at zero. Undoing a correction may bring the earlier fit back.
- Fits are kept in each copy's memory. After a restart, or if the cache fills, the next request
  works out the same fit again, with a new `fitted_at`.
- A request for a deposit that's being fitted waits for that fit. After 20 s it gets 503, and can be
  sent again.
