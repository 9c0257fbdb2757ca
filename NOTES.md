# Notes

## Open questions about the spec
None.

## Rules that must always hold
1. The axis bearing is in tenths of a degree, from 0 up to but not including 3600.
2. Contours are listed from thickest to thinnest, and no thickness comes twice.
3. Each contour's ellipse lies wholly inside the next thinner one's.
4. A deposit is fitted only when it has its required number of pits above zero and in use. Otherwise
   I'm told exactly how many more it needs.
5. I never get a stale fit: it comes from the deposit's pits as they are now, and names the ones
   that contributed.
6. A deposit's own fit is reused until one of its pits changes. Neither a trial nor work on another
   deposit costs me mine.
7. A pit that I recorded is never lost, counted twice, or changed by work on another pit.
8. When two directions fit about equally well, the axis takes the one on the pits' side, and its
   error says that it's unsure.
9. When the pits clearly favor one direction, I get it, wherever they lie.
10. A pit that's aside has no effect on the fit, and bringing it back gives exactly the numbers that
    I'd have had all along.
11. The checks are never stale: a pit's `without` is exactly what I get by setting it aside.
12. Asking for checks never changes a pit or costs any deposit its kept fit, and readers of a kept
    fit don't wait for them.
13. A trial gives exactly the numbers of a deposit that has that vent and the same pits, as they are
    now.
14. A trial never changes the vent or the pits that are recorded.
15. An axis that points away from a one-sided survey never looks sure.
16. An `interpolated` contour never reaches over twice as far as my pits.

Rules 8 and 9 hold within the limits that README.md gives for the search and for noisy pits.

## Other rules
- A deposit requires 6 pits above zero, unless its creator asks for more. It can't require fewer.
- A pit of zero is kept and listed, but shapes neither the fit nor the pits' side.
- A pit of zero is judged by its `fitted_mm` as it's shown. So where the fit has 14.004 mm and the
  thinnest contributing pit has 14 mm, it isn't suspect.
- Contours that are out of order or repeated are refused, and not sorted.
- Nothing lists, renames or deletes accounts. To shut someone out, give their account a new token.
- Everyone with a token reads every deposit, and any volcanologist records or corrects any
  deposit's pits.
- The pits' side and a fit's bearing are each rounded to a tenth of a degree before they're
  compared. Exactly 90 degrees apart counts as on the pits' side. Whether a survey is one-sided is
  exact, so it isn't if two pits are on exactly opposite sides of the vent.
- The search has a slight pull toward a moderate shape, which counts in finding its closest fit. A
  sum of squared errors leaves that out, both in choosing a fit on the pits' side and in a score.
- A deposit's name is unique, and so is a pit's label within its deposit. Both are compared exactly,
  and a repeat gets 409. A name has up to 200 characters, and a label up to 100.
- A deposit can't be edited or deleted. For a wrong vent, add another deposit.
- A deposit has at most 5,000 pits, counting those of zero and those that are aside, and a list of
  contours at most 100.
- A coordinate is within 20,000 km of its grid's origin, and a thickness is at most 1 km. A number
  with too many places is refused, and not rounded.
- An unknown query name is refused ahead of a bad value or a missing deposit, even if it has no
  value. Names are compared exactly, once they're percent-decoded. Writes and `/healthz` ignore a
  query.
- A trial's coordinate that's sent empty is a bad value, and doesn't count as left out.
- Two pits may share a position, and each counts.
- A correction replaces a pit's label, position and thickness. The last one wins, and earlier values
  aren't kept. It can't set a pit aside or bring it back.
- Any pit can be set aside, even one of zero or one that the deposit needs for a fit. Its reason is
  kept as it's written, and is forgotten when it's brought back.
- A semi-major axis is a whole number of meters, and at least 1. If two contours would round to the
  same one, the thinner is made a meter larger.
- A change that can't alter a fit keeps it, with its `fitted_at`. That's a new label, or any work on
  a pit that stays at zero or stays aside. Undoing a change may bring the earlier fit back.
- Each copy keeps the last two fits that it gave out for every deposit, with the pits behind them.
  That takes about 50 bytes of memory for each pit, and no deposit is evicted. After a restart, the
  next request works out the same fit again, with a new `fitted_at`.
- The checks' refits are kept by the same rules, but apart from the fits. That takes as much memory
  again, and up to about 60 KB more for a deposit. Checks use a fit that's kept, but never keep one,
  so `fitted_at` may be later than `checked_at`.
- Trials are kept by the same rules too, and apart from both, which takes as much memory as the fits.
  A deposit keeps its last two, whatever their vents. If several are asked for at once, it may keep
  them all until its next trial.
- A request for the fits of a deposit that's being fitted waits for that fit, and one for the checks
  of a deposit that's being checked waits for those. A trial waits only for its deposit's other
  trials, and only they wait for it. After 20 s a request gets 503, and can be sent again.
- Fits, trials and checks of different deposits share the processors. A request whose work isn't
  done within a minute gets 503 or 504, and can be sent again.
