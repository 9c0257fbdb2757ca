# Notes

## Open questions about the spec
None.

## Rules that must always hold
1. The axis bearing is in tenths of a degree, from 0 up to but not including 3600.
2. Contours are listed from thickest to thinnest, no thickness comes twice, and each one's ellipse
   lies wholly inside the next thinner one's.
3. A deposit is fitted only when it has its required number of pits above zero and in use. Otherwise
   I'm told exactly how many more it needs.
4. Nothing that I'm given is stale. A fit, a trial or the checks come from the deposit's pits as
   they are now, and a fit names the ones that contributed.
5. A pit's `without` is exactly what I get by setting it aside, and a trial gives exactly the
   numbers of a deposit that has that vent and the same pits.
6. A deposit's own fit is reused until one of its pits changes. Trials, checks and work on another
   deposit never cost me mine, and I don't wait for them to read it.
7. A pit that I recorded is never lost, counted twice, or changed by work on another pit. A trial or
   the checks never change a pit or a vent.
8. A pit that's aside has no effect on the fit, and bringing it back gives exactly the numbers that
   I'd have had all along.
9. When the pits clearly favor one direction, I get it, wherever they lie. When two fit about
   equally well, the axis takes the one on the pits' side, and its error says that it's unsure. This
   holds within the limits that README.md gives for the search and for noisy pits.
10. An axis that points away from a one-sided survey never looks sure.
11. An `interpolated` contour never reaches over twice as far as my pits.

## Other rules

### Requests and accounts
- Everyone with a token reads every deposit, and any volcanologist changes any deposit's pits.
- Nothing lists, renames or deletes accounts. To shut someone out, give their account a new token.
- A number with too many places, or contours that are out of order or repeated, are refused. They
  aren't rounded or sorted.
- An unknown query name gets the `code` `unknown_name`, and the first such name as its `field`, even
  if it has no value. That comes after a stranger's 401, and ahead of a bad value or a missing
  deposit. Names are compared exactly, once they're percent-decoded.
- A trial's coordinate that's missing, empty or bad gets 400, with its name as the `field`. Giving
  the deposit's own vent is the same as giving none.

### Deposits and pits
- A deposit can't be edited or deleted. For a wrong vent, add another deposit.
- A deposit's name is unique, and so is a pit's label within its deposit. Both are compared exactly,
  and a repeat gets 409. Two pits may share a position, and each counts.
- A correction replaces a pit's label, position and thickness. The last one wins, and earlier values
  aren't kept. It can't set a pit aside or bring it back.
- Any pit can be set aside, even one of zero or one that the deposit needs for a fit. It stays
  listed and keeps its label. Its `aside_reason` is shown as it was written, and is forgotten when
  the pit is brought back.

### Fits
- The pits have no side if their mean position is the vent, and the closest fit is then reported.
- The pits' side and a fit's bearing are each rounded to a tenth of a degree before they're
  compared. Whether a survey is one-sided is exact, so it isn't if two pits are on exactly opposite
  sides of the vent.
- If no fit on the pits' side is about as good as the closest, the one that points straight at their
  side is tried too, since pits in a line fit any bearing alike. Its bearing's error is 1800.
- The search has a slight pull toward a moderate shape. That counts in finding the closest fit, and
  the somewhat worse ones that the bearing's error reaches. It's left out of *about as good*, the
  scatter and a score.
- A semi-major axis is a whole number of meters, and at least 1. If two contours would round to the
  same one, the thinner is made a meter larger. No contour lacks an ellipse between two that have one.

### Checks
- With too few pits, the checks answer as the fits do. They always use the deposit's own vent.
- Pits with no score are listed last. A tie goes to the lower id, both there and in choosing the ten
  worst and the five furthest. A pit that's in both groups is tried once, and nothing takes its place.
- A pit of zero is judged by its `fitted_mm` as it's shown. So where the fit has 14.004 mm and the
  thinnest contributing pit has 14 mm, it isn't suspect.

### Keeping and waiting
- A deposit has three jobs: its own fit, its trials and its checks. For each, a copy of the server
  keeps the last two results that it gave to anyone, with their `fitted_at` or `checked_at`. It may
  keep more that were asked for at once, until that job is next asked for. A request waits only for
  the same job on the same deposit, though all jobs share the processors.
- A change that can't alter a result keeps it. That's a new label, or any work on a pit that stays
  at zero or stays aside. Undoing a change may bring the earlier result back.
- The checks use a fit that's kept, but never keep one, so `fitted_at` may be later than
  `checked_at`.
- No deposit is evicted. Each job takes about 50 bytes of memory for each pit, and the checks up to
  about 60 KB more for a deposit.
