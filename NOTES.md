# Notes

## Open questions about the spec
- **Does a fit's "sum of squared errors" count the search's slight pull toward a moderate shape?**
  Here it doesn't. Only the pits' errors, as in `misfit`, decide which fit on the pits' side is
  closest and whether it's about as good. The fit that it's compared with, which is reported
  otherwise, is the search's own best, and that does count the pull.
- **Should pits along one road get an axis along the road?** They fit any bearing alike. Here the
  closest fit stays if it's within 90 degrees of their side, so a road that runs east can get an
  axis of nearly north, with an error of 1800. The alternative is to report the fit that points
  straight at the pits whenever it's about as good, which would also move some fans' axes.
- **Should the bearing's error be more cautious?** Here it's about one standard error. With pits
  about 25% off, 15 of 7,000 made-up surveys were out by over four of those and over 5 degrees, and
  two that were dug only upwind were reversed with an error of 2 degrees or less. The alternative
  is a wider error for everyone, such as by taking the scatter to be at least 30%.
- **Should the admin's account be refused a stored token?** Here `POST /accounts/1/token` gives it
  one, as README.md describes. Refusing would leave no way to end one that's already been given out.

## Rules that must always hold
1. The axis bearing is in tenths of a degree, from 0 up to but not including 3600.
2. Contours are listed from thickest to thinnest, and no thickness comes twice.
3. Each contour's ellipse lies wholly inside the next thinner one's.
4. A deposit is fitted only when it has its required number of pits above zero. Otherwise I'm told
   exactly how many more it needs.
5. I never get a stale fit: it comes from the deposit's pits as they are now, and names the ones
   that contributed.
6. A fit is reused until one of its own deposit's pits changes. Work on another deposit doesn't
   cost me mine.
7. A pit that I recorded is never lost, counted twice, or changed by work on another pit.
8. When two directions fit about equally well, the axis takes the one on the pits' side, and its
   error says that it's unsure.
9. When the pits clearly favor one direction, I get it, wherever they lie.

## Other rules
- A deposit requires 6 pits above zero, unless its creator asks for more. It can't require fewer.
- A pit of zero is kept and listed, but shapes neither the fit nor the pits' side.
- Contours that are out of order or repeated are refused, and not sorted.
- Nothing lists, renames or deletes accounts. To shut someone out, give their account a new token.
- Everyone with a token reads every deposit, and any volcanologist records or corrects any
  deposit's pits.
- The pits' side and a fit's bearing are each rounded to a tenth of a degree before they're
  compared. Exactly 90 degrees apart counts as on the pits' side.
- A deposit's name is unique, and so is a pit's label within its deposit. Both are compared exactly,
  and a repeat gets 409. A name has up to 200 characters, and a label up to 100.
- A deposit can't be edited or deleted. For a wrong vent, add another deposit.
- A deposit has at most 5,000 pits, counting those of zero, and a list of contours at most 100.
- A coordinate is within 20,000 km of its grid's origin, and a thickness is at most 1 km. A number
  with too many places is refused, and not rounded.
- Two pits may share a position, and each counts.
- A correction replaces the whole pit. The last one wins, and earlier values aren't kept.
- A semi-major axis is a whole number of meters, and at least 1. If two contours would round to the
  same one, the thinner is made a meter larger.
- A change that can't alter a fit keeps it, with its `fitted_at`. That's a new label, or any work on
  a pit that stays at zero. Undoing a correction may bring the earlier fit back.
- Each copy keeps the last two fits that it gave out for every deposit, with the pits behind them.
  That takes about 50 bytes of memory for each pit, and no deposit is evicted. After a restart, the
  next request works out the same fit again, with a new `fitted_at`.
- A request for a deposit that's being fitted waits for that fit. After 20 s it gets 503, and can be
  sent again.
- Fits of different deposits share the processors. A request whose fit isn't done within a minute
  gets 503 or 504, and can be sent again.
