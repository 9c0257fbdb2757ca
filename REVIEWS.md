# Reviews

## 2027-01-07, of 3bee274 (trial vents)
**No bug found.** Five gaps that README.md or NOTES.md allow are listed below.

### What I tried
All of it was on the release build, with Postgres.
- README.md's examples, odd queries, numbers and text, strangers, a researcher's writes, an
  ended token, and repeated idempotency keys on two copies.
- 3,000 degenerate surveys: one spot, lines, rings, the grid's corners and extreme thicknesses. All
  18,000 fits, checks and trials got 200. The 1,200 trials that I compared with a deposit recorded at
  that vent matched it exactly.
- 16,700 fits and trials against a separate search of the same model. At the true vent none was
  clearly worse, even for power-law, two-segment, Gaussian and round deposits. At a wrong vent, 7 of
  10,000 were.
- 5,000 pits with far vents, 60 writers on two copies, 40 trials of one deposit at once, trials of
  150 deposits at once, and eight of the slowest checks at once. A deposit's own fit stayed kept and
  quick. Entering 5,000 pits one by one took 111 s, slowing from 6 ms a pit to 34 ms.
- 600 retried writes while the server was killed and its database connections were cut. Each pit was
  kept once, and a trial had the same numbers afterward.

### For the owner to decide
The first two use this survey, whose axis is 900. The vent is (500000, 4500000). For `i` from 0,
with `a = 1000 + 95i` and `t = sin(i)` in radians, pit `i` is `a(0.7 + cos t)` meters east of the vent
and `0.5a sin t` north, with `2000 exp(-a / 4000)` mm. Pit 100 is at (516532, 4497454).

1. **With over 200 pits, the checks can miss the one pit that ruins the fit.** Take 201 pits, and
   mistype pit 100's northing as 4397454. The axis turns to 1802, and no pit is suspect. The fit bends
   to pit 100, so it isn't among the ten that are tried. With 200 pits it's the only suspect, with a
   score of 21.5. With a northing of 449745 and 201 pits, the axis is 1798 with an error of just 90,
   and three good pits are suspect in its place. A mistyped position went unflagged in 21 of 131 noisy
   surveys of 201 to 1,000 pits, all 21 of them fans, and in none of 29 with 200. The ten are chosen
   as the ticket asked. Should the pits that sway the fit most be tried too?
2. **With a pit that's far out of place, the search can miss the closest fit, and then most good pits
   are suspect.** Take 200 pits, with pit 100's northing as 449745. The misfit is 0.412, though a fit
   of 0.305 exists, and 156 pits are suspect. Pit 100 is still first. Trials mislead too: a vent 5 m
   east has a misfit of 0.400. In 6 of 500 smaller surveys with that slip, over a third of the pits
   were suspect. README.md's rates for a missed fit don't cover this case.
3. **A trial is only reused by the copy that fitted it.** Sent to two copies in turn, the same trial
   has the same numbers and two different `fitted_at`s. The ticket says that twice in a row reuses it.
4. **A misspelled parameter is ignored.** `fits?vent_easting=1&vent_northing=2` gets 200 with the
   deposit's own fit. Only the reply's `vent` shows that it wasn't a trial.
5. **Changing a leaked `ADMIN_TOKEN` may not shut its holder out.** A token that they took from
   `POST /accounts/1/token` still signed in after the change.

Two more gaps behaved as README.md warns. Six surveys dug only upwind all came out reversed, each with
an error of over 1500. A vent that was 2 km out had a lower misfit than the true one in 99 of 2,500
surveys of 8 to 30 pits.

## 2027-01-07, of 0578d8f (a second look at the same code)
**No bug found.** Five more gaps are listed below, and the first is the one most worth deciding.

### What I tried
I looked where the last review didn't, on the release build with Postgres.
- 2,492 surveys of 6 to 30 pits, each also shuffled, turned, mirrored and moved to UTM coordinates.
  None of those moved the axis on the ground by over half a degree. I checked the choice of side and
  the bearing's error against a separate search from 150 starts.
- 3,000 roads across the plume, and about 6,000 surveys of tiny, huge, narrow, round, flat and steep
  deposits, or with pits in a line or at one or two spots. I compared ellipses with the true ones.
- 2,809 pits really set aside and brought back. Each `without` was exact, and each fit came back. The
  ellipses and their centers agreed with the checks' `fitted_mm`.
- 1,500 surveys with one slip: a thickness out by a factor of 10 or 100, swapped coordinates, a
  northing's sign, or a position of (0, 0). With 30 pits it was always first and suspect. With 7, a
  wrong thickness was suspect in 118 of 190, and first in 174.
- An upgrade from 9963063, with a retry across it, and a backup restored under a running server,
  with a deposit's id then used again. The current build lost no pit and gave no stale fit.
- 5,000 pits with the longest labels and reasons, 200 readers waiting for one deposit's checks (its
  kept fit took 2 s once, as they were answered, and otherwise 20 ms), and 4,000 trials, over which
  memory stayed under 20 MB.
- Paging while deposits were added, odd ids, and one idempotency key on two accounts and two deposits.

### For the owner to decide
Each vent is at (0, 0), and pits are (meters east, meters north, millimeters).

1. **One road across the plume can come out reversed, with a small error.** These pits are from a
   deposit whose axis is 900, and are about 25% off: (5100, -5800, 1.9), (5100, -4300, 22),
   (5100, -4000, 25), (5000, -3000, 150), (5000, -2200, 270), (5000, -300, 970), (5000, -100, 970),
   (4900, 4000, 34), (4900, 4800, 12) and (4900, 6800, 1). The axis is 2805 with an error of 58, and
   the 10 mm ellipse runs 159 km west, where nothing was dug. That follows the rule, since the best
   eastward fit is worse by 4.5 times the scatter's square. Of 1,554 such roads, 15 were reversed with
   an error of about 30 degrees or less, and 7 with under 10. With pits 10% off, none of 1,446 was.
   README.md only tells of reversals in surveys that were dug upwind. Should an axis that points away
   from every pit always get a wide error?
2. **Nothing says when an ellipse's size is unsure.** Take twelve pits 10 km from the vent, at bearings
   of 0, 30, 60 degrees and so on, with 1.82, 16.07, 159.19, 459.58, 159.19, 16.07, 1.82, 0.52, 0.42,
   0.48, 0.42 and 0.52 mm. They have no noise, and the true 10 mm ellipse has semi-axes of 21,193 and
   10,597 m. The reply has 28,571 and 11,914, which is 52% more area. Yet it's `interpolated`, the
   bearing's error is 12 and the misfit is 0.006. Pits at one distance hardly settle the thinning.
   Without noise, the worst ring's area was out by a factor of 9, and the worst pair of roads' by 3.
   Volumes come from these areas, so should they have an error too?
3. **With few pits, the bearing's error can miss a direction that's as good.** Take (102, 324, 3012.65),
   (404, -1960, 1241.95), (2415, -6683, 16), (37, 153, 1507.56), (-587, 5057, 259.9),
   (-4105, 14700, 15.94) and (-4213, 18288, 1.08). The axis is 3447 with an error of 28 and a misfit of
   0.225, but a fit at 2606 has a misfit of 0.226. Such a fit lay over 10 degrees past the error in 22
   of the 2,492 surveys, and in 7 of those the error was under 30 degrees. Rule 8 allows for a missed
   fit, but README.md's rates don't cover this case.
4. **A client that gives up loses the checks' work so far.** The checks of 5,000 pits in a line took
   7 s. Eight tries in a row with a 5 s timeout all failed, and the next still took 7 s.
5. **An older copy ignores that a pit is aside.** A build of 9963063 that shared the upgraded database
   kept answering, with that pit in its fit. It matters only during an upgrade or after going back.
