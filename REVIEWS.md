# Reviews

## 2027-01-07, of 3bee274 (trial vents)
**No bug found.** Five gaps that README.md or NOTES.md allow are listed below.

### What I tried
All of it was on the release build, with Postgres.
- README.md's examples, odd queries, numbers and text, strangers, a researcher's writes, an
  ended token, and repeated idempotency keys on two copies.
- 3,000 degenerate surveys: one spot, lines, rings, the grid's corners and extreme thicknesses. All
  18,000 fits, checks and trials got 200. The 1,200 trials that I compared with a deposit recorded at
  that vent matched it exactly.
- 16,700 fits and trials against a separate search of the same model. At the true vent none was
  clearly worse, even for power-law, two-segment, Gaussian and round deposits. At a wrong vent, 7 of
  10,000 were.
- 5,000 pits with far vents, 60 writers on two copies, 40 trials of one deposit at once, trials of
  150 deposits at once, and eight of the slowest checks at once. A deposit's own fit stayed kept and
  quick. Entering 5,000 pits one by one took 111 s, slowing from 6 ms a pit to 34 ms.
- 600 retried writes while the server was killed and its database connections were cut. Each pit was
  kept once, and a trial had the same numbers afterward.

### For the owner to decide
The first two use this survey, whose axis is 900. The vent is (500000, 4500000). For `i` from 0,
with `a = 1000 + 95i` and `t = sin(i)` in radians, pit `i` is `a(0.7 + cos t)` meters east of the vent
and `0.5a sin t` north, with `2000 exp(-a / 4000)` mm. Pit 100 is at (516532, 4497454).

1. **With over 200 pits, the checks can miss the one pit that ruins the fit.** Take 201 pits, and
   mistype pit 100's northing as 4397454. The axis turns to 1802, and no pit is suspect. The fit bends
   to pit 100, so it isn't among the ten that are tried. With 200 pits it's the only suspect, with a
   score of 21.5. With a northing of 449745 and 201 pits, the axis is 1798 with an error of just 90,
   and three good pits are suspect in its place. A mistyped position went unflagged in 21 of 131 noisy
   surveys of 201 to 1,000 pits, all 21 of them fans, and in none of 29 with 200. The ten are chosen
   as the ticket asked. Should the pits that sway the fit most be tried too?
2. **With a pit that's far out of place, the search can miss the closest fit, and then most good pits
   are suspect.** Take 200 pits, with pit 100's northing as 449745. The misfit is 0.412, though a fit
   of 0.305 exists, and 156 pits are suspect. Pit 100 is still first. Trials mislead too: a vent 5 m
   east has a misfit of 0.400. In 6 of 500 smaller surveys with that slip, over a third of the pits
   were suspect. README.md's rates for a missed fit don't cover this case.
3. **A trial is only reused by the copy that fitted it.** Sent to two copies in turn, the same trial
   has the same numbers and two different `fitted_at`s. The ticket says that twice in a row reuses it.
4. **A misspelled parameter is ignored.** `fits?vent_easting=1&vent_northing=2` gets 200 with the
   deposit's own fit. Only the reply's `vent` shows that it wasn't a trial.
5. **Changing a leaked `ADMIN_TOKEN` may not shut its holder out.** A token that they took from
   `POST /accounts/1/token` still signed in after the change.

Two more gaps behaved as README.md warns. Six surveys dug only upwind all came out reversed, each with
an error of over 1500. A vent that was 2 km out had a lower misfit than the true one in 99 of 2,500
surveys of 8 to 30 pits.
