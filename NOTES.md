# Notes

## Open questions
- Is rule 7 meant to hold when `--match` can't find a swell's real shift? A correction's outline is
  from the upload before its first match. If the swell has shifted over 24 hours since that one, or is
  steady all through the forecast, how early or late it was then still shows in the correction's hour.
  README.md gives both as limits of matching.

## Rules that must always hold
1. My correction is never silently dropped. It stays live, or the review list says what became of it.
2. My correction is never applied on top of itself. It's the height that I typed, it's never live at
   two hours, and it's never moved twice for one delay.
3. My correction stays live until the swell behind it has really changed or the forecast has caught
   up with it, and no longer.
4. Every published beach has exactly one height for each hour of its forecast.
5. An older calculation never replaces a newer one, even with `--force`.
6. Hand-written hazard warnings always stay.
7. Where my live correction stands doesn't depend on how early or late its swell was in between,
   however runs are mixed. Only a save with `--match` puts it before the hour that I made it for.
8. Every computed height is the formula's, to the nearest 0.1 m.
9. A live correction that the computed height has left behind is never listed as just `kept` or
   `moved`.
10. Once my correction has ended, every list in which its beach is published says so, until a
    calculation over 24 hours newer is saved.
11. A flag doesn't go by itself before the hour where my correction belonged is over.
12. With `--match`, whether and where a newer calculation leaves my correction live doesn't depend on
    what its swells are called, or on their heights outside its forecast.
13. With `--match`, corrections that I typed for one swell between two saves move together: those that
    stay live all have the same shift.
14. A forced save judges my corrections just as any other save does.
15. If nothing else changes, running the same forced command twice saves a beach once at most.
16. Corrections that the forecast has caught up with are flagged, and never moved.
17. A forecast that was over when it was computed is never published.

## Other rules
- The site's API is as README.md describes it. The site has to store the whole page, because the
  record of the last upload is saved in it. One kept elsewhere could disagree with it after a crash.
- The limits for "really changed" are those in README.md.
- The limit on the height at the beach applies after rounding, so that a forecaster can check it from
  published heights. So a lone swell that grows from 1.24 m to 1.45 m outdates a correction.
- A live correction is listed as `CHECK` while the height that's computed at its hour is over 20% and
  over 0.2 m from both the correction and the height that was published when it was made. It stays
  live and moves as any other, and the exit code is the same.
- Without `--match`, a swell is known by its name while it's up to 48 hours late, and `arrives` is its
  real arrival, even once that has passed. With it, a swell is known by its heights, as README.md
  describes.
- A correction's outline, and the hour that its shifts count from, are fixed by the first `--match`
  save to judge it. A run without the option keeps them. They go when the correction does. One that an
  earlier release matched still counts from where it stood then.
- An outline is from the very upload that the save replaces, even if others had the same `computed_at`.
- The swells that `--match` tries are those within the limits of the direction and the period that the
  correction was made for, even if its outline is from a later upload.
- A swell with a height of 0 m at an hour runs at that hour.
- If swells tie for a match and none keeps the correction live, its flag has the reason of one that
  runs at that hour, if any does, and then of one whose height is within the limits. So the reason
  doesn't depend on their names either.
- `--match` alone is no reason to save a beach. A save that fills in a missing hour judges the
  corrections as any other does, so by name unless it has the option.
- A beach that's `NOT SAVED` or `NOT CONFIRMED` has no lines.
- Hours are whole hours of UTC. They may be written with any offset, and are printed in UTC.
- A forecast covers 1 hour to 366 days. A swell is up to 50 m high, with a period of up to 60 s, and
  an exposure is 0 to 10. In the input files, numbers have at most two decimal places, and an unknown
  field is refused.
- A `computed_at` that's over 5 minutes ahead of the clock is refused, since it would block real ones.
- Whether a forecast is over goes by its `computed_at`, and not by the clock, so an old file still runs.
- Of two different calculations with the same `computed_at`, the one on the page stays and the other
  is `NOT SAVED`, unless its run has `--force`. Of two forced runs, the last to save wins.
- Two calculations with one `computed_at` are the same if they have the same hours, each with the same
  height and swells. So a mend that changes none of those is `already up to date`, even with `--force`.
- A run without `--force` that finds another calculation with its `computed_at` is `NOT SAVED`, even if
  its own unconfirmed save took effect before a forced run replaced it.
- A page's heights are compared with those that its last upload saved, even if the formula would now
  give others. The swell that was saved as strongest stays the one behind a correction.
- The swells of then and now are both added up with today's exposure. So a new exposure, even a lower
  one, may outdate a correction by the limit on the height at the beach, but only if a swell has come,
  gone or changed since it was made.
- A beach's name is percent-encoded in its page's address. One that's empty, `.` or `..` is bad input,
  and stops the whole run. One that a server could take for another address, such as `x/../a` or
  `%2e%2e`, is `NOT SAVED`, and the other beaches are published.
- A beach whose region isn't in the swell data is `NOT SAVED`. A region with no swells is flat.
- A page that can't be read is left as it is, and is `NOT SAVED`. That includes one with an hour
  twice, even as `null`, or a height that's negative, even if it would round to 0. Only live heights
  are rounded, and not those in `outdated` or `last_upload`.
- A missing hour is filled in by the page's own calculation, a forced one with the same `computed_at`,
  or a newer one. An older one leaves it.
- A height for an hour that the last upload didn't have is flagged. So is every height on a page that
  the command has never saved.
- A correction to a flat hour never moves, and with the same exposure it lasts until over 0.2 m is
  computed there.
- If two corrections need one hour, the one that moves fewer hours from where it stood gets it, in
  either direction. On a tie, the one that stood earlier gets it. The other is flagged.
- For catching up, swells from 0° and from 360° have the same direction, and the height that a
  correction corrected is the one that was published, whatever the exposure is now.
- Every save looks for catching up afresh, so it can flag corrections that an earlier one moved. Their
  flags record the hours that they would have moved to.
- A correction whose swell is no longer in the swell data, or is over 48 hours late without `--match`,
  is judged at the hour where it stood.
- A forecaster who changes a moved correction makes a new one, for the hour where they typed it.
- A forecaster withdraws a correction by typing the computed height, or by deleting the hour. To
  restore a flagged one, they type it again and delete the flag.
- A withdrawal is listed as `ended` at once, but its 24 hours run from the next save's calculation.
  If the same height is typed again before that save, the correction never ended.
- Two endings at one hour each have a line, even if they read alike.
- A saved `ended` line with no date counts as ended by the page's calculation. A flag with no record
  of where it belonged goes by the hour that it names.
- A flag whose hours are over is removed by the next save, and is listed until then.
- Only a 404 means that a beach has no page yet. After any other refusal, even 410, it's `NOT SAVED`.
- Each request gets 10 s, however large the page is, and up to four tries.
- A beach is read and merged up to five times if its save loses a race or isn't confirmed.
